import random
import ./columns { Quantities, Units }
import ./cutfill { Balanced }
import ./figures { earthwork, exporting, nothing_measured }
import ./jobs { Job, draw_job }
import ./model { Measures, plain_measures }
import ./report { Report }
import ./samples { Design, Ground, lone_triangle, one_zone, phased, rectangle, square }
import ./settings { Settings }

// None of these has any area.
const triangles = [4, -1, 6].map(zone => {
  DesignTriangle { a: 0, b: 0, c: 0, zone, topsoil_depth: 0.0 }
})

fn read_either_way(pairs: [(Int, Int)]) -> Map<Int, Int> {
  listed = phased(pairs)
  read_phases(if each(true, false) { listed } else { listed.reversed() }, triangles)
}

test "a phase may have any number, and a zone that's listed twice in it counts once" {
  phase = each(Int.min_value(), 0, Int.max_value())
  expect read_either_way([(4, phase), (-1, 2), (4, phase)]) == Map.of_pairs([(4, phase), (-1, 2)])
}

test "a zone that's in two phases or isn't there is refused, even in phase 0" {
  phase = each(0, 2)
  expect read_either_way([(4, 1), (6, 1), (4, phase)]) fails :zone_in_two_phases(4)
  expect read_either_way([(4, 1), (9, phase)]) fails :unknown_zone(9)
}

test "of several bad zones, the lowest is named" {
  expect read_either_way([(9, 1), (8, 1)]) fails :unknown_zone(8)
  expect read_either_way([(9, 1), (6, 1), (6, 2)]) fails :zone_in_two_phases(6)
  expect read_either_way([(6, 1), (6, 2), (5, 1), (5, 2)]) fails :unknown_zone(5)
}

// Level ground at 10, which runs from x = 0 to `east` and is 10 wide.
fn level_ground(east: F64 = 40.0) -> Ground { rectangle((0.0, east), (0.0, 10.0), 1, _ => 10.0) }

// Zones 1, 2, 3 and so on, which are each 10 by 10 and run from west to east.
fn pads_at(heights: [F64], topsoil_depth: F64 = 0.0) -> Design {
  var design = Design {}
  for at, height in heights {
    pad = square(10.0 * F64(at), 0.0, 10.0, 1, (_, _) => height)
    design = design.and_zone(at + 1, pad, topsoil_depth)
  }

  design
}

fn four_pads(topsoil_depth: F64 = 0.0) -> Design { pads_at([9.0, 12.0, 7.0, 10.5], topsoil_depth) }

fn four_pads_in(phases: [(Int, Int)], units: Units = :meters) -> Report {
  Job(level_ground(), four_pads(), Settings { phases: phased(phases) }, units).report()
}

const west_and_east = [(1, 1), (2, 1), (3, 2), (4, 2)]

fn Report.phase_lines(self) -> List<(Int, Quantities)> {
  @phases.map(row => (row.phase, row.quantities))
}

test "each phase has a row, whatever the list's order, and a zone that's listed twice counts once" {
  report = four_pads_in(west_and_east)
  expect report.phase_lines() == [(1, earthwork(100, 200, 200)), (2, earthwork(300, 50, 200))]
  expect report.earth_haul == exporting(150)
  expect four_pads_in(west_and_east.reversed()) == report
  expect four_pads_in([(1, 1), (3, 2), (2, 1), (3, 2), (4, 2)]) == report
}

test "phases have every column and are in order, with a zone that isn't listed in phase 0" {
  design = four_pads(topsoil_depth: 0.2).layered(1, paving: 0.5).layered(4, respread: 0.1)
  settings = Settings { fill_factor: 1.2, phases: phased([(1, 7), (4, 7), (3, -2)]) }
  report = Job(level_ground(), design, settings).report()
  both = Quantities { ..earthwork(130, 60, 200), fill_needed: 72, topsoil: 40 }
  expect report.phase_lines() == [
    (-2, Quantities { ..earthwork(280, 0, 100), topsoil: 20 }),
    (0, Quantities { ..earthwork(0, 220, 100), fill_needed: 264, topsoil: 20 }),
    (7, Quantities { ..both, paving: 50, respread: 10 }),
  ]
  expect report.earth_haul == exporting(74) and report.topsoil_haul == exporting(70)
}

test "a phase's ground may be unmeasured, in part or in whole" {
  settings = Settings { phases: phased([(1, 1), (2, 1), (3, 1), (4, 2)]) }
  expect Job(level_ground(east: 25.0), four_pads(), settings).report().phase_lines() == [
    (1, Quantities { ..earthwork(250, 200, 250), unmeasured_area: 50 }),
    (2, Quantities { ..nothing_measured, unmeasured_area: 100 }),
  ]
}

test "phases in feet are in cubic yards" {
  report = four_pads_in(west_and_east, :feet)
  expect report.phase_lines() == [(1, earthwork(4, 7, 200)), (2, earthwork(11, 2, 200))]
  expect report.earth_haul == exporting(6)
}

test "an empty list gives no phases, and one phase is the whole site" {
  expect four_pads_in([]).phases == []
  site = earthwork(400, 250, 400)
  expect four_pads_in([(1, 5), (2, 5), (3, 5), (4, 5)]).phase_lines() == [(5, site)]
  expect four_pads_in([(1, 0)]).phase_lines() == [(0, site)]
}

test "a balanced site's phases are those of the raised design" {
  Balanced { raise, report } =
    Job(level_ground(), four_pads(), Settings { phases: phased(west_and_east) }).balanced([3, 4])
  expect raise == 0.75 and Job(level_ground(), four_pads()).balanced([3, 4]).raise == 0.75
  expect report.phase_lines() == [(1, earthwork(100, 200, 200)), (2, earthwork(225, 125, 200))]
  expect report.earth_haul == exporting(0) and report.topsoil_haul == exporting(0)
}

test "a zone with no area has a row of zeros and so does its phase, and it may be named to move" {
  upright = lone_triangle([(0.0, 0.0, 9.0), (10.0, 0.0, 9.0), (10.0, 0.0, 12.0)])
  design = pads_at([9.0]).and_zone(2, upright).and_zone(2, upright)
  job = Job(level_ground(east: 10.0), design, Settings { phases: phased([(2, 3)]) })
  Balanced { raise, report } = job.balanced([2], limit: 2.0)
  expect raise == 0.0
  expect report.zones.map(row => (row.zone, row.quantities))
    == [(1, earthwork(100, 0, 100)), (2, nothing_measured)]
  expect report.phase_lines() == [(0, earthwork(100, 0, 100)), (3, nothing_measured)]
}

test "measuring and balancing refuse a zone that's in two phases, or that isn't there" {
  (twice, unknown) = ([(2, 1), (2, 2)], [(9, 1)])
  expect four_pads_in(twice) fails :zone_in_two_phases(2)
  expect four_pads_in(unknown) fails :unknown_zone(9)
  expect Job(level_ground(), four_pads(), Settings { phases: phased(twice) })
    .balanced([3, 4]) fails :zone_in_two_phases(2)
  expect Job(level_ground(), four_pads(), Settings { phases: phased(unknown) })
    .balanced([3, 4]) fails :unknown_zone(9)
}

test "two phases with the same earth have the same row, where their zones alone would round apart" {
  // Each of the 24 zones has half a unit of cut.
  (ground, design) = (level_ground(east: 240.0), pads_at(List.filled(24, 9.995)))
  expect Job(ground, design).report().zones[..12].all(row => row.quantities.cut == 1)

  settings = Settings { phases: phased(List.filled_by(12, at => (at + 1, 1))) }
  report = Job(ground, design, settings).report()
  expect report.phase_lines() == [(0, earthwork(6, 0, 1200)), (1, earthwork(6, 0, 1200))]
  expect report.zones.filter(row => row.quantities.cut == 1).map(row => row.zone)
    == [1, 2, 3, 4, 5, 6, 13, 14, 15, 16, 17, 18]
}

fn Report.phase_cuts(self) -> List<Int> { @phases.map(row => row.quantities.cut) }
fn Report.zone_cuts(self) -> List<Int> { @zones.map(row => row.quantities.cut) }

test "phases whose cut is whole show just that, though their zones each end in a half" {
  ground = rectangle((0.0, 40.0), (0.0, 10.0), 1, x => 10.0 + 3.0 * x / 40.0)
  settings = Settings { phases: phased(west_and_east) }
  expect Job(ground, pads_at([9.0; 4]), settings).report_either_way().phase_cuts() == [350, 650]
}

// Zones 1 and 2 have 62.5 and 87.5 of cut, and are in phase 1. Zones 3 and 4 have under a unit.
fn halves_and_scraps(third: F64, fourth: F64, last_phase: Int) -> Report {
  ground = rectangle((0.0, 40.0), (0.0, 10.0), 1, x => 10.0 + x / 10.0)
  design = one_zone(rectangle((0.0, 5.0), (0.0, 10.0), 1, _ => 9.0))
    .and_zone(2, rectangle((5.0, 10.0), (0.0, 10.0), 1, _ => 9.0))
    .and_zone(3, rectangle((10.0, 12.0), (0.0, 1.0), 1, _ => third))
    .and_zone(4, rectangle((12.0, 14.0), (0.0, 1.0), 1, _ => fourth))
  Job(ground, design, Settings { phases: phased([(1, 1), (2, 1), (3, 2), (4, last_phase)]) })
    .report_either_way()
}

test "a phase whose cut is whole takes no unit from another" {
  expect halves_and_scraps(10.9, 11.1, last_phase: 2).phase_cuts() == [150, 1]
}

test "a phase whose cut is whole gives no unit to another" {
  report = halves_and_scraps(10.8, 11.0, last_phase: 3)
  expect report.phase_cuts()[0] == 150 and report.total.cut == 151
}

test "the spare unit goes to the phase with the largest fraction, and then to its zone's" {
  (ground, design) = (level_ground(east: 50.0), pads_at([9.8965, 9.8967, 9.8969, 9.894, 9.8959]))
  expect Job(ground, design).report().zone_cuts() == [10, 10, 10, 11, 11]

  settings = Settings { phases: phased([(1, 1), (2, 1), (3, 1), (4, 2), (5, 2)]) }
  report = Job(ground, design, settings).report_either_way()
  expect report.phase_cuts() == [31, 21] and report.zone_cuts() == [11, 10, 10, 11, 10]
}

// A rough site of up to 40 small zones. The first is in a phase, and so are most of the others.
fn in_many_phases(edit rng: random.Rng) -> Job {
  var job = draw_job(edit rng, design_hole_odds: 0)
  job.design.add_layers(edit rng)
  for edit triangle in job.design.triangles { triangle.zone = rng.below(40) - 20 }

  zones = job.design.zones()
  listed = zones.filter(zone => zone == zones[0] or rng.below(5) > 0)
  job.settings = Settings {
    fill_factor: 0.5 + 1.5 * rng.float(),
    phases: phased(listed.map(zone => (zone, rng.below(4) - 1))),
  }

  job
}

fn half_of_the_zones(job: Job) -> List<Int> {
  zones = job.design.zones()
  copy zones[..zones.size / 2]
}

fn phase_in(job: Job, zone: Int) -> Int {
  job.settings.phases.first_where(entry => entry.zone == zone)?.phase else 0
}

fn columns(q: Quantities) -> List<Int> {
  [
    q.cut,
    q.fill,
    q.fill_needed,
    q.topsoil,
    q.paving,
    q.respread,
    q.measured_area,
    q.unmeasured_area,
  ]
}

// This allows for what the grid may do to a drawn site's volume.
fn is_within_a_unit(job: Job, found: Quantities, exact: Measures) -> Bool {
  needed = exact.fill * job.settings.fill_factor
  volumes = [exact.cut, exact.fill, needed, exact.topsoil, exact.paving, exact.respread]
  amounts = volumes.map(volume => if job.units is :feet { volume / 27.0 } else { volume })
    + [exact.measured_area, exact.unmeasured_area]
  for at, figure in columns(found) {
    if (F64(figure) - amounts[at]).abs() >= 1.000_3 { return false }
  }

  true
}

test "phases and zones add up, and are each within a unit of the plain version" (seed: u32) {
  var rng = random.new(seed)
  job = Job { ..in_many_phases(edit rng), units: each(Units.all) }
  report = job.balanced(half_of_the_zones(job), limit: 0.0).report

  // The plain version measures a phase as if it were one zone.
  var merged = copy job.design
  for edit triangle in merged.triangles { triangle.zone = phase_in(job, triangle.zone) }
  (by_phase, _) = plain_measures(job.ground, merged)
  expect report.phases.map(row => row.phase) == by_phase.keys().sorted()
  for row in report.phases {
    expect is_within_a_unit(job, row.quantities, by_phase[row.phase])
    own = report.zones.filter(zone => phase_in(job, zone.zone) == row.phase)
    for at, figure in columns(row.quantities) {
      expect own.sum(zone => columns(zone.quantities)[at]) == figure
    }
  }

  for at, figure in columns(report.total) {
    expect report.phases.sum(row => columns(row.quantities)[at]) == figure
  }

  (by_zone, _) = plain_measures(job.ground, job.design)
  for row in report.zones {
    expect is_within_a_unit(job, row.quantities, by_zone[row.zone])
  }
}

test "phases change no total, haul, boundary or raise, in whatever order they come" (seed: u32) {
  var rng = random.new(seed)
  var job = in_many_phases(edit rng)
  job.units = Units.all[rng.below(2)]
  (zones, limit) = (half_of_the_zones(job), each(0.0, 3.0))
  found = job.balanced(zones, limit)

  rng.shuffle(edit job.settings.phases)
  expect job.balanced(zones, limit) == found

  job.settings.phases = []
  plain = job.balanced(zones, limit)
  expect plain.raise == found.raise
  expect plain.report == Report { ..found.report, zones: plain.report.zones, phases: [] }
}

// A figure of cut, and the real ground's amount in eightieths.
data Figure { whole: Int, eightieths: Int }

fn Figure.loss(self) -> Int { @eightieths - 80 * @whole }

// None is a whole unit off, and none is rounded up while one with a larger fraction is rounded
// down.
fn expect_fair(figures: [Figure]) {
  for figure in figures {
    expect figure.loss().abs() < 80
    expect figures.all(other => figure.loss() - other.loss() <= 80)
  }
}

test "on a site with round dimensions, figures follow the real ground's exact amounts" (seed: u32) {
  var rng = random.new(seed)
  rise = 1 + rng.below(7)
  ground = rectangle((0.0, 120.0), (0.0, 10.0), 1, x => 10.0 + F64(rise) * x / 40.0)

  // Zones run from west to east, at a level of 9.
  var design = Design {}, exact = List<Int>(), listed = List<ZonePhase>(), x = 0
  for zone in 0..2 + rng.below(10) {
    (width, depth) = ([1, 2, 5, 10, 10][rng.below(5)], [1, 10, 10][rng.below(3)])
    pad = rectangle((F64(x), F64(x + width)), (0.0, F64(depth)), 1, _ => 9.0)
    design = design.and_zone(zone, pad)
    exact.push(width * depth * (80 + rise * (2 * x + width)))
    listed.push(ZonePhase { zone, phase: rng.below(4) })
    x += width
  }

  divided = each(ground, ground.with_other_diagonals())
  report = Job(divided, design, Settings { phases: listed }).report()
  var by_phase = List<Figure>()
  for row in report.phases {
    own = listed.filter(entry => entry.phase == row.phase).map(entry => {
      Figure { whole: report.zones[entry.zone].quantities.cut, eightieths: exact[entry.zone] }
    })

    expect_fair(own)
    by_phase.push(Figure { whole: row.quantities.cut, eightieths: own.sum(f => f.eightieths) })
  }

  expect_fair(by_phase)
}
