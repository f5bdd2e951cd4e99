import random
import ./cutfill { Report }
import ./jobs { Job, draw_job }
import ./model { Measures, plain_measures }
import ./samples { Design, phased, rectangle }
import ./settings { Settings }
import ./tally { Units }

// None of these has any area.
const triangles = [4, -1, 6].map(zone => {
  DesignTriangle { a: 0, b: 0, c: 0, zone, topsoil_depth: 0.0 }
})

fn read_either_way(pairs: [(Int, Int)]) -> Map<Int, Int> {
  listed = phased(pairs)
  read_phases(if each(true, false) { listed } else { listed.reversed() }, triangles)
}

test "a phase may have any number, and a zone that's listed twice in it counts once" {
  phase = each(Int.min_value(), 0, Int.max_value())
  expect read_either_way([(4, phase), (-1, 2), (4, phase)]) == Map.of_pairs([(4, phase), (-1, 2)])
}

test "a zone that's in two phases or isn't there is refused, even in phase 0" {
  phase = each(0, 2)
  expect read_either_way([(4, 1), (6, 1), (4, phase)]) fails :zone_in_two_phases(4)
  expect read_either_way([(4, 1), (9, phase)]) fails :unknown_zone(9)
}

test "of several bad zones, the lowest is named" {
  expect read_either_way([(9, 1), (8, 1)]) fails :unknown_zone(8)
  expect read_either_way([(9, 1), (6, 1), (6, 2)]) fails :zone_in_two_phases(6)
  expect read_either_way([(6, 1), (6, 2), (5, 1), (5, 2)]) fails :unknown_zone(5)
}

// A rough site of up to 40 small zones. The first is in a phase, and so are most of the others.
fn in_many_phases(edit rng: random.Rng) -> Job {
  var job = draw_job(edit rng, design_hole_odds: 0)
  job.design.add_layers(edit rng)
  for edit triangle in job.design.triangles { triangle.zone = rng.below(40) - 20 }

  zones = job.design.zones()
  listed = zones.filter(zone => zone == zones[0] or rng.below(5) > 0)
  job.settings = Settings {
    fill_factor: 0.5 + 1.5 * rng.float(),
    phases: phased(listed.map(zone => (zone, rng.below(4) - 1))),
  }

  job
}

fn half_of_the_zones(job: Job) -> List<Int> {
  zones = job.design.zones()
  copy zones[..zones.size / 2]
}

fn phase_in(job: Job, zone: Int) -> Int {
  job.settings.phases.first_where(entry => entry.zone == zone)?.phase else 0
}

fn columns(q: Quantities) -> List<Int> {
  [
    q.cut,
    q.fill,
    q.fill_needed,
    q.topsoil,
    q.paving,
    q.respread,
    q.measured_area,
    q.unmeasured_area,
  ]
}

// This allows for what the grid may do to a drawn site's volume.
fn is_within_a_unit(job: Job, found: Quantities, exact: Measures) -> Bool {
  needed = exact.fill * job.settings.fill_factor
  volumes = [exact.cut, exact.fill, needed, exact.topsoil, exact.paving, exact.respread]
  amounts = volumes.map(volume => if job.units is :feet { volume / 27.0 } else { volume })
    + [exact.measured_area, exact.unmeasured_area]
  for at, figure in columns(found) {
    if (F64(figure) - amounts[at]).abs() >= 1.000_3 { return false }
  }

  true
}

test "phases and zones add up, and are each within a unit of the plain version" (seed: u32) {
  var rng = random.new(seed)
  job = Job { ..in_many_phases(edit rng), units: each(Units.all) }
  report = job.balanced(half_of_the_zones(job), limit: 0.0).report

  // The plain version measures a phase as if it were one zone.
  var merged = copy job.design
  for edit triangle in merged.triangles { triangle.zone = phase_in(job, triangle.zone) }
  (by_phase, _) = plain_measures(job.ground, merged)
  expect report.phases.map(row => row.phase) == by_phase.keys().sorted()
  for row in report.phases {
    expect is_within_a_unit(job, row.quantities, by_phase[row.phase])
    own = report.zones.filter(zone => phase_in(job, zone.zone) == row.phase)
    for at, figure in columns(row.quantities) {
      expect own.sum(zone => columns(zone.quantities)[at]) == figure
    }
  }

  for at, figure in columns(report.total) {
    expect report.phases.sum(row => columns(row.quantities)[at]) == figure
  }

  (by_zone, _) = plain_measures(job.ground, job.design)
  for row in report.zones {
    expect is_within_a_unit(job, row.quantities, by_zone[row.zone])
  }
}

test "phases change no total, haul, boundary or raise, in whatever order they come" (seed: u32) {
  var rng = random.new(seed)
  var job = in_many_phases(edit rng)
  job.units = Units.all[rng.below(2)]
  (zones, limit) = (half_of_the_zones(job), each(0.0, 3.0))
  found = job.balanced(zones, limit)

  rng.shuffle(edit job.settings.phases)
  expect job.balanced(zones, limit) == found

  job.settings.phases = []
  plain = job.balanced(zones, limit)
  expect plain.raise == found.raise
  expect plain.report == Report { ..found.report, zones: plain.report.zones, phases: [] }
}

// A figure of cut, and the real ground's amount in eightieths.
data Figure { whole: Int, eightieths: Int }

fn Figure.loss(self) -> Int { @eightieths - 80 * @whole }

// None is a whole unit off, and none is rounded up while one with a larger fraction is rounded
// down.
fn expect_fair(figures: [Figure]) {
  for figure in figures {
    expect figure.loss().abs() < 80
    expect figures.all(other => figure.loss() - other.loss() <= 80)
  }
}

test "on a site with round dimensions, figures follow the real ground's exact amounts" (seed: u32) {
  var rng = random.new(seed)
  rise = 1 + rng.below(7)
  ground = rectangle((0.0, 120.0), (0.0, 10.0), 1, x => 10.0 + F64(rise) * x / 40.0)

  // Zones run from west to east, at a level of 9.
  var design = Design {}, exact = List<Int>(), listed = List<ZonePhase>(), x = 0
  for zone in 0..2 + rng.below(10) {
    (width, depth) = ([1, 2, 5, 10, 10][rng.below(5)], [1, 10, 10][rng.below(3)])
    pad = rectangle((F64(x), F64(x + width)), (0.0, F64(depth)), 1, _ => 9.0)
    design = design.and_zone(zone, pad)
    exact.push(width * depth * (80 + rise * (2 * x + width)))
    listed.push(ZonePhase { zone, phase: rng.below(4) })
    x += width
  }

  divided = each(ground, ground.with_other_diagonals())
  report = Job(divided, design, Settings { phases: listed }).report()
  var by_phase = List<Figure>()
  for row in report.phases {
    own = listed.filter(entry => entry.phase == row.phase).map(entry => {
      Figure { whole: report.zones[entry.zone].quantities.cut, eightieths: exact[entry.zone] }
    })

    expect_fair(own)
    by_phase.push(Figure { whole: row.quantities.cut, eightieths: own.sum(f => f.eightieths) })
  }

  expect_fair(by_phase)
}
