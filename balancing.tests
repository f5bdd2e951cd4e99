// Balances sites with known answers, and then compares drawn ones with designs that were raised by
// hand.

import random
import ./columns { Quantities }
import ./cutfill { Balanced }
import ./figures { earthwork, exporting, importing }
import ./jobs { Job, draw_job }
import ./mesh { DesignTriangle, Vertex }
import ./model { plain_measures }
import ./problem { Place }
import ./samples {
  Design, Ground, level_strips, lot_and_lawn, one_zone, phased, random_placing, rectangle, rotate,
  scribble, square, strip, the_slope, widest_seam,
}
import ./segments { along, is_one_line, is_one_line_at, northing }
import ./settings { Settings }
import ./site { Takeoff }

fn level_over_slope(height: F64, cells: Int = 1) -> Design {
  one_zone(rectangle((0.0, 40.0), (0.0, 30.0), cells, _ => height), topsoil_depth: 0.5)
}

test "a pad is lowered to make up for fill that shrinks, as far as the limit allows" {
  (ground, design) = (the_slope(each(1, 4)), level_over_slope(9.5, each(1, 5)))
  even = Job(ground, design).balanced([1])
  expect even.raise == 0.0 and even.report.total.cut == 600 and even.report.total.fill == 600

  Balanced { raise, report } = Job(ground, design, Settings { fill_factor: 1.44 }).balanced([1])
  expect raise == -0.18 and report.earth_haul == importing(2)
  expect (report.total.cut, report.total.fill, report.total.fill_needed) == (713, 497, 715)
  expect is_one_line_at(report.boundaries, 21.8, 30.0, :cut, :fill)

  held = Job(ground, design, Settings { fill_factor: 1.44 }).balanced([1], limit: 0.125)
  total = held.report.total
  expect held.raise == -0.12 and held.report.earth_haul == importing(89)
  expect (total.cut, total.fill, total.fill_needed) == (674, 530, 763)
}

test "a zone moves away from one that shares its vertices, and only once if it's named twice" {
  zones: List<Int> = if each(true, false) { [1] } else { [1, 1] }
  Balanced { raise, report } =
    Job(the_slope(), lot_and_lawn(), Settings { fill_factor: 1.2 }).balanced(zones)
  expect raise == 0.54 and report.earth_haul == importing(1)

  before = Job(the_slope(), lot_and_lawn(), Settings { fill_factor: 1.2 }).report()
  expect report.zones[1] == before.zones[1] and report.topsoil_haul == before.topsoil_haul
  expect report.zones[0].quantities == Quantities { ..before.zones[0].quantities, cut: 576 }

  (west, wall, east) =
    (along(report.boundaries, 19.6), along(report.boundaries, 20.0), along(report.boundaries, 22.0))
  expect is_one_line(west, 30.0, :cut, :fill) and is_one_line(east, 30.0, :cut, :fill)
  expect northing(wall, :cut, :fill) == -30.0
  expect west.size + wall.size + east.size == report.boundaries.size
}

// Zone 1 covers the ground, and zone 2 is beside it.
fn on_and_off(height: F64) -> (Ground, Design) {
  design = one_zone(square(0.0, 0.0, 100.0, 1, (_, _) => height))
    .and_zone(2, square(100.0, 0.0, 100.0, 3, (_, _) => height))
  (square(0.0, 0.0, 100.0, 1, (_, _) => 100.0), design)
}

test "a tie goes to the raise that's nearest 0, and a millionth breaks it" {
  (height, raise, haul) = each(
    (100.015, -0.01, importing(50)),
    (99.985, 0.01, exporting(50)),
    (100.005, 0.0, importing(50)),
    (99.995, 0.0, exporting(50)),
    (100.015_001, -0.02, exporting(50)),
    (99.984_999, 0.02, importing(50)),
  )
  (ground, design) = on_and_off(height)
  found = Job(ground, design).balanced([1])
  expect found.raise == raise and found.report.earth_haul == haul
}

test "a tie on a slope goes the same way however the meshes are divided" {
  (height, raise) = each((9.505, 0.0), (9.495, 0.0), (9.625, -0.12), (9.125, 0.37))
  design = level_over_slope(height, each(1, 3, 7, 11))
  expect Job(the_slope(each(1, 2, 6, 9)), design).balanced([1]).raise == raise
}

test "nothing moves if no zone is named, or none with measured ground, or the limit is 0" {
  (ground, design) = on_and_off(100.015)
  unmoved = Balanced { raise: 0.0, report: Job(ground, design).report() }
  expect unmoved.report.earth_haul == importing(150)
  expect Job(ground, design).balanced([2]) == unmoved
    and Job(ground, design).balanced([]) == unmoved
  expect Job(ground, design).balanced([1], limit: 0.0) == unmoved
}

test "a zone that only touches the ground stays put after the site is turned" {
  var (ground, design) = on_and_off(100.015)
  angle = F64(each(1..30)) / 5.0
  rotate(edit ground.vertices, angle)
  rotate(edit design.vertices, angle)
  expect Job(ground, design).balanced([2]).raise == 0.0
}

test "a zone that grazes the ground by more than a hairline goes to the limit" {
  ground = square(0.0, 0.0, 100.0, 1, (_, _) => 100.0)
  design = one_zone(rectangle((0.0, 99.999), (0.0, 100.0), 1, _ => 100.015))
    .and_zone(2, square(99.999, 0.0, 100.0, 1, (_, _) => 100.015))
  found = Job(ground, design).balanced([2])
  expect found.raise == -2.0 and found.report.earth_haul == importing(150)
}

test "an overlap in the survey counts twice toward the raise" {
  (first_ends, raise, volume) = each((5.1, 0.05, 5050), (5.0, 0.0, 5000))
  ground = level_strips([(0.0, first_ends, 10.0), (5.0, 20.0, 10.0)])
  design = one_zone(strip((0.0, 10.0), (5.0, 5.0))).and_zone(2, strip((10.0, 20.0), (15.0, 15.0)))
  found = Job(ground, design, widest_seam).balanced([2], limit: 2.0)
  expect found.raise == raise and found.report.earth_haul == exporting(0)
  expect found.report.zones.map(row => row.quantities)
    == [earthwork(volume, 0, 1000), earthwork(0, volume, 1000)]
}

test "a site in feet is balanced with a fill factor, a grade tolerance and a phase at once" {
  ground = rectangle((0.0, 180.0), (0.0, 90.0), 1, _ => 100.0)
  design = one_zone(square(0.0, 0.0, 90.0, 1, (_, _) => 99.0))
    .and_zone(2, square(90.0, 0.0, 90.0, 1, (_, _) => 103.0))
  settings = Settings { fill_factor: 1.25, grade_tolerance: 0.9, phases: phased([(2, 4)]) }
  Balanced { raise, report } = Job(ground, design, settings, :feet).balanced([2], limit: 5.0)
  expect raise == -2.2 and report.earth_haul == exporting(0)
  expect report.phases.map(row => (row.phase, row.quantities)) == [
    (0, earthwork(300, 0, 8100)),
    (4, Quantities { ..earthwork(0, 240, 8100), fill_needed: 300 }),
  ]
  expect is_one_line_at(report.boundaries, 90.0, 90.0, :cut, :on_grade)
}

test "balancing refuses a bad limit, factor, zone or depth, and names it" {
  (ground, design) = (the_slope(), lot_and_lawn())
  expect Job(ground, design, Settings { fill_factor: each(0.5, 2.0) })
    .balanced([1], limit: each(0.0, 100.0)) succeeds
  expect Job(ground, design).balanced([1, 9]) fails :unknown_zone(9)

  (limit, fill_factor, depth) =
    each((-0.01, 0.49, -0.01), (100.01, 2.01, 100_001.0), (F64.nan(), F64.nan(), F64.nan()))
  expect Job(ground, design).balanced([1], limit) fails :bad_limit
  expect Job(ground, design, Settings { fill_factor }).balanced([1]) fails :bad_fill_factor

  place = Place { surface: :design, index: 2 }
  expect Job(ground, design.layered(2, paving: depth)).balanced([1]) fails :bad_paving_depth(place)
  expect Job(ground, design.layered(2, respread: depth)).balanced([1]) fails :bad_respread_depth(
    place
  )
}

test "a design is checked as it's given, and may be raised past the largest elevation" {
  ground = square(0.0, 0.0, 10.0, 1, (_, _) => 100_000.0)
  found = Job(ground, one_zone(ground).layered(1, paving: 150.0)).balanced([1], limit: 100.0)
  expect found.raise == 100.0 and found.report.earth_haul == exporting(5000)
}

// A rough site whose design may start up to `reach` hundredths too high or low, and some of its
// zones to move.
fn out_of_balance(edit rng: random.Rng, reach: Int) -> (Job, List<Int>) {
  var job = draw_job(edit rng)
  job.design.add_layers(edit rng)
  start = F64(rng.below(2 * reach + 1) - reach) / 100.0
  for edit vertex in job.design.vertices { vertex.z += start }

  job.settings = Settings {
    grade_tolerance: [0.0, 0.1][rng.below(2)],
    fill_factor: [0.5, 1.0, 2.0, 0.5 + 1.5 * rng.float()][rng.below(4)],
  }

  zones = job.design.zones().filter(_ => rng.below(4) > 0)
  (job, zones)
}

// Gives the moving zones their own copy of the vertices, higher up.
fn raised_by_hand(job: Job, zones: [Int], hundredths: Int) -> Job {
  first = u32(job.design.vertices.size)
  higher = job.design.vertices.map(v => Vertex { ..v, z: v.z + F64(hundredths) / 100.0 })
  triangles = job.design.triangles.map(t => if zones.has(t.zone) {
    DesignTriangle { ..t, a: first + t.a, b: first + t.b, c: first + t.c }
  } else {
    t
  })

  Job { ..job, design: Design { vertices: job.design.vertices + higher, triangles } }
}

// Returns how far apart the plain version finds the cut and the fill needed.
fn plain_imbalance(job: Job, zones: [Int], hundredths: Int) -> F64 {
  var surplus = 0.0
  for _, zone in plain_measures(job.ground, raised_by_hand(job, zones, hundredths).design).0 {
    surplus += zone.cut - zone.fill * job.settings.fill_factor
  }

  surplus.abs()
}

fn hundredths_in(raise: F64) -> Int {
  hundredths = (raise * 100.0).round().to_int() else panic("a raise is a number")
  expect raise == F64(hundredths) / 100.0
  hundredths
}

// This is what the grid may do to a drawn site's volume. A hundredth over all of it is 1.44.
const volume_error = 0.000_3

test "no allowed raise balances a rough site better, by the plain version" (seed: u32) {
  var rng = random.new(seed)
  reach = [1, 7, 150, 10_000][rng.below(4)]
  (job, zones) = out_of_balance(edit rng, reach)
  raise = hundredths_in(job.balanced(zones, limit: F64(reach) / 100.0).raise)
  expect raise.abs() <= reach

  least = plain_imbalance(job, zones, raise)
  drawn = List.filled_by(3, _ => rng.below(2 * reach + 1) - reach)
  for other in drawn + [raise - 1, raise + 1, 0, -reach, reach] {
    if other.abs() <= reach {
      expect least < plain_imbalance(job, zones, other) + volume_error
    }
  }

  // It has gone no farther than helps.
  if raise != 0 {
    expect least < plain_imbalance(job, zones, raise - raise.sign()) - 1e-9
  }
}

test "the report is what measuring the raised design gives, to the last segment" (seed: u32) {
  var rng = random.new(seed)
  var (job, zones) = out_of_balance(edit rng, reach: 300)
  if each(false, true) {
    placing = random_placing(edit rng)
    placing.survey(edit job.ground.vertices)
    placing.survey(edit job.design.vertices)
  }

  Balanced { raise, report } = job.balanced(zones, limit: 3.0)
  expect report == raised_by_hand(job, zones, hundredths_in(raise)).report()
}

// The proof that a raise is the best supposes this.
test "each hundredth up leaves less cut to spare, if any measured ground moves" (seed: u32) {
  var rng = random.new(seed)
  (job, zones) = out_of_balance(edit rng, reach: 300)
  start = rng.below(600) - 300
  lower = raised_by_hand(job, zones, start).takeoff()
  higher = raised_by_hand(job, zones, start + 1).takeoff()

  is_moving = lower.tallies.any(tally => zones.has(tally.zone) and tally.measured_area > 0)
  expect if is_moving { spare(lower) > spare(higher) } else { spare(lower) == spare(higher) }
}

fn spare(takeoff: Takeoff) -> i128 {
  takeoff.tallies.sum(tally => tally.cut - takeoff.fill_factor.needed_for(tally.fill))
}

test "a scribbled site is balanced or refused, and never stops the call" (seed: u32) {
  var rng = random.new(seed), moved = 0
  for _ in 0..100 {
    ground = scribble(edit rng, [1000.0, 100_000_000.0][rng.below(2)])
    design = one_zone(
      scribble(edit rng, [1000.0, 1_500_000.0][rng.below(2)]),
      [0.0, 100_000.0][rng.below(2)],
    ).layered(1, paving: [0.0, 100_000.0][rng.below(2)])
    (limit, factor) = ([0.01, 100.0][rng.below(2)], [0.5, 2.0][rng.below(2)])
    raise = Job(ground, design, Settings { fill_factor: factor })
        .balanced([1], limit).raise catch problem {
      expect problem is :overlap(_)
      continue
    }

    expect raise.abs() <= limit
    if raise != 0.0 { moved += 1 }
  }

  expect moved > 0
}
