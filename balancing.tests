// Compares a balanced site with designs that were raised by hand, and measured.

import random
import ./cutfill { Balanced, balance, measure_with }
import ./mesh { DesignTriangle, Vertex }
import ./model { plain_measures }
import ./samples { Design, Ground, Layout, random_placing, rough_design, rough_ground }
import ./settings { Settings }
import ./site { Takeoff, take_off }

data Job { ground: Ground, design: Design, settings: Settings, zones: List<Int>, reach: Int }

// A rough site whose design may start far too high or low, with some of its zones free to move.
fn draw_job(edit rng: random.Rng, reach: Int) -> Job {
  ground = rough_ground(edit rng, each(Layout.all), hole_odds: 6)
  var design = rough_design(edit rng, each(Layout.all), hole_odds: 6)
  design.add_layers(edit rng)
  start = F64(rng.below(2 * reach + 1) - reach) / 100.0
  for edit vertex in design.vertices { vertex.z += start }

  settings = Settings {
    grade_tolerance: [0.0, 0.1][rng.below(2)],
    fill_factor: [0.5, 1.0, 2.0, 0.5 + 1.5 * rng.float()][rng.below(4)],
  }

  zones = Set.of(design.triangles.map(t => t.zone)).keys().filter(_ => rng.below(4) > 0)
  Job { ground, design, settings, zones, reach }
}

fn Job.balanced(self) -> Balanced {
  balance(
    @ground.vertices,
    @ground.triangles,
    @design.vertices,
    @design.triangles,
    :meters,
    @settings,
    @zones,
    F64(@reach) / 100.0,
  )
}

// Gives the moving zones their own copy of the vertices, higher up.
fn Job.raised_design(self, hundredths: Int) -> Design {
  first = u32(@design.vertices.size)
  higher = @design.vertices.map(v => Vertex { ..v, z: v.z + F64(hundredths) / 100.0 })
  triangles = @design.triangles.map(t => if @zones.has(t.zone) {
    DesignTriangle { ..t, a: first + t.a, b: first + t.b, c: first + t.c }
  } else {
    t
  })

  Design { vertices: @design.vertices + higher, triangles }
}

// Returns how far apart the plain version finds the cut and the fill needed.
fn Job.plain_imbalance(self, hundredths: Int) -> F64 {
  var surplus = 0.0
  for _, zone in plain_measures(@ground, @raised_design(hundredths)).0 {
    surplus += zone.cut - zone.fill * @settings.fill_factor
  }

  surplus.abs()
}

fn hundredths_in(raise: F64) -> Int {
  hundredths = (raise * 100.0).round().to_int() else panic("a raise is a number")
  expect raise == F64(hundredths) / 100.0
  hundredths
}

// This is what the grid may do to a drawn site's volume. A hundredth over all of it is 1.44.
const volume_error = 0.000_3

test "no allowed raise balances a rough site better, by the plain version" (seed: u32) {
  var rng = random.new(seed)
  job = draw_job(edit rng, reach: [1, 7, 150, 10_000][rng.below(4)])
  raise = hundredths_in(job.balanced().raise)
  expect raise.abs() <= job.reach

  least = job.plain_imbalance(raise)
  drawn = List.filled_by(3, _ => rng.below(2 * job.reach + 1) - job.reach)
  for other in drawn + [raise - 1, raise + 1, 0, -job.reach, job.reach] {
    if other.abs() <= job.reach { expect least < job.plain_imbalance(other) + volume_error }
  }

  // It has gone no farther than helps.
  if raise != 0 {
    expect least < job.plain_imbalance(raise - raise.sign()) - 1e-9
  }
}

test "the report is what measuring the raised design gives, to the last segment" (seed: u32) {
  var rng = random.new(seed)
  var job = draw_job(edit rng, reach: 300)
  if each(false, true) {
    placing = random_placing(edit rng)
    placing.survey(edit job.ground.vertices)
    placing.survey(edit job.design.vertices)
  }

  Balanced { raise, report } = job.balanced()
  (ground, design) = (job.ground, job.raised_design(hundredths_in(raise)))
  expect report == measure_with(
    ground.vertices, ground.triangles, design.vertices, design.triangles, :meters, job.settings,
  )
}

// The proof that a raise is the best supposes this.
test "each hundredth up leaves less cut to spare, if any measured ground moves" (seed: u32) {
  var rng = random.new(seed)
  job = draw_job(edit rng, reach: 300)
  start = rng.below(600) - 300
  [lower, higher] = [start, start + 1].map(raise => {
    design = job.raised_design(raise)
    take_off(
      job.ground.vertices, job.ground.triangles, design.vertices, design.triangles, job.settings,
    )
  }) else panic("there are two")

  is_moving = lower.tallies.any(tally => job.zones.has(tally.zone) and tally.measured_area > 0)
  expect if is_moving { spare(lower) > spare(higher) } else { spare(lower) == spare(higher) }
}

fn spare(takeoff: Takeoff) -> i128 {
  takeoff.tallies.sum(tally => tally.cut - takeoff.fill_factor.needed_for(tally.fill))
}
