// Compares a balanced site with designs that were raised by hand, and measured.

import random
import ./cutfill { Balanced }
import ./jobs { Job, draw_job }
import ./mesh { DesignTriangle, Vertex }
import ./model { plain_measures }
import ./samples { Design, random_placing }
import ./settings { Settings }
import ./site { Takeoff }

// A rough site whose design may start up to `reach` hundredths too high or low, and some of its
// zones to move.
fn out_of_balance(edit rng: random.Rng, reach: Int) -> (Job, List<Int>) {
  var job = draw_job(edit rng)
  job.design.add_layers(edit rng)
  start = F64(rng.below(2 * reach + 1) - reach) / 100.0
  for edit vertex in job.design.vertices { vertex.z += start }

  job.settings = Settings {
    grade_tolerance: [0.0, 0.1][rng.below(2)],
    fill_factor: [0.5, 1.0, 2.0, 0.5 + 1.5 * rng.float()][rng.below(4)],
  }

  zones = job.design.zones().filter(_ => rng.below(4) > 0)
  (job, zones)
}

// Gives the moving zones their own copy of the vertices, higher up.
fn raised_by_hand(job: Job, zones: [Int], hundredths: Int) -> Job {
  first = u32(job.design.vertices.size)
  higher = job.design.vertices.map(v => Vertex { ..v, z: v.z + F64(hundredths) / 100.0 })
  triangles = job.design.triangles.map(t => if zones.has(t.zone) {
    DesignTriangle { ..t, a: first + t.a, b: first + t.b, c: first + t.c }
  } else {
    t
  })

  Job { ..job, design: Design { vertices: job.design.vertices + higher, triangles } }
}

// Returns how far apart the plain version finds the cut and the fill needed.
fn plain_imbalance(job: Job, zones: [Int], hundredths: Int) -> F64 {
  var surplus = 0.0
  for _, zone in plain_measures(job.ground, raised_by_hand(job, zones, hundredths).design).0 {
    surplus += zone.cut - zone.fill * job.settings.fill_factor
  }

  surplus.abs()
}

fn hundredths_in(raise: F64) -> Int {
  hundredths = (raise * 100.0).round().to_int() else panic("a raise is a number")
  expect raise == F64(hundredths) / 100.0
  hundredths
}

// This is what the grid may do to a drawn site's volume. A hundredth over all of it is 1.44.
const volume_error = 0.000_3

test "no allowed raise balances a rough site better, by the plain version" (seed: u32) {
  var rng = random.new(seed)
  reach = [1, 7, 150, 10_000][rng.below(4)]
  (job, zones) = out_of_balance(edit rng, reach)
  raise = hundredths_in(job.balanced(zones, limit: F64(reach) / 100.0).raise)
  expect raise.abs() <= reach

  least = plain_imbalance(job, zones, raise)
  drawn = List.filled_by(3, _ => rng.below(2 * reach + 1) - reach)
  for other in drawn + [raise - 1, raise + 1, 0, -reach, reach] {
    if other.abs() <= reach {
      expect least < plain_imbalance(job, zones, other) + volume_error
    }
  }

  // It has gone no farther than helps.
  if raise != 0 {
    expect least < plain_imbalance(job, zones, raise - raise.sign()) - 1e-9
  }
}

test "the report is what measuring the raised design gives, to the last segment" (seed: u32) {
  var rng = random.new(seed)
  var (job, zones) = out_of_balance(edit rng, reach: 300)
  if each(false, true) {
    placing = random_placing(edit rng)
    placing.survey(edit job.ground.vertices)
    placing.survey(edit job.design.vertices)
  }

  Balanced { raise, report } = job.balanced(zones, limit: 3.0)
  expect report == raised_by_hand(job, zones, hundredths_in(raise)).report()
}

// The proof that a raise is the best supposes this.
test "each hundredth up leaves less cut to spare, if any measured ground moves" (seed: u32) {
  var rng = random.new(seed)
  (job, zones) = out_of_balance(edit rng, reach: 300)
  start = rng.below(600) - 300
  lower = raised_by_hand(job, zones, start).takeoff()
  higher = raised_by_hand(job, zones, start + 1).takeoff()

  is_moving = lower.tallies.any(tally => zones.has(tally.zone) and tally.measured_area > 0)
  expect if is_moving { spare(lower) > spare(higher) } else { spare(lower) == spare(higher) }
}

fn spare(takeoff: Takeoff) -> i128 {
  takeoff.tallies.sum(tally => tally.cut - takeoff.fill_factor.needed_for(tally.fill))
}
