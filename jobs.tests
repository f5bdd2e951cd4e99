// The one way that tests pass a site to the library.

import random
import ./boundary { Segment }
import ./columns { Units }
import ./cutfill { Balanced, balance, measure, measure_with }
import ./report { Report }
import ./samples { Design, Ground, Layout, rough_design, rough_ground }
import ./settings { Settings }
import ./site { Takeoff, take_off }

pub data Job { ground: Ground, design: Design, settings: Settings, units: Units }

pub fn Job.new(
  take ground: Ground,
  take design: Design,
  take settings: Settings = Settings {},
  units: Units = :meters,
) -> Job {
  Job { ground, design, settings, units }
}

// A rough site in each pair of layouts. The survey has holes, and so does the design unless its
// odds are 0.
pub fn draw_job(edit rng: random.Rng, design_hole_odds: Int = 6) -> Job {
  ground = rough_ground(edit rng, each(Layout.all), hole_odds: 6)
  Job(ground, rough_design(edit rng, each(Layout.all), design_hole_odds))
}

// Calls `measure` if the settings are the defaults, as a caller would.
pub fn Job.report(self) -> Report {
  Job { ground, design, settings, units } = self
  if settings == Settings {} {
    return measure(ground.vertices, ground.triangles, design.vertices, design.triangles, units)
  }

  measure_with(
    ground.vertices, ground.triangles, design.vertices, design.triangles, units, settings,
  )
}

pub fn Job.balanced(self, zones: [Int], limit: F64 = 2.0) -> Balanced {
  Job { ground, design, settings, units } = self
  balance(
    ground.vertices, ground.triangles, design.vertices, design.triangles, units, settings, zones,
    limit,
  )
}

// Returns the amounts before they're rounded.
pub fn Job.takeoff(self) -> Takeoff {
  take_off(@ground.vertices, @ground.triangles, @design.vertices, @design.triangles, @settings)
}

// Every segment has to have some length, and to have cut on its left or fill on its right.
pub fn Job.boundaries(self) -> List<Segment> {
  segments = @report().boundaries
  expect segments.all(s => s.from != s.to and Int(s.left) < Int(s.right))
  segments
}

// Measures with the ground divided along either diagonal. Balancing with a limit of 0 has to agree.
pub fn Job.report_either_way(self) -> Report {
  job = Job { ..self, ground: each(@ground, @ground.with_other_diagonals()) }
  report = job.report()
  expect job.balanced([1], limit: 0.0).report == report
  report
}
