// Ground that only one mesh covers, where a mesh overlaps itself.

import ./columns { Quantities }
import ./figures { earthwork }
import ./jobs { Job }
import ./samples { Ground, level_strips, one_zone, rectangle, strip, widest_seam }

// Two tiles overlap by 0.1, and 48 away a corner of 2 by 2 is missing.
fn lacking_a_corner(height: F64) -> Ground {
  level_strips([(0.0, 50.1, height), (50.0, 98.0, height)])
    .and_patch(rectangle((98.0, 100.0), (2.0, 100.0), 1, _ => height))
}

test "an overlap in the survey doesn't hide a hole in it, however the pad is drawn" {
  pad = each(
    level_strips([(0.0, 100.0, 10.0)]),
    level_strips([(0.0, 60.0, 10.0), (60.0, 100.0, 10.0)]),
  )
  expect Job(lacking_a_corner(11.0), one_zone(pad), widest_seam).report_either_way().total
    == Quantities { ..earthwork(10_006, 0, 9996), unmeasured_area: 4 }
}

test "an overlap in the survey doesn't hide a crack in it" {
  ground = level_strips([(0.0, 30.1, 11.0), (30.0, 60.0, 11.0), (60.1, 100.0, 11.0)])
  pad = one_zone(level_strips([(0.0, 100.0, 10.0)]))
  expect Job(ground, pad, widest_seam).report_either_way().total
    == Quantities { ..earthwork(10_000, 0, 9990), unmeasured_area: 10 }
}

test "an overlap in the design doesn't hide a hole in it, and still counts twice" {
  ground = level_strips([(0.0, 100.0, 11.0)])
  report = Job(ground, one_zone(lacking_a_corner(10.0)), widest_seam).report_either_way()
  expect report.existing_only_area == 4 and report.total == earthwork(10_006, 0, 10_006)
}

// The two overlap by 0.1.
fn two_tiles(height: F64) -> (Ground, Ground) {
  (strip((0.0, 50.1), (height, height)), strip((50.0, 100.0), (height, height)))
}

fn southern_half(height: F64) -> Ground { rectangle((0.0, 100.0), (0.0, 50.0), 1, _ => height) }

test "an overlap of two zones is in the areas of both, whether or not it's measured" {
  (west, east) = two_tiles(10.0)
  report = Job(southern_half(11.0), one_zone(west).and_zone(2, east), widest_seam).report()
  expect report.zones.map(row => row.quantities) == [
    Quantities { ..earthwork(2505, 0, 2505), unmeasured_area: 2505 },
    Quantities { ..earthwork(2500, 0, 2500), unmeasured_area: 2500 },
  ]
  expect report.existing_only_area == 0
}

test "an overlap in the survey counts twice in the cut and beyond the design, but is measured once" {
  (west, east) = two_tiles(11.0)
  report = Job(west.and_patch(east), one_zone(southern_half(10.0)), widest_seam).report()
  expect report.total == earthwork(5005, 0, 5000) and report.existing_only_area == 5005
}
