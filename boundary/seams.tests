// Boundaries along cracks and overlaps, and across the narrow strips between them.

import random
import ../columns { Quantities }
import ../figures { nothing_measured }
import ../jobs { Job }
import ../mesh { DesignTriangle, Triangle, Vertex }
import ../model { Spot }
import ../report { Report }
import ../samples {
  Design, Filing, Ground, level_strips, lone_triangle, one_zone, random_placing, rectangle, rotate,
  rotated, square, strip, widest_seam,
}
import ../segments { PlanLine, is_one_line, length_of, run_north, works_along }
import ../settings { Settings }

// Two level pads in feet. The western one ends at x = 100, and the eastern one is in fill.
fn pads_report(east_start: F64, settings: Settings, west_height: F64 = 97.3) -> Report {
  ground = rectangle((-10.0, 210.0), (-10.0, 110.0), 1, _ => 100.0)
  design = one_zone(rectangle((0.0, 100.0), (0.0, 100.0), 1, _ => west_height))
    .and_zone(2, rectangle((east_start, 200.0), (0.0, 100.0), 1, _ => 102.7))
  Job(ground, design, settings, :feet).report()
}

test "pads may overlap by the seam width that's given, and no more" {
  expect pads_report(99.99, Settings {}) fails :overlap(_)
  expect pads_report(99.97, Settings { seam_width: 0.02 }) fails :overlap(_)

  report = pads_report(99.99, Settings { seam_width: 0.02 })
  expect report.zones.map(row => row.quantities) == [
    Quantities { ..nothing_measured, cut: 1000, measured_area: 10_000 },
    Quantities { ..nothing_measured, fill: 1000, fill_needed: 1000, measured_area: 10_001 },
  ]
  expect is_one_line(report.boundaries, 100.0, :cut, :fill)
}

test "a wall is found across a crack of the seam width that's given, and no more" {
  (narrow, wide) = (Settings {}, Settings { seam_width: 0.02 })
  expect pads_report(100.01, narrow).boundaries == []
  expect is_one_line(pads_report(100.01, wide).boundaries, 100.0, :cut, :fill)
  expect pads_report(100.03, wide).boundaries == []
  expect pads_report(100.01, each(narrow, wide)).total == Quantities {
    ..nothing_measured,
    cut: 1000,
    fill: 1000,
    fill_needed: 1000,
    measured_area: 19_999,
  }
}

test "a crack or an overlap of exactly the seam width is a seam" {
  width = each(0.02, 0.1)
  settings = Settings { seam_width: width }
  expect is_one_line(
    pads_report(100.0 + each(width, -width), settings).boundaries,
    100.0,
    :cut,
    :fill,
  )
  expect pads_report(100.000_001 + width, settings).boundaries == []
  expect pads_report(99.999_999 - width, settings) fails :overlap(_)
}

test "a wall is one line at a grade tolerance, and ground that's within that is still dug" {
  settings = Settings { seam_width: 0.02, grade_tolerance: 0.1 }
  expect is_one_line(pads_report(100.01, settings).boundaries, 100.0, :cut, :fill)

  raised = pads_report(100.01, settings, west_height: 99.9)
  expect is_one_line(raised.boundaries, 100.0, :on_grade, :fill)
  expect raised.zones[0].quantities.cut == 37
}

test "a diagonal crack that's wider than a seam has no boundary across it" {
  ground = square(-10.0, -10.0, 120.0, 1, (_, _) => 1.0)
  north = lone_triangle([(0.0, 0.0, 0.0), (80.0, 60.0, 0.0), (0.0, 60.0, 0.0)])
  south = lone_triangle([(0.005, 0.0, 2.0), (80.005, 0.0, 2.0), (80.005, 60.0, 2.0)])
  report = Job(ground, one_zone(north.and_patch(south))).report()
  expect report.total.cut == 2400 and report.total.fill == 2400
  expect report.boundaries == []
}

test "a boundary is found across a crack of a rounding error, but not across a real gap" {
  ground = square(-10.0, 0.0, 30.0, 1, (_, _) => 1.0)
  west = one_zone(square(-5.0, 0.0, 10.0, 1, (_, _) => 0.0))
  gap = each(-0.002, -0.0019, 0.0019, 0.002, 0.002_001, 0.0021)
  design = west.and_zone(2, square(5.0 + gap, 0.0, 10.0, 3, (_, _) => 2.0))
  var length = 0.0
  for s in Job(ground, design).boundaries() { length += s.to.y - s.from.y }
  expect (length - if gap <= 0.002 { 10.0 } else { 0.0 }).abs() < 1e-9
}

fn expect_seam_up_to_width(seed: u32) {
  var rng = random.new(seed)
  settings = Settings { seam_width: each(0.002, 0.02, 0.1) }
  is_seam = each(true, false)
  gap = each(1.0, -1.0) * (settings.seam_width + if is_seam { -0.000_01 } else { 0.000_01 })
  var cracked = square(-10.0, 0.0, 10.0, 1 + rng.below(3), (_, _) => 1.0)
    .and_patch(square(gap, 0.0, 10.0, 1 + rng.below(3), (_, _) => -1.0))
  rotate(edit cracked.vertices, 6.3 * rng.float())
  level = square(-20.0, -20.0, 40.0, 1 + rng.below(3), (_, _) => 0.0)
  (ground, proposed) = each((cracked, level), (level, cracked))
  if gap < 0.0 and not is_seam {
    expect Job(ground, one_zone(proposed), settings).boundaries() fails :overlap(_)
  } else {
    // Each end of the wall is on the outline, and so may be short by a seam.
    length = length_of(Job(ground, one_zone(proposed), settings).boundaries())
    expect if is_seam { 10.0 - 2.0 * settings.seam_width < length < 10.001 } else { length == 0.0 }
  }
}

test "a crack or an overlap in either mesh is a seam up to its width, whichever way it runs" (
  seed: u32,
) {
  expect_seam_up_to_width(seed)
}

test "a needle of ground under the end of an overlap has no boundary" {
  expect_seam_up_to_width(each(840_493_700, 3_921_210_143))
}

test "a crack that widens has a boundary as far as it's a seam, however its sides are divided" {
  // It's half a seam wide at y = 0, and one and a half at y = 10.
  seam_width = each(0.002, 0.02)
  west = square(-10.0, 0.0, 10.0, each(1, 2, 7), (_, _) => 0.0)
  var east = square(seam_width / 2.0, 0.0, 10.0, each(1, 3, 10), (_, _) => 2.0)
  for edit vertex in east.vertices { vertex.x += seam_width / 10.0 * vertex.y }
  ground = square(-20.0, -100.0, 200.0, 1, (_, _) => 1.0)
  segments = Job(ground, one_zone(west.and_patch(east)), Settings { seam_width }).boundaries()
  expect (length_of(segments) - 5.0).abs() < 0.02
}

test "a crack whose width wanders has a boundary just where it's a seam, in either mesh" (
  seed: u32,
) {
  var rng = random.new(seed)
  (seam_width, cells) = (each(0.002, 0.003, 0.02, 0.1), 1 + rng.below(5))

  // These are the crack's widths at its bends, in seams. It may overlap, and is never near 1.
  widths = List.filled_by(cells + 1, _ => [-0.5, 0.0, 0.5, 1.5, 3.0][rng.below(5)])
  var east = square(0.0, 0.0, 10.0, cells, (_, _) => -1.0), expected = 0.0
  for i, width in widths { east.vertices[i * (cells + 1)].x = width * seam_width }
  for i in 0..cells {
    (least, most) = (min(widths[i], widths[i + 1]), max(widths[i], widths[i + 1]))
    share = if most < 1.0 {
      1.0
    } else if least > 1.0 {
      0.0
    } else {
      (1.0 - least) / (most - least)
    }

    expected += share * 10.0 / F64(cells)
  }

  var cracked = square(-10.0, 0.0, 10.0, 1 + rng.below(7), (_, _) => 1.0).and_patch(east)
  rotate(edit cracked.vertices, 6.3 * rng.float())
  level = square(-20.0, -20.0, 40.0, 1 + rng.below(3), (_, _) => 0.0)
  (ground, proposed) = each((cracked, level), (level, cracked))
  length = length_of(Job(ground, one_zone(proposed), Settings { seam_width }).boundaries())

  // It may be out by a seam at each end. So narrow a wedge also turns a few steps into 0.02.
  expect (length - expected).abs() < 2.0 * seam_width + 0.02
}

test "a sliver that rounding has folded over its neighbors doesn't hide their boundary" {
  // The sliver is the first triangle. It lies over the cut to its west and the fill to its east.
  points = [
    (5.0, 0.0, 2.0),
    (4.999, 5.0, 2.0),
    (5.0, 10.0, 2.0),
    (9.0, 5.0, 2.0),
    (5.0, 0.0, 0.0),
    (5.0, 10.0, 0.0),
    (0.0, 5.0, 0.0),
  ]
  corners: [(u32, u32, u32); 4] = [(0, 1, 2), (0, 3, 1), (1, 3, 2), (4, 5, 6)]
  design = Design {
    vertices: points.map(((x, y, z)) => Vertex { x, y, z }),
    triangles: corners.map(((a, b, c)) => DesignTriangle { a, b, c, zone: 1, topsoil_depth: 0.0 }),
  }

  var length = 0.0
  for s in Job(square(-10.0, -10.0, 50.0, 1, (_, _) => 1.0), design).boundaries() {
    length += s.to.y - s.from.y
  }

  expect (length - 10.0).abs() < 0.000_1
}

test "only the work on the two sides of an overlap counts, in whatever order patches come" {
  // The last patch has the same western edge as the second.
  beyond = each(-1.0, 1.0)
  var strips: List<((F64, F64), F64)> = [
    ((-5.0, 0.0), -1.0),
    ((0.0, 0.000_5), -1.0),
    ((0.000_5, 0.001), 1.0),
    ((0.0, 5.0), beyond),
  ]
  var design = Ground {}
  while not strips.is_empty() {
    (x, height) = strips.remove(each(0..strips.size))
    design = design.and_patch(rectangle(x, (0.0, 10.0), 1, _ => height))
  }

  segments = Job(square(-10.0, -10.0, 30.0, 1, (_, _) => 0.0), one_zone(design)).boundaries()
  if beyond < 0.0 {
    expect segments == []
  } else {
    expect run_north(segments, segments[0].from.x, :cut, :fill)
  }
}

test "a wall doesn't zigzag across an overlap, however its patches are divided and listed" (
  seed: u32,
) {
  var rng = random.new(seed)
  var wall = rectangle((-10.0, 0.1), (0.0, 10.0), 1 + rng.below(7), _ => -1.0)
    .and_patch(rectangle((0.0, 10.0), (0.0, 10.0), 1 + rng.below(7), _ => 1.0))
  rng.shuffle(edit wall.triangles)
  level = square(-20.0, -20.0, 40.0, 1 + rng.below(3), (_, _) => 0.0)
  segments = Job(level, one_zone(wall), Settings { seam_width: 0.1 }).boundaries()
  expect run_north(segments, segments[0].from.x, :cut, :fill)
}

test "a wall that crosses an overlap of the survey is given once there" {
  ground = rectangle((-10.0, 20.0), (0.0, 4.1), each(1, 3), _ => 1.0)
    .and_patch(rectangle((-10.0, 20.0), (4.0, 10.0), each(1, 2), _ => 1.0))
  design = one_zone(square(-5.0, 0.0, 10.0, 1, (_, _) => 0.0))
    .and_zone(2, square(5.0, 0.0, 10.0, 1, (_, _) => 2.0))
  expect run_north(Job(ground, design, Settings { seam_width: 0.1 }).boundaries(), 5.0, :cut, :fill)
}

test "a wall along a seam of the survey is given once" {
  // These are where the western patch of a mesh ends, and where the eastern one starts.
  (survey_end, survey_start, pad_end, pad_start) =
    each((5.001, 4.9995, 5.0, 5.0), (4.999, 4.9995, 5.0, 5.0005), (5.001, 4.9995, 5.0005, 5.0))

  ground = square(survey_end - 10.0, 0.0, 10.0, 1, (_, _) => 1.0)
    .and_patch(square(survey_start, 0.0, 10.0, 1, (_, _) => 1.0))
  design = one_zone(square(pad_end - 10.0, 0.0, 10.0, 1, (_, _) => 0.0))
    .and_zone(2, square(pad_start, 0.0, 10.0, 1, (_, _) => 2.0))
  segments = Job(ground, design).boundaries()
  expect segments.all(s => (s.from.x - 5.0).abs() <= 0.002 and (s.to.x - 5.0).abs() <= 0.002)
  for y in 0..10 {
    met = segments.filter(s => (s.from.y <= F64(y)) != (s.to.y <= F64(y)))
    expect met.map(s => (s.left, s.right, s.from.y < s.to.y)) == [(:cut, :fill, true)]
  }
}

test "a wall is given once, however near a seam of the survey it runs" {
  // These are where the patches end and start, in thousandths east of x = 5.
  (survey_end, pad_start) = (each(-5..=5), each(-2..=2))
  survey_start = survey_end + each(-2..=2)
  ground = square(F64(survey_end) / 1000.0 - 5.0, 0.0, 10.0, 1, (_, _) => 1.0)
    .and_patch(square(F64(survey_start) / 1000.0 + 5.0, 0.0, 10.0, 3, (_, _) => 1.0))
  design = one_zone(square(-5.0, 0.0, 10.0, 2, (_, _) => 0.0))
    .and_zone(2, square(F64(pad_start) / 1000.0 + 5.0, 0.0, 10.0, 1, (_, _) => 2.0))

  // Two cracks that meet may make a real gap.
  do_cracks_meet = max(survey_end, 0) <= min(survey_start, pad_start)
    and survey_end < survey_start
    and pad_start > 0
  is_gap = do_cracks_meet and max(survey_start, pad_start) - min(survey_end, 0) > 2

  var length = 0.0
  for s in Job(ground, design).boundaries() { length += (s.to.y - s.from.y).abs() }
  expect (length - if is_gap { 0.0 } else { 10.0 }).abs() < 0.01
}

// How the two halves of a mesh meet. They may have a strip of upright triangles between them, as
// the face of a wall is often drawn.
type Joint = seam | face

// Two square patches that meet along x = 0, each divided in its own way. Each has its own heights.
fn halves(edit rng: random.Rng, joint: Joint, width: F64, height: fn(F64, Bool) -> F64) -> Ground {
  (west, east) = (1 + rng.below(6), 1 + rng.below(6))
  var ground = square(-width, -width / 2.0, width, west, (x, _) => height(x, false))
    .and_patch(square(0.0, -width / 2.0, width, east, (x, _) => height(x, true)))
  if joint is :seam { return ground }

  var i = 0, j = 0
  while i < west or j < east {
    (a, b) = (i * (west + 1) + west, (west + 1) * (west + 1) + j * (east + 1))
    is_west_next = (i + 1) * east <= (j + 1) * west
    c = if is_west_next { a + west + 1 } else { b + east + 1 }
    ground.triangles.push(Triangle { a: u32(a), b: u32(b), c: u32(c) })
    if is_west_next { i += 1 } else { j += 1 }
  }

  ground
}

// Why there's cut to the west of x = 0, and fill to its east.
type Cause = design_wall | existing_wall | slope

fn expect_true_length(seed: u32) {
  var rng = random.new(seed)
  (cause, ground_joint, pad_joint) = (each(Cause.all), each(Joint.all), each(Joint.all))
  var ground = halves(edit rng, ground_joint, 12.0, (x, is_east) => match cause {
    :design_wall => 0.0
    :existing_wall => if is_east { -1.0 } else { 1.0 }
    :slope => -x
  })

  var pad = halves(edit rng, pad_joint, 10.0, (_, is_east) => {
    if cause is not :design_wall { 0.0 } else if is_east { 1.0 } else { -1.0 }
  })

  (placing, filing) = (random_placing(edit rng), each(Filing.all))
  placing.survey(edit ground.vertices, filing)
  placing.survey(edit pad.vertices, filing)
  rng.shuffle(edit ground.triangles)

  // A gentle slope may have slivers that are on grade, and their two sides cancel. So may a wall's
  // face that rounding has tilted, if there's a tolerance.
  settings = Settings { seam_width: filing.seam_width, grade_tolerance: each(0.0, 0.1) }
  is_face = (if cause is :design_wall { pad_joint } else { ground_joint }) is :face
  may_be_on_grade = cause is :slope or (is_face and settings.grade_tolerance > 0.0)
  var beside_cut = 0.0, beside_fill = 0.0, between_them = 0.0
  for s in Job(ground, one_zone(pad), settings).boundaries() {
    (_, northward) = rotated(s.to.x - s.from.x, s.to.y - s.from.y, -placing.angle)
    if s.left is :cut { beside_cut += northward }
    if s.right is :fill { beside_fill += northward }
    if s.left is :cut and s.right is :fill { between_them += northward.abs() }
    expect may_be_on_grade
      or (s.left is :cut and s.right is :fill)
      or northward.abs() < 2.0 / filing.per_unit
  }

  (length, error) = (10.0 * placing.scale, 10.0 / filing.per_unit)
  expect (beside_cut - length).abs() < error and (beside_fill - length).abs() < error
  expect between_them < length + error
}

test "a straight boundary has its true length, however the meshes are joined along it" (seed: u32) {
  expect_true_length(seed)
}

test "a wall is given once where the folds of two faces close to a hairline" {
  expect_true_length(1_256_303_516)
}

// Measures a design over level ground at 10, which runs from (0, 0) to (20, 100).
fn over_level_ground(design: Ground, settings: Settings = widest_seam) -> Report {
  Job(level_strips([(0.0, 20.0, 10.0)]), one_zone(design), settings).report_either_way()
}

test "a wall whose narrow face overlaps both pads is one line" {
  wall = strip((0.0, 10.001), (9.0, 9.0))
    .and_patch(strip((10.0, 10.003), (9.0, 11.0)))
    .and_patch(strip((10.002, 20.0), (11.0, 11.0)))
  report = over_level_ground(wall, Settings {})
  expect is_one_line(report.boundaries, 100.0, :cut, :fill)
  expect report.total.cut == 1000 and report.total.fill == 1000
}

// Returns the works that are met from west to east, at every meter, starting from cut.
fn walks_east(report: Report) -> List<List<Work>> {
  List.filled_by(100, meter => {
    y = F64(meter) + 0.3
    walk = PlanLine { from: Spot { x: -1.0, y }, to: Spot { x: 21.0, y } }
    works_along(report.boundaries, walk, :cut)
  })
}

test "a gutter and a curb with cracks beside them don't lose the line between cut and fill" {
  strips = [(0.0, 10.0, 9.0), (10.01, 10.11, 11.0), (10.12, 10.21, 11.0), (10.22, 20.0, 11.0)]
  expect is_one_line(over_level_ground(level_strips(strips)).boundaries, 100.0, :cut, :fill)
}

test "two strips that overlap the pads beside them lead from cut to fill" {
  strips = [(0.0, 10.0, 9.0), (9.99, 10.05, 11.0), (10.05, 10.11, 9.0), (10.1, 20.0, 11.0)]
  for met in walks_east(over_level_ground(level_strips(strips))) {
    expect met == [:cut, :fill] or met == [:cut, :fill, :cut, :fill]
  }
}

test "two strips between pads that are both in cut lead back to cut" {
  strips = [(0.0, 10.0, 9.0), (9.99, 10.05, 9.0), (10.05, 10.11, 11.0), (10.1, 20.0, 9.0)]
  for met in walks_east(over_level_ground(level_strips(strips))) {
    expect met == [:cut] or met == [:cut, :fill, :cut]
  }
}
