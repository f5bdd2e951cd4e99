import random
import ./jobs { Job }
import ./mesh { DesignTriangle, Triangle, Vertex }
import ./parts { Part, split }
import ./polygon { Corner }
import ./samples {
  Design, Filing, Ground, Layout, one_zone, random_placing, rectangle, rotate, rotated,
  rough_design, rough_ground, square,
}
import ./segments { length_of, line_of, run_north }
import ./settings { Settings }

test "the line where the surfaces cross is given once, even along an edge of a mesh" {
  slope = square(0.0, 0.0, 10.0, each(1, 2, 5), (x, _) => 5.0 - x)
  pad = one_zone(square(0.0, 0.0, 10.0, each(1, 2, 4), (_, _) => 0.0))
  expect run_north(Job(slope, pad).boundaries(), 5.0, :cut, :fill)
}

test "a boundary along both meshes' edges is still one line after the site is turned" {
  var slope = square(0.0, 0.0, 10.0, 2, (x, _) => 5.0 - x)
  var pad = one_zone(square(0.0, 0.0, 10.0, 6, (_, _) => 0.0))
  angle = F64(each(1..30)) / 5.0
  rotate(edit slope.vertices, angle)
  rotate(edit pad.vertices, angle)

  var length = 0.0
  for s in Job(slope, pad).boundaries() {
    expect s.left == :cut and s.right == :fill
    length += (s.to.x - s.from.x).hypot(s.to.y - s.from.y)
  }

  expect (length - 10.0).abs() < 0.000_1
}

test "a wall or a change in topsoil is a boundary if the work changes there" {
  ground = square(-10.0, 0.0, 20.0, 2, (_, _) => 1.0)
  west = one_zone(square(-5.0, 0.0, 10.0, 1, (_, _) => 0.0))
  (height, topsoil_depth, work) =
    each((2.0, 0.0, Work.fill), (0.0, 1.5, Work.fill), (1.0, 0.0, Work.on_grade))
  design = west.and_zone(2, square(5.0, 0.0, 10.0, each(1, 3), (_, _) => height), topsoil_depth)
  expect run_north(Job(ground, design).boundaries(), 5.0, :cut, work)
}

test "a boundary is found across a crack of a rounding error, but not across a real gap" {
  ground = square(-10.0, 0.0, 30.0, 1, (_, _) => 1.0)
  west = one_zone(square(-5.0, 0.0, 10.0, 1, (_, _) => 0.0))
  gap = each(-0.002, -0.0019, 0.0019, 0.002, 0.002_001, 0.0021)
  design = west.and_zone(2, square(5.0 + gap, 0.0, 10.0, 3, (_, _) => 2.0))
  var length = 0.0
  for s in Job(ground, design).boundaries() { length += s.to.y - s.from.y }
  expect (length - if gap <= 0.002 { 10.0 } else { 0.0 }).abs() < 1e-9
}

fn expect_seam_up_to_width(seed: u32) {
  var rng = random.new(seed)
  settings = Settings { seam_width: each(0.002, 0.02, 0.1) }
  is_seam = each(true, false)
  gap = each(1.0, -1.0) * (settings.seam_width + if is_seam { -0.000_01 } else { 0.000_01 })
  var cracked = square(-10.0, 0.0, 10.0, 1 + rng.below(3), (_, _) => 1.0)
    .and_patch(square(gap, 0.0, 10.0, 1 + rng.below(3), (_, _) => -1.0))
  rotate(edit cracked.vertices, 6.3 * rng.float())
  level = square(-20.0, -20.0, 40.0, 1 + rng.below(3), (_, _) => 0.0)
  (ground, proposed) = each((cracked, level), (level, cracked))
  if gap < 0.0 and not is_seam {
    expect Job(ground, one_zone(proposed), settings).boundaries() fails :overlap(_)
  } else {
    // Each end of the wall is on the outline, and so may be short by a seam.
    length = length_of(Job(ground, one_zone(proposed), settings).boundaries())
    expect if is_seam { 10.0 - 2.0 * settings.seam_width < length < 10.001 } else { length == 0.0 }
  }
}

test "a crack or an overlap in either mesh is a seam up to its width, whichever way it runs" (
  seed: u32,
) {
  expect_seam_up_to_width(seed)
}

test "a needle of ground under the end of an overlap has no boundary" {
  expect_seam_up_to_width(each(840_493_700, 3_921_210_143))
}

test "a sliver that rounding has folded over its neighbors doesn't hide their boundary" {
  // The sliver is the first triangle. It lies over the cut to its west and the fill to its east.
  points = [
    (5.0, 0.0, 2.0),
    (4.999, 5.0, 2.0),
    (5.0, 10.0, 2.0),
    (9.0, 5.0, 2.0),
    (5.0, 0.0, 0.0),
    (5.0, 10.0, 0.0),
    (0.0, 5.0, 0.0),
  ]
  corners: [(u32, u32, u32); 4] = [(0, 1, 2), (0, 3, 1), (1, 3, 2), (4, 5, 6)]
  design = Design {
    vertices: points.map(((x, y, z)) => Vertex { x, y, z }),
    triangles: corners.map(((a, b, c)) => DesignTriangle { a, b, c, zone: 1, topsoil_depth: 0.0 }),
  }

  var length = 0.0
  for s in Job(square(-10.0, -10.0, 50.0, 1, (_, _) => 1.0), design).boundaries() {
    length += s.to.y - s.from.y
  }

  expect (length - 10.0).abs() < 0.000_1
}

test "surfaces that touch along a line without crossing have no boundary" {
  valley = square(0.0, 0.0, 10.0, 2, (x, _) => (x - 5.0).abs())
  expect Job(valley, one_zone(square(0.0, 0.0, 10.0, 3, (_, _) => 0.0))).boundaries() == []
}

test "the edge of a hole isn't a boundary, even with cut on one side of it and fill on the other" {
  var slope = square(0.0, 0.0, 9.0, 3, (x, _) => 4.5 - x)
  slope.triangles.remove_range(8, 10)
  segments = Job(slope, one_zone(square(0.0, 0.0, 9.0, each(1, 2, 3), (_, _) => 0.0))).boundaries()
  var length = 0.0
  for s in segments {
    expect s.from.x == 4.5 and s.to.x == 4.5 and (s.to.y <= 3.0 or s.from.y >= 6.0)
    length += s.to.y - s.from.y
  }

  expect (length - 6.0).abs() < 1e-9
}

test "a wall along a seam of the survey is given once" {
  // These are where the western patch of a mesh ends, and where the eastern one starts.
  (survey_end, survey_start, pad_end, pad_start) =
    each((5.001, 4.9995, 5.0, 5.0), (4.999, 4.9995, 5.0, 5.0005), (5.001, 4.9995, 5.0005, 5.0))

  ground = square(survey_end - 10.0, 0.0, 10.0, 1, (_, _) => 1.0)
    .and_patch(square(survey_start, 0.0, 10.0, 1, (_, _) => 1.0))
  design = one_zone(square(pad_end - 10.0, 0.0, 10.0, 1, (_, _) => 0.0))
    .and_zone(2, square(pad_start, 0.0, 10.0, 1, (_, _) => 2.0))
  segments = Job(ground, design).boundaries()
  expect segments.all(s => (s.from.x - 5.0).abs() <= 0.002 and (s.to.x - 5.0).abs() <= 0.002)
  for y in 0..10 {
    met = segments.filter(s => (s.from.y <= F64(y)) != (s.to.y <= F64(y)))
    expect met.map(s => (s.left, s.right, s.from.y < s.to.y)) == [(:cut, :fill, true)]
  }
}

test "a wall is given once, however near a seam of the survey it runs" {
  // These are where the patches end and start, in thousandths east of x = 5.
  (survey_end, pad_start) = (each(-5..=5), each(-2..=2))
  survey_start = survey_end + each(-2..=2)
  ground = square(F64(survey_end) / 1000.0 - 5.0, 0.0, 10.0, 1, (_, _) => 1.0)
    .and_patch(square(F64(survey_start) / 1000.0 + 5.0, 0.0, 10.0, 3, (_, _) => 1.0))
  design = one_zone(square(-5.0, 0.0, 10.0, 2, (_, _) => 0.0))
    .and_zone(2, square(F64(pad_start) / 1000.0 + 5.0, 0.0, 10.0, 1, (_, _) => 2.0))

  // Two cracks that meet may make a real gap.
  do_cracks_meet = max(survey_end, 0) <= min(survey_start, pad_start)
    and survey_end < survey_start
    and pad_start > 0
  is_gap = do_cracks_meet and max(survey_start, pad_start) - min(survey_end, 0) > 2

  var length = 0.0
  for s in Job(ground, design).boundaries() { length += (s.to.y - s.from.y).abs() }
  expect (length - if is_gap { 0.0 } else { 10.0 }).abs() < 0.01
}

// A level part that runs from y = 0 to y = 10, between two eastings that are in grid steps.
fn level_part(west: Int, east: Int, depth: Int) -> Part {
  var piece = Polygon()
  for (x, y) in [(west, 0), (east, 0), (east, 10), (west, 10)] {
    piece.push(Corner { point: Point { x, y: y * steps_per_unit }, depth })
  }

  split(piece, 0).0
}

// Returns how far north each boundary between cut and fill runs, with the parts added in every
// order.
fn northings(take parts: List<Part>) -> List<F64> {
  var boundaries = Boundaries()
  while not parts.is_empty() {
    part = parts.remove(each(0..parts.size))
    boundaries.add(part.work, part.shape, [])
  }

  segments = boundaries.finish(seam_width: 2000)
  expect segments.all(s => s.left == :cut and s.right == :fill)
  segments.map(s => s.to.y - s.from.y).sorted_by(north => north)
}

test "only the work on the two sides of an overlap counts, in whatever order patches come" {
  // The last patch has the same western edge as the second.
  beyond = each(-1.0, 1.0)
  var strips: List<((F64, F64), F64)> = [
    ((-5.0, 0.0), -1.0),
    ((0.0, 0.000_5), -1.0),
    ((0.000_5, 0.001), 1.0),
    ((0.0, 5.0), beyond),
  ]
  var design = Ground {}
  while not strips.is_empty() {
    (x, height) = strips.remove(each(0..strips.size))
    design = design.and_patch(rectangle(x, (0.0, 10.0), 1, _ => height))
  }

  segments = Job(square(-10.0, -10.0, 30.0, 1, (_, _) => 0.0), one_zone(design)).boundaries()
  if beyond < 0.0 {
    expect segments == []
  } else {
    expect run_north(segments, segments[0].from.x, :cut, :fill)
  }
}

test "a sliver of fill has a boundary on both sides, if it's wider than a seam or isn't beside one" {
  (width, crack) = each((500, 0), (2001, 1000))
  found = northings([
    level_part(-5_000_000, 0, 100),
    level_part(0, width, -100),
    level_part(width + crack, 5_000_000, 100),
  ])

  expect found == [-10.0, 10.0]
}

test "a wide seam setting takes no boundary from a sliver beside a join that has no gap" {
  // The ground crosses the pads at x = 5, where they join, and the two lines are 0.1 apart.
  ground = square(-10.0, -10.0, 30.0, 1, (x, _) => 5.0 - x)
  design = one_zone(square(-5.0, 0.0, 10.0, 2, (_, _) => 0.0))
    .and_zone(2, square(5.0, 0.0, 10.0, 3, (_, _) => 0.0))
  segments = Job(ground, design, Settings { seam_width: 0.1, grade_tolerance: 0.05 }).boundaries()
  expect run_north(segments.filter(s => s.left is :cut), 4.95, :cut, :on_grade)
  expect run_north(segments.filter(s => s.left is not :cut), 5.05, :on_grade, :fill)
}

test "a wide seam setting takes no boundary from a sliver beside the outline" {
  // The pad ends at x = 5.05.
  ground = square(-10.0, -10.0, 30.0, 1, (x, _) => 5.0 - x)
  design = one_zone(square(-4.95, 0.0, 10.0, 1, (_, _) => 0.0))
  segments = Job(ground, design, Settings { seam_width: 0.1, grade_tolerance: 0.02 }).boundaries()
  expect run_north(segments.filter(s => s.left is :cut), 4.98, :cut, :on_grade)
  expect run_north(segments.filter(s => s.left is not :cut), 5.02, :on_grade, :fill)
}

test "the default seam width takes no boundary from a sliver beside the outline" {
  // The pad ends at x = 5.001.
  ground = square(-10.0, -10.0, 30.0, 1, (x, _) => 5.0 - x)
  design = one_zone(square(-4.999, 0.0, 10.0, 1, (_, _) => 0.0))
  segments = Job(ground, design, Settings { grade_tolerance: 0.000_4 }).boundaries()
  expect run_north(segments.filter(s => s.left is :cut), 4.999_6, :cut, :on_grade)
  expect run_north(segments.filter(s => s.left is not :cut), 5.000_4, :on_grade, :fill)
}

test "the default seam width takes no boundary from a sliver beside a change in topsoil" {
  // There's fill from x = 4.999 to x = 5, where the topsoil ends.
  ground = square(-10.0, -10.0, 30.0, 1, (x, _) => 15.0 - x)
  design = one_zone(square(-5.0, 0.0, 10.0, 2, (_, _) => 0.0), topsoil_depth: 10.001)
    .and_zone(2, square(5.0, 0.0, 10.0, 3, (_, _) => 0.0))
  segments = Job(ground, design).boundaries()
  expect run_north(segments.filter(s => s.from.x < 5.0), 4.999, :cut, :fill)
  expect (length_of(segments.filter(s => s.from.x == 5.0)) - 10.0).abs() < 1e-9
}

test "a crack that widens has a boundary as far as it's a seam, however its sides are divided" {
  // It's half a seam wide at y = 0, and one and a half at y = 10.
  seam_width = each(0.002, 0.02)
  west = square(-10.0, 0.0, 10.0, each(1, 2, 7), (_, _) => 0.0)
  var east = square(seam_width / 2.0, 0.0, 10.0, each(1, 3, 10), (_, _) => 2.0)
  for edit vertex in east.vertices { vertex.x += seam_width / 10.0 * vertex.y }
  ground = square(-20.0, -100.0, 200.0, 1, (_, _) => 1.0)
  segments = Job(ground, one_zone(west.and_patch(east)), Settings { seam_width }).boundaries()
  expect (length_of(segments) - 5.0).abs() < 0.02
}

test "a crack whose width wanders has a boundary just where it's a seam, in either mesh" (
  seed: u32,
) {
  var rng = random.new(seed)
  (seam_width, cells) = (each(0.002, 0.003, 0.02, 0.1), 1 + rng.below(5))

  // These are the crack's widths at its bends, in seams. It may overlap, and is never near 1.
  widths = List.filled_by(cells + 1, _ => [-0.5, 0.0, 0.5, 1.5, 3.0][rng.below(5)])
  var east = square(0.0, 0.0, 10.0, cells, (_, _) => -1.0), expected = 0.0
  for i, width in widths { east.vertices[i * (cells + 1)].x = width * seam_width }
  for i in 0..cells {
    (least, most) = (min(widths[i], widths[i + 1]), max(widths[i], widths[i + 1]))
    share = if most < 1.0 {
      1.0
    } else if least > 1.0 {
      0.0
    } else {
      (1.0 - least) / (most - least)
    }

    expected += share * 10.0 / F64(cells)
  }

  var cracked = square(-10.0, 0.0, 10.0, 1 + rng.below(7), (_, _) => 1.0).and_patch(east)
  rotate(edit cracked.vertices, 6.3 * rng.float())
  level = square(-20.0, -20.0, 40.0, 1 + rng.below(3), (_, _) => 0.0)
  (ground, proposed) = each((cracked, level), (level, cracked))
  length = length_of(Job(ground, one_zone(proposed), Settings { seam_width }).boundaries())

  // It may be out by a seam at each end. So narrow a wedge also turns a few steps into 0.02.
  expect (length - expected).abs() < 2.0 * seam_width + 0.02
}

// How the two halves of a mesh meet. They may have a strip of upright triangles between them, as
// the face of a wall is often drawn.
type Joint = seam | face

// Two square patches that meet along x = 0, each divided in its own way. Each has its own heights.
fn halves(edit rng: random.Rng, joint: Joint, width: F64, height: fn(F64, Bool) -> F64) -> Ground {
  (west, east) = (1 + rng.below(6), 1 + rng.below(6))
  var ground = square(-width, -width / 2.0, width, west, (x, _) => height(x, false))
    .and_patch(square(0.0, -width / 2.0, width, east, (x, _) => height(x, true)))
  if joint is :seam { return ground }

  var i = 0, j = 0
  while i < west or j < east {
    (a, b) = (i * (west + 1) + west, (west + 1) * (west + 1) + j * (east + 1))
    is_west_next = (i + 1) * east <= (j + 1) * west
    c = if is_west_next { a + west + 1 } else { b + east + 1 }
    ground.triangles.push(Triangle { a: u32(a), b: u32(b), c: u32(c) })
    if is_west_next { i += 1 } else { j += 1 }
  }

  ground
}

// Why there's cut to the west of x = 0, and fill to its east.
type Cause = design_wall | existing_wall | slope

fn expect_true_length(seed: u32) {
  var rng = random.new(seed)
  (cause, ground_joint, pad_joint) = (each(Cause.all), each(Joint.all), each(Joint.all))
  var ground = halves(edit rng, ground_joint, 12.0, (x, is_east) => match cause {
    :design_wall => 0.0
    :existing_wall => if is_east { -1.0 } else { 1.0 }
    :slope => -x
  })

  var pad = halves(edit rng, pad_joint, 10.0, (_, is_east) => {
    if cause is not :design_wall { 0.0 } else if is_east { 1.0 } else { -1.0 }
  })

  (placing, filing) = (random_placing(edit rng), each(Filing.all))
  placing.survey(edit ground.vertices, filing)
  placing.survey(edit pad.vertices, filing)
  rng.shuffle(edit ground.triangles)

  // A gentle slope may have slivers that are on grade, and their two sides cancel. So may a wall's
  // face that rounding has tilted, if there's a tolerance.
  settings = Settings { seam_width: filing.seam_width, grade_tolerance: each(0.0, 0.1) }
  is_face = (if cause is :design_wall { pad_joint } else { ground_joint }) is :face
  may_be_on_grade = cause is :slope or (is_face and settings.grade_tolerance > 0.0)
  var beside_cut = 0.0, beside_fill = 0.0, between_them = 0.0
  for s in Job(ground, one_zone(pad), settings).boundaries() {
    (_, northward) = rotated(s.to.x - s.from.x, s.to.y - s.from.y, -placing.angle)
    if s.left is :cut { beside_cut += northward }
    if s.right is :fill { beside_fill += northward }
    if s.left is :cut and s.right is :fill { between_them += northward.abs() }
    expect may_be_on_grade
      or (s.left is :cut and s.right is :fill)
      or northward.abs() < 2.0 / filing.per_unit
  }

  (length, error) = (10.0 * placing.scale, 10.0 / filing.per_unit)
  expect (beside_cut - length).abs() < error and (beside_fill - length).abs() < error
  expect between_them < length + error
}

test "a straight boundary has its true length, however the meshes are joined along it" (seed: u32) {
  expect_true_length(seed)
}

test "a wall is given once where the folds of two faces close to a hairline" {
  expect_true_length(1_256_303_516)
}

test "a design that follows a slope has no boundary at the tolerance that suits its file" (
  seed: u32,
) {
  var rng = random.new(seed)
  (placing, filing) = (random_placing(edit rng), each(Filing.all))

  // It's 7 in 10 at the steepest.
  (rise, angle) = (0.7 * rng.float() * placing.scale, 6.3 * rng.float())
  slope = List.filled_by(2, _ => {
    var ground = rough_ground(edit rng, :scattered, hole_odds: 6)
    for edit vertex in ground.vertices { vertex.z = rise * rotated(vertex.x, vertex.y, angle).0 }
    placing.survey(edit ground.vertices, filing)
    ground
  })

  settings = Settings { seam_width: filing.seam_width, grade_tolerance: 2.0 / filing.per_unit }
  expect Job(slope[0], one_zone(slope[1]), settings).boundaries() == []
}

// Divides each triangle into three at a point inside it, which leaves the surface as it was.
fn subdivided(edit rng: random.Rng, ground: Ground) -> Ground {
  var finer = Ground { vertices: ground.vertices }
  for Triangle { a, b, c } in ground.triangles {
    [p, q, r] = [ground.vertices[a], ground.vertices[b], ground.vertices[c]]
    (u, v) = (0.1 + 0.3 * rng.float(), 0.1 + 0.3 * rng.float())
    middle = u32(finer.vertices.size)
    finer.vertices.push(Vertex {
      x: p.x + u * (q.x - p.x) + v * (r.x - p.x),
      y: p.y + u * (q.y - p.y) + v * (r.y - p.y),
      z: p.z + u * (q.z - p.z) + v * (r.z - p.z),
    })

    for (from, to) in [(a, b), (b, c), (c, a)] {
      finer.triangles.push(Triangle { a: from, b: to, c: middle })
    }
  }

  finer
}

test "dividing the triangles changes the length of no kind of boundary" (seed: u32) {
  var rng = random.new(seed)
  ground = rough_ground(edit rng, each(Layout.all), hole_odds: 0)
  proposed = rough_ground(edit rng, each(Layout.all), hole_odds: 0)
  settings = Settings { grade_tolerance: each(0.0, 0.1, 1.0) }
  coarse = Job(ground, one_zone(proposed), settings).boundaries()
  fine = Job(subdivided(edit rng, ground), one_zone(subdivided(edit rng, proposed)), settings)
    .boundaries()
  for sides in [(Work.cut, Work.on_grade), (:cut, :fill), (:on_grade, :fill)] {
    before = length_of(coarse.filter(s => (s.left, s.right) == sides))
    after = length_of(fine.filter(s => (s.left, s.right) == sides))
    expect (before - after).abs() < 0.02
  }
}

fn expect_no_loss_to_wide_seam(seed: u32) {
  var rng = random.new(seed)
  ground = rough_ground(edit rng, :scattered, hole_odds: 0)
  design = rough_design(edit rng, each(Layout.all), hole_odds: 0)
  grade_tolerance = each(0.0, 0.01)
  narrow = Job(ground, design, Settings { grade_tolerance }).boundaries()
  wide = Job(ground, design, Settings { seam_width: 0.1, grade_tolerance }).boundaries()

  for s in narrow {
    middle = line_of(s).at(0.5)
    expect wide.any(other => line_of(other).passes(middle, seam_width: 0.002))
  }
}

test "a site with no seam loses no boundary to a wide seam setting" (seed: u32) {
  expect_no_loss_to_wide_seam(seed)
}

test "neither a hairline nor a sharp corner of the outline is taken for a wide seam" {
  expect_no_loss_to_wide_seam(each(18, 2_992_745_414))
}

test "a wall doesn't zigzag across an overlap, however its patches are divided and listed" (
  seed: u32,
) {
  var rng = random.new(seed)
  var wall = rectangle((-10.0, 0.1), (0.0, 10.0), 1 + rng.below(7), _ => -1.0)
    .and_patch(rectangle((0.0, 10.0), (0.0, 10.0), 1 + rng.below(7), _ => 1.0))
  rng.shuffle(edit wall.triangles)
  level = square(-20.0, -20.0, 40.0, 1 + rng.below(3), (_, _) => 0.0)
  segments = Job(level, one_zone(wall), Settings { seam_width: 0.1 }).boundaries()
  expect run_north(segments, segments[0].from.x, :cut, :fill)
}

test "a wall that crosses an overlap of the survey is given once there" {
  ground = rectangle((-10.0, 20.0), (0.0, 4.1), each(1, 3), _ => 1.0)
    .and_patch(rectangle((-10.0, 20.0), (4.0, 10.0), each(1, 2), _ => 1.0))
  design = one_zone(square(-5.0, 0.0, 10.0, 1, (_, _) => 0.0))
    .and_zone(2, square(5.0, 0.0, 10.0, 1, (_, _) => 2.0))
  expect run_north(Job(ground, design, Settings { seam_width: 0.1 }).boundaries(), 5.0, :cut, :fill)
}
