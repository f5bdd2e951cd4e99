// Where the boundaries lie, with and without a grade tolerance, and that slivers keep theirs.
// boundary/seams.tests has those along seams, and walk.tests checks them against the plain version.

import random
import ./figures { earthwork }
import ./jobs { Job }
import ./mesh { Triangle, Vertex }
import ./parts { Part, split }
import ./polygon { Corner }
import ./report { Report }
import ./samples {
  Filing, Ground, Layout, one_zone, random_placing, rectangle, rotate, rotated, rough_design,
  rough_ground, square, strip, widest_seam,
}
import ./segments { is_one_line, is_one_line_at, length_of, line_of, northing, run_north }
import ./settings { Settings }

test "the line where the surfaces cross is given once, even along an edge of a mesh" {
  slope = square(0.0, 0.0, 10.0, each(1, 2, 5), (x, _) => 5.0 - x)
  pad = one_zone(square(0.0, 0.0, 10.0, each(1, 2, 4), (_, _) => 0.0))
  expect run_north(Job(slope, pad).boundaries(), 5.0, :cut, :fill)
}

test "a boundary along both meshes' edges is still one line after the site is turned" {
  var slope = square(0.0, 0.0, 10.0, 2, (x, _) => 5.0 - x)
  var pad = one_zone(square(0.0, 0.0, 10.0, 6, (_, _) => 0.0))
  angle = F64(each(1..30)) / 5.0
  rotate(edit slope.vertices, angle)
  rotate(edit pad.vertices, angle)

  var length = 0.0
  for s in Job(slope, pad).boundaries() {
    expect s.left == :cut and s.right == :fill
    length += (s.to.x - s.from.x).hypot(s.to.y - s.from.y)
  }

  expect (length - 10.0).abs() < 0.000_1
}

test "a wall or a change in topsoil is a boundary if the work changes there" {
  ground = square(-10.0, 0.0, 20.0, 2, (_, _) => 1.0)
  west = one_zone(square(-5.0, 0.0, 10.0, 1, (_, _) => 0.0))
  (height, topsoil_depth, work) =
    each((2.0, 0.0, Work.fill), (0.0, 1.5, Work.fill), (1.0, 0.0, Work.on_grade))
  design = west.and_zone(2, square(5.0, 0.0, 10.0, each(1, 3), (_, _) => height), topsoil_depth)
  expect run_north(Job(ground, design).boundaries(), 5.0, :cut, work)
}

test "surfaces that touch along a line without crossing have no boundary" {
  valley = square(0.0, 0.0, 10.0, 2, (x, _) => (x - 5.0).abs())
  expect Job(valley, one_zone(square(0.0, 0.0, 10.0, 3, (_, _) => 0.0))).boundaries() == []
}

test "the edge of a hole isn't a boundary, even with cut on one side of it and fill on the other" {
  var slope = square(0.0, 0.0, 9.0, 3, (x, _) => 4.5 - x)
  slope.triangles.remove_range(8, 10)
  segments = Job(slope, one_zone(square(0.0, 0.0, 9.0, each(1, 2, 3), (_, _) => 0.0))).boundaries()
  var length = 0.0
  for s in segments {
    expect s.from.x == 4.5 and s.to.x == 4.5 and (s.to.y <= 3.0 or s.from.y >= 6.0)
    length += s.to.y - s.from.y
  }

  expect (length - 6.0).abs() < 1e-9
}

// Divides each triangle into three at a point inside it, which leaves the surface as it was.
fn subdivided(edit rng: random.Rng, ground: Ground) -> Ground {
  var finer = Ground { vertices: ground.vertices }
  for Triangle { a, b, c } in ground.triangles {
    [p, q, r] = [ground.vertices[a], ground.vertices[b], ground.vertices[c]]
    (u, v) = (0.1 + 0.3 * rng.float(), 0.1 + 0.3 * rng.float())
    middle = u32(finer.vertices.size)
    finer.vertices.push(Vertex {
      x: p.x + u * (q.x - p.x) + v * (r.x - p.x),
      y: p.y + u * (q.y - p.y) + v * (r.y - p.y),
      z: p.z + u * (q.z - p.z) + v * (r.z - p.z),
    })

    for (from, to) in [(a, b), (b, c), (c, a)] {
      finer.triangles.push(Triangle { a: from, b: to, c: middle })
    }
  }

  finer
}

test "dividing the triangles changes the length of no kind of boundary" (seed: u32) {
  var rng = random.new(seed)
  ground = rough_ground(edit rng, each(Layout.all), hole_odds: 0)
  proposed = rough_ground(edit rng, each(Layout.all), hole_odds: 0)
  settings = Settings { grade_tolerance: each(0.0, 0.1, 1.0) }
  coarse = Job(ground, one_zone(proposed), settings).boundaries()
  fine = Job(subdivided(edit rng, ground), one_zone(subdivided(edit rng, proposed)), settings)
    .boundaries()
  for sides in [(Work.cut, Work.on_grade), (:cut, :fill), (:on_grade, :fill)] {
    before = length_of(coarse.filter(s => (s.left, s.right) == sides))
    after = length_of(fine.filter(s => (s.left, s.right) == sides))
    expect (before - after).abs() < 0.02
  }
}

test "a slope that crosses the design has a line where it passes the tolerance on each side" {
  ground = rectangle((0.0, 40.0), (0.0, 30.0), each(1, 10), x => 12.0 - x / 10.0)
  design = one_zone(rectangle((0.0, 40.0), (0.0, 30.0), each(1, 10), _ => 9.5), topsoil_depth: 0.5)
  report = Job(ground, design, Settings { grade_tolerance: 0.1 }).report()
  expect report.total.cut == 600 and report.total.fill == 600 and report.total.topsoil == 600
  expect northing(report.boundaries, :cut, :on_grade) == 30.0
    and northing(report.boundaries, :on_grade, :fill) == 30.0
  for s in report.boundaries {
    expect s.from.y < s.to.y
    expect (s.from.x, s.to.x, s.left, s.right)
      == if s.left is :cut {
        (19.0, 19.0, Work.cut, Work.on_grade)
      } else {
        (21.0, 21.0, Work.on_grade, Work.fill)
      }
  }
}

// The design rises from 0.01 below the ground in the west to 0.01 above it in the east.
fn barely_tilted_report(settings: Settings) -> Report {
  ground = square(0.0, 0.0, 100.0, 1, (_, _) => 100.0)
  Job(ground, one_zone(square(0.0, 0.0, 100.0, 1, (x, _) => 99.99 + x / 5000.0)), settings).report()
}

test "ground that's exactly at the tolerance is on grade, and all of its earth still counts" {
  exact = barely_tilted_report(Settings {})
  expect is_one_line(exact.boundaries, 100.0, :cut, :fill)
  expect exact.boundaries.all(s => s.from.x == 50.0 and s.to.x == 50.0)
  expect exact.total.cut == 25 and exact.total.fill == 25
  expect barely_tilted_report(Settings { grade_tolerance: 0.01 })
    == Report { ..exact, boundaries: [] }
}

test "a design that follows a slope has no boundary at the tolerance that suits its file" (
  seed: u32,
) {
  var rng = random.new(seed)
  (placing, filing) = (random_placing(edit rng), each(Filing.all))

  // It's 7 in 10 at the steepest.
  (rise, angle) = (0.7 * rng.float() * placing.scale, 6.3 * rng.float())
  slope = List.filled_by(2, _ => {
    var ground = rough_ground(edit rng, :scattered, hole_odds: 6)
    for edit vertex in ground.vertices { vertex.z = rise * rotated(vertex.x, vertex.y, angle).0 }
    placing.survey(edit ground.vertices, filing)
    ground
  })

  settings = Settings { seam_width: filing.seam_width, grade_tolerance: 2.0 / filing.per_unit }
  expect Job(slope[0], one_zone(slope[1]), settings).boundaries() == []
}

// A level part that runs from y = 0 to y = 10, between two eastings that are in grid steps.
fn level_part(west: Int, east: Int, depth: Int) -> Part {
  var piece = Polygon()
  for (x, y) in [(west, 0), (east, 0), (east, 10), (west, 10)] {
    piece.push(Corner { point: Point { x, y: y * steps_per_unit }, depth })
  }

  split(piece, 0).0
}

// Returns how far north each boundary between cut and fill runs, with the parts added in every
// order.
fn northings(take parts: List<Part>) -> List<F64> {
  var pairing = Pairing()
  while not parts.is_empty() {
    part = parts.remove(each(0..parts.size))
    pairing.add(part.work, part.shape, [])
  }

  segments = close_seams(pairing, seam_width: 2000)
  expect segments.all(s => s.left == :cut and s.right == :fill)
  segments.map(s => s.to.y - s.from.y).sorted_by(north => north)
}

test "a sliver of fill has a boundary on both sides, if it's wider than a seam or isn't beside one" {
  (width, crack) = each((500, 0), (2001, 1000))
  found = northings([
    level_part(-5_000_000, 0, 100),
    level_part(0, width, -100),
    level_part(width + crack, 5_000_000, 100),
  ])

  expect found == [-10.0, 10.0]
}

test "a wide seam setting takes no boundary from a sliver beside a join that has no gap" {
  // The ground crosses the pads at x = 5, where they join, and the two lines are 0.1 apart.
  ground = square(-10.0, -10.0, 30.0, 1, (x, _) => 5.0 - x)
  design = one_zone(square(-5.0, 0.0, 10.0, 2, (_, _) => 0.0))
    .and_zone(2, square(5.0, 0.0, 10.0, 3, (_, _) => 0.0))
  segments = Job(ground, design, Settings { seam_width: 0.1, grade_tolerance: 0.05 }).boundaries()
  expect run_north(segments.filter(s => s.left is :cut), 4.95, :cut, :on_grade)
  expect run_north(segments.filter(s => s.left is not :cut), 5.05, :on_grade, :fill)
}

test "a wide seam setting takes no boundary from a sliver beside the outline" {
  // The pad ends at x = 5.05.
  ground = square(-10.0, -10.0, 30.0, 1, (x, _) => 5.0 - x)
  design = one_zone(square(-4.95, 0.0, 10.0, 1, (_, _) => 0.0))
  segments = Job(ground, design, Settings { seam_width: 0.1, grade_tolerance: 0.02 }).boundaries()
  expect run_north(segments.filter(s => s.left is :cut), 4.98, :cut, :on_grade)
  expect run_north(segments.filter(s => s.left is not :cut), 5.02, :on_grade, :fill)
}

test "the default seam width takes no boundary from a sliver beside the outline" {
  // The pad ends at x = 5.001.
  ground = square(-10.0, -10.0, 30.0, 1, (x, _) => 5.0 - x)
  design = one_zone(square(-4.999, 0.0, 10.0, 1, (_, _) => 0.0))
  segments = Job(ground, design, Settings { grade_tolerance: 0.000_4 }).boundaries()
  expect run_north(segments.filter(s => s.left is :cut), 4.999_6, :cut, :on_grade)
  expect run_north(segments.filter(s => s.left is not :cut), 5.000_4, :on_grade, :fill)
}

test "the default seam width takes no boundary from a sliver beside a change in topsoil" {
  // There's fill from x = 4.999 to x = 5, where the topsoil ends.
  ground = square(-10.0, -10.0, 30.0, 1, (x, _) => 15.0 - x)
  design = one_zone(square(-5.0, 0.0, 10.0, 2, (_, _) => 0.0), topsoil_depth: 10.001)
    .and_zone(2, square(5.0, 0.0, 10.0, 3, (_, _) => 0.0))
  segments = Job(ground, design).boundaries()
  expect run_north(segments.filter(s => s.from.x < 5.0), 4.999, :cut, :fill)
  expect (length_of(segments.filter(s => s.from.x == 5.0)) - 10.0).abs() < 1e-9
}

test "a strip that's narrower than a seam keeps its boundaries if it stands alone" {
  (ground, design) = (strip((0.0, 20.0), (10.0, 10.0)), one_zone(strip((10.0, 10.05), (9.0, 11.0))))
  exact = Job(ground, design, widest_seam).report()
  expect exact.total == earthwork(1, 1, 5)
  expect is_one_line_at(exact.boundaries, 10.025, 100.0, :cut, :fill)

  banded = Job(ground, design, Settings { seam_width: 0.1, grade_tolerance: 0.2 }).report()
  expect banded.total == exact.total
  expect is_one_line_at(
    banded.boundaries.filter(s => s.left is :cut),
    10.02,
    100.0,
    :cut,
    :on_grade,
  )
  expect is_one_line_at(
    banded.boundaries.filter(s => s.left is not :cut),
    10.03,
    100.0,
    :on_grade,
    :fill,
  )
}

fn expect_no_loss_to_wide_seam(seed: u32) {
  var rng = random.new(seed)
  ground = rough_ground(edit rng, :scattered, hole_odds: 0)
  design = rough_design(edit rng, each(Layout.all), hole_odds: 0)
  grade_tolerance = each(0.0, 0.01)
  narrow = Job(ground, design, Settings { grade_tolerance }).boundaries()
  wide = Job(ground, design, Settings { seam_width: 0.1, grade_tolerance }).boundaries()

  for s in narrow {
    middle = line_of(s).at(0.5)
    expect wide.any(other => line_of(other).passes(middle, seam_width: 0.002))
  }
}

test "a site with no seam loses no boundary to a wide seam setting" (seed: u32) {
  expect_no_loss_to_wide_seam(seed)
}

test "neither a hairline nor a sharp corner of the outline is taken for a wide seam" {
  expect_no_loss_to_wide_seam(each(18, 2_992_745_414))
}
