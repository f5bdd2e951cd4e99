import random
import ./mesh { DesignTriangle, Vertex }
import ./model { Spot, plain_depth }
import ./samples {
  Design, Ground, Layout, one_zone, rotate, rotated, rough_design, rough_ground, square,
}
import ./site { take_off }

fn boundaries_of(ground: Ground, design: Design) -> List<Segment> {
  take_off(ground.vertices, ground.triangles, design.vertices, design.triangles).boundaries
}

// Says whether the segments run once up the line at this x, from y = 0 to y = 10.
fn run_north(segments: [Segment], x: F64, left: Work, right: Work) -> Bool {
  var y = 0.0
  for each_segment in segments.sorted_by(s => s.from.y) {
    expected = Segment {
      from: PlanPoint { x, y },
      to: PlanPoint { ..each_segment.to, x },
      left,
      right,
    }

    if each_segment != expected { return false }
    y = each_segment.to.y
  }

  y == 10.0
}

test "the line where the surfaces cross is given once, even along an edge of a mesh" {
  slope = square(0.0, 0.0, 10.0, each(1, 2, 5), (x, _) => 5.0 - x)
  pad = one_zone(square(0.0, 0.0, 10.0, each(1, 2, 4), (_, _) => 0.0))
  expect run_north(boundaries_of(slope, pad), 5.0, :cut, :fill)
}

test "a boundary along both meshes' edges is still one line after the site is turned" {
  var slope = square(0.0, 0.0, 10.0, 2, (x, _) => 5.0 - x)
  var pad = one_zone(square(0.0, 0.0, 10.0, 6, (_, _) => 0.0))
  angle = F64(each(1..30)) / 5.0
  rotate(edit slope.vertices, angle)
  rotate(edit pad.vertices, angle)

  var length = 0.0
  for s in boundaries_of(slope, pad) {
    expect s.left == :cut and s.right == :fill
    length += (s.to.x - s.from.x).hypot(s.to.y - s.from.y)
  }

  expect (length - 10.0).abs() < 0.000_1
}

test "a wall or a change in topsoil is a boundary if the work changes there" {
  ground = square(-10.0, 0.0, 20.0, 2, (_, _) => 1.0)
  west = one_zone(square(-5.0, 0.0, 10.0, 1, (_, _) => 0.0))
  (height, topsoil_depth, work) =
    each((2.0, 0.0, Work.fill), (0.0, 1.5, Work.fill), (1.0, 0.0, Work.on_grade))
  design = west.and_zone(2, square(5.0, 0.0, 10.0, each(1, 3), (_, _) => height), topsoil_depth)
  expect run_north(boundaries_of(ground, design), 5.0, :cut, work)
}

test "a boundary is found across a crack of a rounding error, but not across a real gap" {
  ground = square(-10.0, 0.0, 30.0, 1, (_, _) => 1.0)
  west = one_zone(square(-5.0, 0.0, 10.0, 1, (_, _) => 0.0))
  gap = each(-0.0019, 0.0019, 0.0021)
  design = west.and_zone(2, square(5.0 + gap, 0.0, 10.0, 3, (_, _) => 2.0))
  var length = 0.0
  for s in boundaries_of(ground, design) { length += s.to.y - s.from.y }
  expect (length - if gap < 0.002 { 10.0 } else { 0.0 }).abs() < 1e-9
}

test "a sliver that rounding has folded over its neighbors doesn't hide their boundary" {
  // The sliver is the first triangle. It lies over the cut to its west and the fill to its east.
  points = [
    (5.0, 0.0, 2.0),
    (4.999, 5.0, 2.0),
    (5.0, 10.0, 2.0),
    (9.0, 5.0, 2.0),
    (5.0, 0.0, 0.0),
    (5.0, 10.0, 0.0),
    (0.0, 5.0, 0.0),
  ]
  corners: [(u32, u32, u32); 4] = [(0, 1, 2), (0, 3, 1), (1, 3, 2), (4, 5, 6)]
  design = Design {
    vertices: points.map(((x, y, z)) => Vertex { x, y, z }),
    triangles: corners.map(((a, b, c)) => DesignTriangle { a, b, c, zone: 1, topsoil_depth: 0.0 }),
  }

  var length = 0.0
  for s in boundaries_of(square(-10.0, -10.0, 50.0, 1, (_, _) => 1.0), design) {
    length += s.to.y - s.from.y
  }

  expect (length - 10.0).abs() < 0.000_1
}

test "surfaces that touch along a line without crossing have no boundary" {
  valley = square(0.0, 0.0, 10.0, 2, (x, _) => (x - 5.0).abs())
  expect boundaries_of(valley, one_zone(square(0.0, 0.0, 10.0, 3, (_, _) => 0.0))) == []
}

// Returns none for a spot that's unmeasured, or too near a boundary for the grid to tell.
fn plain_work(ground: Ground, design: Design, spot: Spot) -> Work? {
  depth = try plain_depth(ground, design, spot)
  if depth.abs() < 1e-12 { return :on_grade }
  if depth.abs() < 1e-4 { none } else if depth > 0.0 { :cut } else { :fill }
}

// Returns the work before and after each segment that a straight walk crosses, in order.
fn crossings(segments: [Segment], start: Spot, end: Spot) -> List<(Work, Work)> {
  var met = List<(F64, Work, Work)>()
  for s in segments {
    (from, to) = (Spot { x: s.from.x, y: s.from.y }, Spot { x: s.to.x, y: s.to.y })
    (before, after) = (leftness(from, to, start), leftness(from, to, end))
    if before * after >= 0.0 or leftness(start, end, from) * leftness(start, end, to) >= 0.0 {
      continue
    }

    along = before / (before - after)
    met.push(if before > 0.0 { (along, s.left, s.right) } else { (along, s.right, s.left) })
  }

  met.sorted_by(crossing => crossing.0).map(crossing => (crossing.1, crossing.2))
}

fn leftness(a: Spot, b: Spot, c: Spot) -> F64 {
  (b.x - a.x) * (c.y - a.y) - (b.y - a.y) * (c.x - a.x)
}

test "someone who walks over a rough site can tell the work from the boundaries they cross" (
  seed: u32,
) {
  var rng = random.new(seed)
  var ground = rough_ground(edit rng, each(Layout.all), hole_odds: 0)
  var design = rough_design(edit rng, each(Layout.all), hole_odds: 0)
  angle = each(0.0, 6.3) * rng.float()
  rotate(edit ground.vertices, angle)
  rotate(edit design.vertices, angle)
  segments = boundaries_of(ground, design)
  expect segments.all(s => s.from != s.to and Int(s.left) < Int(s.right))

  // Both meshes cover all of these spots.
  spots = List.filled_by(20, _ => {
    (x, y) = rotated(2.5 + 9.0 * rng.float(), 2.5 + 9.0 * rng.float(), angle)
    Spot { x, y }
  })

  for i in 1..spots.size {
    var work = plain_work(ground, design, spots[i - 1]) else continue
    destination = plain_work(ground, design, spots[i]) else continue
    for (before, after) in crossings(segments, spots[i - 1], spots[i]) {
      expect before == work
      work = after
    }

    expect work == destination
  }
}
