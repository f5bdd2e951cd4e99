import ./polygon { edge_of }

// Every crossing of two lines through a 4 by 4 lattice with this spacing is on the grid.
const spacing = 12_252_240

fn lattice_point(n: Int) -> Point { Point { x: n % 4 * spacing, y: n / 4 * spacing } }

fn facet_on(corners: [Point; 3], plane: fn(Point) -> Int) -> Facet {
  Facet { corners, heights: [plane(corners[0]), plane(corners[1]), plane(corners[2])], index: 0 }
}

fn lattice_triangles() -> List<[Point; 3]> {
  var triangles = List<[Point; 3]>()
  for i in 0..16 {
    for j in i + 1..16 {
      for k in i + 1..16 {
        (a, b, c) = (lattice_point(i), lattice_point(j), lattice_point(k))
        if turn(a, b, c) > 0 { triangles.push([a, b, c]) }
      }
    }
  }

  triangles
}

// The corners of a piece are the meetings of two of the six edges' lines that are in both
// triangles.
fn plain_corners(first: [Point; 3], second: [Point; 3]) -> Set<Point> {
  var lines = List<(Point, Point)>(), corners = Set<Point>()
  for i in 0..3 {
    lines.extend([(first[i], first[(i + 1) % 3]), (second[i], second[(i + 1) % 3])])
  }

  for i, (a, b) in lines {
    for (c, d) in lines[..i] {
      (before, after) = (turn(c, d, a), turn(c, d, b))
      if before == after { continue }

      point = Point {
        x: a.x + Int(before * (b.x - a.x) / (before - after)),
        y: a.y + Int(before * (b.y - a.y) / (before - after)),
      }

      if lines.all(((from, to)) => turn(from, to, point) >= 0) { corners.add(point) }
    }
  }

  corners
}

// So small a lattice is full of shared corners, shared edges and corners that lie on edges.
test "two lattice triangles share exactly the corners that a plain search finds" (row: u16) {
  triangles = lattice_triangles()
  [a, b, c] = triangles[row % triangles.size]
  for turned in [[a, b, c], [b, c, a], [c, a, b]] {
    for other in triangles {
      expected = plain_corners(turned, other)
      found = shared_piece(facet_on(turned, p => p.x - p.y), facet_on(other, p => 2 * p.y + 7))
      piece = found else {
        expect expected.size < 3
        continue
      }

      expect Set.of(piece.corners().map(corner => corner.point)) == expected
      expect piece.size == expected.size
      for at in 0..piece.size {
        (from, to) = edge_of(piece.corners(), at)
        expect piece.corners().all(corner => turn(from.point, to.point, corner.point) >= 0)
        expect from.depth == 3 * from.point.y - from.point.x + 7
      }
    }
  }
}

test "two triangles that make a star share a hexagon" {
  up = facet_on([Point { x: 0, y: 0 }, Point { x: 6, y: 0 }, Point { x: 3, y: 6 }], _ => 0)
  down = facet_on([Point { x: 0, y: 4 }, Point { x: 3, y: -2 }, Point { x: 6, y: 4 }], _ => 0)
  piece = shared_piece(up, down) else panic("they share a piece")
  expect piece.size == 6 and piece.double_area() == 24
}

test "facets that share an edge agree on where it's crossed, though that's between two steps" {
  // The long edge crosses the shared one half way, at 60.5 steps east and 0.5 steps up.
  (west, east) = (Point { x: 0, y: 0 }, Point { x: 121, y: 0 })
  (north, south) = (Point { x: 0, y: 50 }, Point { x: 0, y: -50 })
  across =
    facet_on([Point { x: 60, y: -100 }, Point { x: 900, y: 0 }, Point { x: 61, y: 100 }], _ => 0)
  is_design = each(true, false)
  var found = Set<Corner>()
  for corners in [[west, east, north], [east, west, south]] {
    half = facet_on(corners, p => p.x / 121)
    piece = (if is_design { shared_piece(half, across) } else { shared_piece(across, half) })
      else panic("they share a piece")
    found.extend(piece.corners().filter(corner => corner.point.y == 0 and corner.point.x < 121))
  }

  expect found.size == 1
}
