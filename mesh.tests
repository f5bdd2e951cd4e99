import random

const corner = [
  Vertex { x: 0.0, y: 0.0, z: 1.0 },
  Vertex { x: 2.0, y: 0.0, z: 2.0 },
  Vertex { x: 0.0, y: 1.000_000_6, z: -3.0 },
]

const first = Triangle { a: 0, b: 1, c: 2 }

test "a triangle is put on the grid, counterclockwise, whichever way it was wound" {
  facet = Facet {
    corners: [Point { x: 0, y: 0 }, Point { x: 2_000_000, y: 0 }, Point { x: 0, y: 1_000_001 }],
    heights: [1_000_000, 2_000_000, -3_000_000],
    index: 0,
  }

  expect read_facets(:existing, corner, [each(first, Triangle { a: 0, b: 2, c: 1 })]) == [facet]
}

test "a triangle with no area in plan is left out, and the others keep their positions" {
  facets = read_facets(:design, corner, [Triangle { a: 0, b: 1, c: 1 }, first])
  expect facets.map(facet => facet.index) == [1]
}

test "a triangle that names a missing vertex is refused" {
  bad = each(Triangle { ..first, a: 3 }, Triangle { ..first, b: 3 }, Triangle { ..first, c: 3 })
  expect read_facets(:design, corner, [first, bad]) fails :missing_vertex(Place {
    surface: :design,
    index: 1,
  })
}

test "a vertex that's out of range is refused, but only if a triangle uses it" {
  scale = each(F64.nan(), F64.infinity(), 1.000_001, -1.000_001)
  bad = each(
    Vertex { x: scale * max_coordinate, y: 0.0, z: 0.0 },
    Vertex { x: 0.0, y: scale * max_coordinate, z: 0.0 },
    Vertex { x: 0.0, y: 0.0, z: scale * max_elevation },
  )

  vertices = [corner[0], corner[1], corner[2], bad]
  expect read_facets(:existing, vertices, [first]).size == 1
  expect read_facets(:existing, vertices, [Triangle { ..first, b: 3 }]) fails :bad_vertex(Place {
    surface: :existing,
    index: 3,
  })
}

const seam_width = 2000

fn flat_mesh(points: [(F64, F64)], triangles: [Triangle]) -> Mesh {
  Mesh.read(:design, points.map(((x, y)) => Vertex { x, y, z: 0.0 }), triangles, seam_width)
}

test "a triangle that's repeated, folded over, inside another or across it is refused" {
  points = [
    (0.0, 0.0),
    (9.0, 0.0),
    (0.0, 9.0),
    (1.0, 1.0),
    (2.0, 1.0),
    (1.0, 2.0),
    (-1.0, 4.0),
    (9.0, 4.0),
    (9.0, 5.0),
  ]
  other = each(
    first,
    Triangle { a: 0, b: 1, c: 3 },
    Triangle { a: 3, b: 4, c: 5 },
    Triangle { a: 6, b: 7, c: 8 },
  )
  line = Triangle { a: 0, b: 0, c: 1 }
  expect flat_mesh(points, each([first, line, other], [other, line, first])) fails :overlap(
    TrianglePair { surface: :design, first: 0, second: 2 }
  )
}

test "a vertex that's rounded just over its neighbor's edge is a seam, and not an overlap" {
  triangles = [first, Triangle { a: 0, b: 3, c: 4 }, Triangle { a: 3, b: 1, c: 4 }]
  expect flat_mesh(
    [(0.0, 0.0), (9.0, 0.0), (0.0, 9.0), (4.0, each(0.0019, 0.002)), (4.0, -5.0)],
    triangles,
  ) succeeds
  expect flat_mesh(
    [(0.0, 0.0), (9.0, 0.0), (0.0, 9.0), (4.0, each(0.0021, 0.002_001)), (4.0, -5.0)],
    triangles,
  ) fails :overlap(_)
}

test "a triangle of any width is refused if it's repeated, and a sliver that differs isn't" (
  seed: u32,
) {
  var rng = random.new(seed)
  width = each(0.0, 0.000_002, 0.0019, 5.0)
  (east, north) = (F64(rng.below(3) - 1), [-1.0, 1.0][rng.below(2)])
  original = [(0.0, 0.0), (east, north), (east + width, north)].map(((x, y)) => Vertex {
    x,
    y,
    z: F64(rng.below(3)),
  })

  var repeat = copy original
  rng.shuffle(edit repeat)
  (dx, dz) = each((0.0, 0.0), (0.000_001, 0.0), (0.0, 0.000_001))
  repeat[0].x += dx
  repeat[0].z += dz

  (vertices, triangles) = (original + repeat, [first, Triangle { a: 3, b: 4, c: 5 }])
  surface = each(Surface.all)
  is_same = dx == 0.0 and dz == 0.0
  if width > 0.002 or (width > 0.0 and is_same) {
    expect Mesh.read(surface, vertices, triangles, seam_width) fails :overlap(TrianglePair {
      surface,
      first: 0,
      second: 1,
    })
  } else {
    expect Mesh.read(surface, vertices, triangles, seam_width) succeeds
  }
}
