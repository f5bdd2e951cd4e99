// Meshes for tests.

import random
import ./mesh { DesignTriangle, Triangle, Vertex }
import ./phases { ZonePhase }
import ./settings { Settings }

pub data Ground { vertices: List<Vertex> = [], triangles: List<Triangle> = [] }
pub data Design { vertices: List<Vertex> = [], triangles: List<DesignTriangle> = [] }

// A square with its southwest corner at x, y, divided into `cells` by `cells` pairs of triangles.
pub fn square(x: F64, y: F64, width: F64, cells: Int, height: fn(F64, F64) -> F64) -> Ground {
  var ground = Ground {}
  for row in 0..=cells {
    for column in 0..=cells {
      (east, north) = (x + width * F64(column) / F64(cells), y + width * F64(row) / F64(cells))
      ground.vertices.push(Vertex { x: east, y: north, z: height(east, north) })
      if row == cells or column == cells { continue }

      (south_west, north_west) =
        (u32(row * (cells + 1) + column), u32((row + 1) * (cells + 1) + column))
      ground.triangles.push(Triangle { a: south_west, b: south_west + 1, c: north_west + 1 })
      ground.triangles.push(Triangle { a: south_west, b: north_west + 1, c: north_west })
    }
  }

  ground
}

// A rectangle between two eastings and two northings, divided as a square is.
pub fn rectangle(x: (F64, F64), y: (F64, F64), cells: Int, height: fn(F64) -> F64) -> Ground {
  var ground = square(0.0, 0.0, 1.0, cells, (_, _) => 0.0)
  for edit vertex in ground.vertices {
    east = x.0 + (x.1 - x.0) * vertex.x
    vertex = Vertex { x: east, y: y.0 + (y.1 - y.0) * vertex.y, z: height(east) }
  }

  ground
}

// Divides each cell of some squares or rectangles from southeast to northwest instead.
pub fn Ground.with_other_diagonals(self) -> Ground {
  var triangles = List<Triangle>()
  for at in 0..@triangles.size by 2 {
    (Triangle { a, b, c }, d) = (@triangles[at], @triangles[at + 1].c)
    triangles.extend([Triangle { a, b, c: d }, Triangle { a: b, b: c, c: d }])
  }

  Ground { vertices: @vertices, triangles }
}

pub fn lone_triangle(points: [(F64, F64, F64)]) -> Ground {
  vertices = points.map(((x, y, z)) => Vertex { x, y, z })
  Ground { vertices, triangles: [Triangle { a: 0, b: 1, c: 2 }] }
}

// Adds a patch that shares no vertices with the rest of the design.
pub fn Design.and_zone(take self, zone: Int, patch: Ground, topsoil_depth: F64 = 0.0) -> Design {
  first = u32(@vertices.size)
  triangles = patch.triangles.map(t => {
    DesignTriangle { a: first + t.a, b: first + t.b, c: first + t.c, zone, topsoil_depth }
  })

  Design { vertices: @vertices + patch.vertices, triangles: @triangles + triangles }
}

pub fn one_zone(patch: Ground, topsoil_depth: F64 = 0.0) -> Design {
  Design {}.and_zone(1, patch, topsoil_depth)
}

// Returns the zones in the order that the triangles first name them.
pub fn Design.zones(self) -> List<Int> { Set.of(@triangles.map(t => t.zone)).keys() }

// On a lattice, two meshes share many corners, edges and heights. Scattered ones share none.
pub type Layout = lattice | scattered

// A rough square that's 12 wide, with random diagonals and windings. One in `hole_odds` of its
// triangles is missing, or none if that's 0.
pub fn rough_ground(edit rng: random.Rng, layout: Layout, hole_odds: Int) -> Ground {
  cells = [1, 2, 3, 4, 6][rng.below(5)]
  (x, y) = (F64(rng.below(3)), F64(rng.below(3)))
  var ground = square(x, y, 12.0, cells, (_, _) => F64(rng.below(3)))
  if layout is :scattered {
    for edit vertex in ground.vertices {
      vertex.x += (rng.float() - 0.5) * 0.9
      vertex.y += (rng.float() - 0.5) * 0.9
      vertex.z += rng.float()
    }
  }

  for at in 0..ground.triangles.size by 2 {
    if rng.below(2) == 0 { continue }
    (Triangle { a, b, c }, d) = (ground.triangles[at], ground.triangles[at + 1].c)
    ground.triangles[at] = Triangle { a: b, b: a, c: d }
    ground.triangles[at + 1] = Triangle { a: d, b, c }
  }

  if hole_odds > 0 { ground.triangles.retain(_ => rng.below(hole_odds) > 0) }
  rng.shuffle(edit ground.triangles)
  ground
}

// A rough square that's 12 wide, in four patches that share no vertices. Each is divided in its own
// way, so a vertex of one may lie on an edge of the next, and their heights needn't meet.
pub fn patchwork(edit rng: random.Rng) -> Ground {
  (x, y) = (F64(rng.below(3)), F64(rng.below(3)))
  var ground = Ground {}
  for (east, north) in [(0.0, 0.0), (6.0, 0.0), (0.0, 6.0), (6.0, 6.0)] {
    patch = square(x + east, y + north, 6.0, 1 + rng.below(3), (_, _) => F64(rng.below(3)))
    ground = ground.and_patch(patch)
  }

  rng.shuffle(edit ground.triangles)
  ground
}

// Up to three by three level tiles in a square that's 12 wide, some of them missing. Each side is
// out of place by up to 0.045, so they crack and overlap, and as many as four cover one corner.
pub fn loose_tiles(edit rng: random.Rng) -> Ground {
  count = 1 + rng.below(3)
  var ground = Ground {}
  for at in 0..count * count {
    if rng.below(6) == 0 { continue }
    sides = [at % count, at % count + 1, at / count, at / count + 1]
    [west, east, south, north] = sides.map(side => {
      12.0 * F64(side) / F64(count) + 0.015 * F64(rng.below(7) - 3)
    }) else panic("it has four sides")

    height = F64(rng.below(3))
    tile = rectangle((west, east), (south, north), 1 + rng.below(2), _ => height)
    ground = ground.and_patch(if rng.below(2) == 0 { tile } else { tile.with_other_diagonals() })
  }

  rng.shuffle(edit ground.triangles)
  ground
}

// Adds a patch that shares no vertices with the rest of the ground.
pub fn Ground.and_patch(take self, patch: Ground) -> Ground {
  first = u32(@vertices.size)
  triangles = patch.triangles.map(t => Triangle { a: first + t.a, b: first + t.b, c: first + t.c })
  Ground { vertices: @vertices + patch.vertices, triangles: @triangles + triangles }
}

// A strip between two eastings, with its heights there. It runs from y = 0 to 100, in equal
// lengths.
pub fn strip(x: (F64, F64), heights: (F64, F64), lengths: Int = 1) -> Ground {
  var ground = Ground {}
  for i in 0..lengths {
    y = (100.0 * F64(i) / F64(lengths), 100.0 * F64(i + 1) / F64(lengths))
    ground =
      ground.and_patch(rectangle(x, y, 1, east => if east == x.0 { heights.0 } else { heights.1 }))
  }

  ground
}

// Level strips that share no vertices. Each has its two eastings and its height.
pub fn level_strips(strips: [(F64, F64, F64)]) -> Ground {
  var ground = Ground {}
  for (west, east, height) in strips {
    ground = ground.and_patch(strip((west, east), (height, height)))
  }

  ground
}

// Vertices that are often in line, a step apart or at the limits. None is farther out than `far`.
pub fn odd_vertices(edit rng: random.Rng, count: Int, far: F64) -> List<Vertex> {
  specks = [0.0, 0.000_001, 0.000_003, -0.000_003, -0.000_007]
  lengths = specks[..] + [0.001, 0.002, 1.0, 1.000_001, -2.5, far, -far]
  heights = [0.0, 0.000_005, 0.000_006, -0.000_006, 0.001, 1.0, 100_000.0, -100_000.0]
  List.filled_by(count, _ => Vertex {
    x: lengths[rng.below(lengths.size)],
    y: lengths[rng.below(lengths.size)],
    z: heights[rng.below(heights.size)],
  })
}

// A few triangles among six odd vertices.
pub fn scribble(edit rng: random.Rng, far: F64) -> Ground {
  vertices = odd_vertices(edit rng, 6, far)
  triangles = List.filled_by(1 + rng.below(3), _ => {
    Triangle { a: u32(rng.below(6)), b: u32(rng.below(6)), c: u32(rng.below(6)) }
  })

  Ground { vertices, triangles }
}

pub fn rough_design(edit rng: random.Rng, layout: Layout, hole_odds: Int) -> Design {
  ground = rough_ground(edit rng, layout, hole_odds)
  zoned(edit rng, ground)
}

// Gives each triangle one of three zones, and one of three depths of topsoil.
pub fn zoned(edit rng: random.Rng, ground: Ground) -> Design {
  triangles = ground.triangles.map(t => DesignTriangle {
    a: t.a,
    b: t.b,
    c: t.c,
    zone: rng.below(3),
    topsoil_depth: [0.0, 0.0, 0.5, 1.0][rng.below(4)],
  })

  Design { vertices: ground.vertices, triangles }
}

// Paves some of the triangles, and puts topsoil back on some.
pub fn Design.add_layers(edit self, edit rng: random.Rng) {
  for edit triangle in @triangles {
    triangle.paving_depth = [0.0, 0.0, 0.5, 1.0][rng.below(4)]
    triangle.respread_depth = [0.0, 0.0, 0.25, 0.5][rng.below(4)]
  }
}

pub fn Design.layered(take self, zone: Int, paving: F64 = 0.0, respread: F64 = 0.0) -> Design {
  triangles = @triangles.map(t => {
    if t.zone == zone {
      DesignTriangle { ..t, paving_depth: paving, respread_depth: respread }
    } else {
      t
    }
  })

  Design { vertices: @vertices, triangles }
}

// Ground that falls from 12 at x = 0 to 8 at x = 40, and runs from y = 0 to 30.
pub fn the_slope(cells: Int = 1) -> Ground {
  rectangle((0.0, 40.0), (0.0, 30.0), cells, x => 12.0 - x / 10.0)
}

// A level design over the slope. Zone 1 is paved, and shares its vertices at x = 20 with zone 2.
pub fn lot_and_lawn() -> Design {
  pad = rectangle((0.0, 40.0), (0.0, 30.0), 2, _ => 9.5)
  var design = one_zone(pad, topsoil_depth: 0.5)
  for edit triangle in design.triangles {
    if pad.vertices[triangle.a].x == 20.0 { triangle.zone = 2 }
  }

  design.layered(1, paving: 0.5).layered(2, respread: 0.2)
}

pub const widest_seam = Settings { seam_width: 0.1 }

// Each pair is a zone and its phase.
pub fn phased(pairs: [(Int, Int)]) -> List<ZonePhase> {
  pairs.map(((zone, phase)) => ZonePhase { zone, phase })
}

// Turning a lattice takes it off the grid. Edges that ran along each other, or through a vertex,
// then miss by a fraction of a step.
pub fn rotate(edit vertices: [Vertex], angle: F64) {
  for edit vertex in vertices { (vertex.x, vertex.y) = rotated(vertex.x, vertex.y, angle) }
}

pub fn rotated(x: F64, y: F64, angle: F64) -> (F64, F64) {
  (x * angle.cos() - y * angle.sin(), x * angle.sin() + y * angle.cos())
}

// Where a drawn site lies on a map, how it's turned, and how many times larger it is there.
pub data Placing { east: F64, north: F64, elevation: F64, angle: F64, scale: F64 }

pub fn random_placing(edit rng: random.Rng) -> Placing {
  (east, north) = [(612_345.678, 5_432_109.876), (-32_612_345.678, 99_900_000.001)][rng.below(2)]
  Placing {
    east,
    north,
    elevation: 1234.567,
    angle: [0.0, 0.001, 6.3, 6.3][rng.below(4)] * rng.float(),
    scale: [1.0, 7.77, 123.456_7][rng.below(3)],
  }
}

pub fn Placing.locate(self, x: F64, y: F64) -> (F64, F64) {
  (east, north) = rotated(x * @scale, y * @scale, @angle)
  (@east + east, @north + north)
}

// How finely a surveyor's file is rounded, and a seam width that's enough for it.
pub table Filing              | per_unit: F64 | seam_width: F64 {
  thousandths                 | 1000.0        | 0.002
  hundredths                  | 100.0         | 0.02
  hundredths_with_widest_seam | 100.0         | 0.1
}

fn Filing.round(self, length: F64) -> F64 { (length * @per_unit).round() / @per_unit }

// Puts vertices on the map, and rounds them as a file would.
pub fn Placing.survey(self, edit vertices: [Vertex], filing: Filing = :thousandths) {
  for edit vertex in vertices {
    (x, y) = @locate(vertex.x, vertex.y)
    vertex = Vertex {
      x: filing.round(x),
      y: filing.round(y),
      z: filing.round(@elevation + vertex.z),
    }
  }
}
