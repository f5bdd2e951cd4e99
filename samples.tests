// Meshes for tests.

import ./mesh { DesignTriangle, Triangle, Vertex }

pub data Ground { vertices: List<Vertex> = [], triangles: List<Triangle> = [] }
pub data Design { vertices: List<Vertex> = [], triangles: List<DesignTriangle> = [] }

// A square with its southwest corner at x, y, divided into `cells` by `cells` pairs of triangles.
pub fn square(x: F64, y: F64, width: F64, cells: Int, height: fn(F64, F64) -> F64) -> Ground {
  var ground = Ground {}
  for row in 0..=cells {
    for column in 0..=cells {
      (east, north) = (x + width * F64(column) / F64(cells), y + width * F64(row) / F64(cells))
      ground.vertices.push(Vertex { x: east, y: north, z: height(east, north) })
      if row == cells or column == cells { continue }

      (south_west, north_west) =
        (u32(row * (cells + 1) + column), u32((row + 1) * (cells + 1) + column))
      ground.triangles.push(Triangle { a: south_west, b: south_west + 1, c: north_west + 1 })
      ground.triangles.push(Triangle { a: south_west, b: north_west + 1, c: north_west })
    }
  }

  ground
}

// Adds a patch that shares no vertices with the rest of the design.
pub fn Design.and_zone(take self, zone: Int, patch: Ground, topsoil_depth: F64 = 0.0) -> Design {
  first = u32(@vertices.size)
  triangles = patch.triangles.map(t => {
    DesignTriangle { a: first + t.a, b: first + t.b, c: first + t.c, zone, topsoil_depth }
  })

  Design { vertices: @vertices + patch.vertices, triangles: @triangles + triangles }
}

pub fn one_zone(patch: Ground, topsoil_depth: F64 = 0.0) -> Design {
  Design {}.and_zone(1, patch, topsoil_depth)
}
