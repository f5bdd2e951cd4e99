// What the claims mean by a sound mesh, and by its facets. None of this is built.

part of mesh

pub spec fn is_within_limits(vertex: Vertex) -> Bool {
  vertex.x.abs() <= 1e8 and vertex.y.abs() <= 1e8 and vertex.z.abs() <= 1e5
}

// Says that every vertex that a triangle names is in the list, and is within the limits.
pub spec fn is_sound(vertices: [Vertex], triangles: [Triangle]) -> Bool {
  every triangle in triangles {
    is_usable(vertices, triangle.a)
      and is_usable(vertices, triangle.b)
      and is_usable(vertices, triangle.c)
  }
}

spec fn is_usable(vertices: [Vertex], index: Int) -> Bool {
  vertices.get(index) is some(vertex) and is_within_limits(vertex)
}

// Says that a problem names this mesh, and a place in it that has that fault.
pub spec fn is_fault_of(
  problem: Problem,
  surface: Surface,
  vertices: [Vertex],
  triangles: [Triangle],
) -> Bool {
  match problem {
    :bad_vertex(place) => place.surface == surface
      and vertices.get(place.index) is some(vertex)
      and not is_within_limits(vertex)
      and triangles.any(t => t.a == place.index or t.b == place.index or t.c == place.index)
    :missing_vertex(place) => place.surface == surface
      and triangles.get(place.index) is some(t)
      and (t.a >= vertices.size or t.b >= vertices.size or t.c >= vertices.size)
    :overlap(pair) => pair.surface == surface
      and 0 <= pair.first < pair.second < triangles.size
      and not are_apart(
        facet_of(vertices, triangles[pair.first], pair.first),
        facet_of(vertices, triangles[pair.second], pair.second),
      )
    else => false
  }
}

// Says that if a problem is an overlap in this mesh, it's more than a seam or it's a repeat.
pub spec fn heeds_seams(
  problem: Problem,
  surface: Surface,
  vertices: [Vertex],
  triangles: [Triangle],
  seam_width: Int,
) -> Bool {
  if problem is :overlap(pair) and pair.surface == surface {
    0 <= pair.first < pair.second < triangles.size
      and not lie_side_by_side(
        facet_of(vertices, triangles[pair.first], pair.first),
        facet_of(vertices, triangles[pair.second], pair.second),
        seam_width,
      )
  }
}

spec fn on_grid(vertices: [Vertex], index: Int) -> (Point, Int) {
  vertex = vertices.get(index) else Vertex { x: 0.0, y: 0.0, z: 0.0 }
  (Point { x: in_steps(vertex.x), y: in_steps(vertex.y) }, in_steps(vertex.z))
}

// A triangle on the grid, turned over if it was wound clockwise.
pub spec fn facet_of(vertices: [Vertex], triangle: Triangle, index: Int) -> Facet {
  require 0 <= index <= 1 << 56

  (a, b, c) =
    (on_grid(vertices, triangle.a), on_grid(vertices, triangle.b), on_grid(vertices, triangle.c))
  if triangle_area(a.0, b.0, c.0) >= 0 {
    Facet { corners: [a.0, b.0, c.0], heights: [a.1, b.1, c.1], index }
  } else {
    Facet { corners: [a.0, c.0, b.0], heights: [a.1, c.1, b.1], index }
  }
}

// The facets of all the triangles that have any area, in order.
pub spec fn facets_of(vertices: [Vertex], triangles: [Triangle]) -> [Facet] {
  require triangles.size <= 1 << 56
  claim every facet in result {
    0 <= facet.index < triangles.size
      and facet.area() > 0
      and facet == facet_of(vertices, triangles[facet.index], facet.index)
  }

  claim every i in 0..result.size {
    every j in 0..i { result[j].index < result[i].index }
  }

  triangle = triangles.last() else return []
  facet = facet_of(vertices, triangle, triangles.size - 1)
  facets_of(vertices, triangles[..triangles.size - 1]) + if facet.area() > 0 { [facet] } else { [] }
}

// Says that no two facets overlap by more than a seam, and that none is listed twice.
pub spec fn is_one_layer(facets: [Facet], seam_width: Int) -> Bool {
  every i in 0..facets.size {
    every j in i + 1..facets.size { lie_side_by_side(facets[i], facets[j], seam_width) }
  }
}

spec fn is_tree_of(tree: BoxTree, facets: [Facet]) -> Bool {
  tree.boxes.size == facets.size and every at, facet in facets { tree.boxes[at] == facet.bounds() }
}

// Says that these are positions of facets near this one, and that each that shares ground with it
// is there once.
pub spec fn are_near(near: [Int], facet: Facet, facets: [Facet]) -> Bool {
  (every at in near {
    0 <= at < facets.size and facet.bounds().meets(facets[at].bounds())
  })
    and every at, other in facets {
      near.count_of(at) == 1 or (near.count_of(at) == 0 and are_apart(facet, other))
    }
}

// Says that the set has the position of each facet that overlaps another.
pub spec fn has_every_overlap(overlapped: Set<Int>, facets: [Facet]) -> Bool {
  every i in 0..facets.size {
    every j in i + 1..facets.size {
      are_apart(facets[i], facets[j]) or (overlapped.has(i) and overlapped.has(j))
    }
  }
}
