// Checks the caller's meshes, and puts their triangles on the grid.

part mesh_rules

import ./box_tree { BoxTree, Region }
import ./facet { Facet, are_apart, do_clash, do_overlap, is_apart_unless_reached, lie_side_by_side }
import ./grid { Point, in_steps, to_steps, triangle_area, turn }
import ./problem { Place, Problem, Surface, TrianglePair }

// The largest easting or northing, of either sign. It's beyond any map projection in meters or
// feet, and small enough that a float still tells the grid's steps apart.
export const max_coordinate = 100_000_000

// The largest elevation, of either sign, and the largest depth of topsoil, paving or respread.
export const max_elevation = 100_000

// The largest area of a design, in square units. It keeps the deepest cut's volume within 64 bits.
export const max_design_area = 10_000_000_000_000

// A surveyed or designed point: x is east, y is north and z is up.
pub data Vertex { x: F64, y: F64, z: F64 }

// Three positions in a list of vertices, counted from 0, in either winding.
pub data Triangle { a: u32, b: u32, c: u32 }

// A triangle of the proposed ground.
pub data DesignTriangle {
  a: u32,
  b: u32,
  c: u32,
  // Any number that the caller uses for a work zone.
  zone: Int,
  // How much is stripped from the existing ground here before any cut or fill.
  topsoil_depth: F64,
  // How much pavement, slab and base lies between the subgrade and the design.
  paving_depth: F64 = 0.0,
  // How much topsoil is put back between the subgrade and the design.
  respread_depth: F64 = 0.0,
}

pub fn DesignTriangle.corners(self) -> Triangle { Triangle { a: @a, b: @b, c: @c } }

// Facets that overlap by no more than a seam, and a tree that has them as its items.
pub type Mesh {
  pub readonly facets: List<Facet>,
  pub readonly tree: BoxTree,
  // The positions of the few facets that overlap another.
  pub readonly overlapped: Set<Int>,
}
  claim is_tree_of(@tree, @facets)
  claim every at in @overlapped { 0 <= at < @facets.size }
  claim has_every_overlap(@overlapped, @facets)

// The seam width is in grid steps.
pub fn Mesh.read(
  surface: Surface,
  vertices: [Vertex],
  triangles: [Triangle],
  seam_width: Int,
) -> Mesh fails Problem {
  claim if succeeds {
    is_sound(vertices, triangles) and result.facets == facets_of(vertices, triangles)
  }

  claim if succeeds { is_one_layer(result.facets, seam_width) }
  claim if fails problem { is_fault_of(problem, surface, vertices, triangles) }
  claim if fails problem {
    heeds_seams(problem, surface, vertices, triangles, seam_width)
  }

  facets = read_facets(surface, vertices, triangles)
  tree = BoxTree(facets.map(facet => facet.bounds()))
  overlapped = check_overlaps(surface, facets, tree, seam_width)
  Mesh { facets, tree, overlapped }
}

// Returns the positions of the facets that overlap another, which they may only do along a seam.
fn check_overlaps(surface: Surface, facets: [Facet], tree: BoxTree, seam_width: Int) -> Set<Int>
    fails Problem {
  proved require is_tree_of(tree, facets) and every facet in facets { facet.area() > 0 }
  claim if succeeds { is_one_layer(facets, seam_width) }
  claim if succeeds {
    every at in result { 0 <= at < facets.size }
  }

  claim if succeeds { has_every_overlap(result, facets) }

  claim if fails problem {
    any i in 0..facets.size {
      any j in i + 1..facets.size {
        problem
            == :overlap(TrianglePair { surface, first: facets[i].index, second: facets[j].index })
          and not are_apart(facets[i], facets[j])
          and not lie_side_by_side(facets[i], facets[j], seam_width)
      }
    }
  }

  var overlapped = Set<Int>()
  for done, at in tree.order {
    invariant every i in tree.order[..done] {
      every j in i + 1..facets.size { lie_side_by_side(facets[i], facets[j], seam_width) }
    }

    invariant every i in tree.order[..done] {
      every j in i + 1..facets.size {
        are_apart(facets[i], facets[j]) or (overlapped.has(i) and overlapped.has(j))
      }
    }

    facet = facets[at]
    var later = find_near(facet, facets, tree)
    later.retain(near => near > at and do_overlap(facet, facets[near]))
    prove every j in at + 1..facets.size { later.has(j) == not are_apart(facet, facets[j]) }
    prove every j in at + 1..facets.size {
      later.has(j) or lie_side_by_side(facet, facets[j], seam_width)
    }

    for near in later {
      other = facets[near]
      if do_clash(facet, other, seam_width) {
        fail :overlap(TrianglePair { surface, first: facet.index, second: other.index })
      }
    }

    overlapped.extend(later)
    if not later.is_empty() { overlapped.add(at) }
  }

  overlapped
}

pub fn Mesh.double_area(self) -> i128 {
  claim result == @facets.sum(facet => facet.area())

  var total: i128 = 0
  for facet in @facets { total += facet.double_area() }
  total
}

// Returns the positions of the facets that may share ground with this one.
pub fn Mesh.near(self, facet: Facet) -> List<Int> {
  claim are_near(result, facet, @facets)

  find_near(facet, @facets, @tree)
}

fn find_near(facet: Facet, facets: [Facet], tree: BoxTree) -> List<Int> {
  proved require is_tree_of(tree, facets)
  claim are_near(result, facet, facets)

  region = Region { bounds: facet.bounds(), triangle: facet.corners }
  prove every other in facets { region.reaches(other.bounds()) or are_apart(facet, other) } by {
    is_apart_unless_reached(facet, other)
  }

  tree.find(region)
}

// Returns a facet for each triangle that covers any ground. One that's only a line in plan, such as
// the face of a retaining wall, has none.
fn read_facets(surface: Surface, vertices: [Vertex], triangles: [Triangle]) -> List<Facet>
    fails Problem {
  claim succeeds == is_sound(vertices, triangles)
  claim if succeeds { result == facets_of(vertices, triangles) }
  claim if fails problem { is_fault_of(problem, surface, vertices, triangles) }
  claim if fails problem { problem is not :overlap(_) }

  var facets = List<Facet>()
  for index, triangle in triangles {
    invariant facets == facets_of(vertices, triangles[..index])

    if max(triangle.a, max(triangle.b, triangle.c)) >= vertices.size {
      fail :missing_vertex(Place { surface, index })
    }

    (a, a_height) = read_vertex(surface, vertices, triangle.a)
    (b, b_height) = read_vertex(surface, vertices, triangle.b)
    (c, c_height) = read_vertex(surface, vertices, triangle.c)
    winding = turn(a, b, c)
    if winding > 0 {
      facets.push(Facet { corners: [a, b, c], heights: [a_height, b_height, c_height], index })
    } else if winding < 0 {
      facets.push(Facet { corners: [a, c, b], heights: [a_height, c_height, b_height], index })
    }
  }

  facets
}

fn read_vertex(surface: Surface, vertices: [Vertex], index: Int) -> (Point, Int) fails Problem {
  proved require 0 <= index < vertices.size
  claim succeeds == is_within_limits(vertices[index])
  claim if succeeds { result == on_grid(vertices, index) }
  claim if fails problem { problem == :bad_vertex(Place { surface, index }) }

  Vertex { x, y, z } = vertices[index]
  is_in_range = x.abs() <= max_coordinate and y.abs() <= max_coordinate and z.abs() <= max_elevation
  if not is_in_range { fail :bad_vertex(Place { surface, index }) }

  (Point { x: to_steps(x), y: to_steps(y) }, to_steps(z))
}
