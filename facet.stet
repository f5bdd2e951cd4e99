// A triangle on the grid, and the tests for how two of one mesh may lie against each other.

part facet_rules, proofs/facet

import ./box_tree { Bounds, Region, is_left_with }
import ./grid { Point, distance, triangle_area, turn }

// The corners run counterclockwise, and edge i goes from corner i to the next. Heights are in grid
// steps too.
pub data Facet {
  corners: [Point; 3],
  heights: [Int; 3],
  // Its position in the caller's list.
  index: Int,
}

pub fn Facet.double_area(self) -> i128 { turn(@corners[0], @corners[1], @corners[2]) }

pub fn Facet.bounds(self) -> Bounds { Bounds.around(@corners) }

// Says whether two facets of one mesh lie on any of the same ground.
pub fn do_overlap(a: Facet, b: Facet) -> Bool {
  claim if a.bounds().meets(b.bounds()) { result == not are_apart(a, b) }

  not a.is_clear_of(b) and not b.is_clear_of(a)
}

fn Facet.is_clear_of(self, other: Facet) -> Bool {
  claim result == @excludes(other)

  [a, b, c] = @corners
  [(a, b), (b, c), (c, a)].any(((from, to)) => other.corners.all(p => turn(from, to, p) <= 0))
}

// Says whether two facets that overlap can't both be in one mesh.
pub fn do_clash(a: Facet, b: Facet, seam_width: Int) -> Bool {
  claim if a.area() > 0 and b.area() > 0 and not are_apart(a, b) {
    result == not lie_side_by_side(a, b, seam_width)
  }

  is_repeat(a, b) or not is_seam(a, b, seam_width)
}

// Says whether two facets have the same corners and heights. Both run counterclockwise, so they
// can only differ in where they start.
fn is_repeat(a: Facet, b: Facet) -> Bool {
  claim if a.area() > 0 and b.area() > 0 { result == have_same_corners(a, b) }

  start = b.corners.find(a.corners[0]) else return false
  [0, 1, 2].all(i => {
    a.corners[i] == b.corners[(start + i) % 3] and a.heights[i] == b.heights[(start + i) % 3]
  })
}

// Says whether two facets overlap by no more than a seam, if they do at all.
fn is_seam(a: Facet, b: Facet, seam_width: Int) -> Bool {
  a.shuts_out(b, seam_width) or b.shuts_out(a, seam_width)
}

// Says whether one of the facet's edges has all of `other` outside it, give or take a seam.
fn Facet.shuts_out(self, other: Facet, seam_width: Int) -> Bool {
  [a, b, c] = @corners
  [p, q, r] = other.corners
  [(a, b), (b, c), (c, a)].any(((from, to)) => {
    intrusion = max(turn(from, to, p), max(turn(from, to, q), turn(from, to, r)))
    intrusion <= 0 or F64(intrusion) <= F64(seam_width) * distance(from, to)
  })
}
