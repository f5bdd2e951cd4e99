// What the claims mean by facets that are apart, or side by side. None of this is built.

part of facet

// Twice a facet's area in plan.
pub spec fn Facet.area(self) -> Int { triangle_area(@corners[0], @corners[1], @corners[2]) }

// Says that two facets share no ground, though they may touch.
pub spec fn are_apart(a: Facet, b: Facet) -> Bool {
  not a.bounds().meets(b.bounds()) or a.excludes(b) or b.excludes(a)
}

// Says that one of the facet's edges has all of `other` on it or outside it.
pub spec fn Facet.excludes(self, other: Facet) -> Bool {
  [a, b, c] = @corners
  other.is_right_of(a, b) or other.is_right_of(b, c) or other.is_right_of(c, a)
}

spec fn Facet.is_right_of(self, from: Point, to: Point) -> Bool {
  [a, b, c] = @corners
  triangle_area(from, to, a) <= 0
    and triangle_area(from, to, b) <= 0
    and triangle_area(from, to, c) <= 0
}

// Says that two facets overlap by no more than a seam, and aren't the same.
pub spec fn lie_side_by_side(a: Facet, b: Facet, seam_width: Int) -> Bool {
  (are_apart(a, b) or checked_seam(a, b, seam_width) == true) and not have_same_corners(a, b)
}

// Says that each corner of one facet is a corner of the other, at the same height.
spec fn have_same_corners(a: Facet, b: Facet) -> Bool {
  every i in 0..3 {
    any j in 0..3 {
      a.corners[i] == b.corners[j] and a.heights[i] == b.heights[j]
    }
  }
}

// A proof takes this to be none for a call that panics, and so a spec function can call it.
fn checked_seam(a: Facet, b: Facet, seam_width: Int) -> Bool? { is_seam(a, b, seam_width) }
