// Why a facet whose box the search passes over shares no ground with the one that it's for.

part of facet

pub proof fn is_apart_unless_reached(facet: Facet, other: Facet) {
  claim Region { bounds: facet.bounds(), triangle: facet.corners }.reaches(other.bounds())
    or are_apart(facet, other)

  // An edge that has all of the box on its right has the facet there too.
  [a, b, c] = facet.corners
  is_right_unless_reached(other, a, b)
  is_right_unless_reached(other, b, c)
  is_right_unless_reached(other, c, a)
}

proof fn is_right_unless_reached(facet: Facet, from: Point, to: Point) {
  claim facet.bounds().is_partly_left(from, to) or facet.is_right_of(from, to)

  // The box holds each corner, so it reaches as far to the left as any of them.
  is_left_with(facet.bounds(), facet.corners[0], from, to)
  is_left_with(facet.bounds(), facet.corners[1], from, to)
  is_left_with(facet.bounds(), facet.corners[2], from, to)
}

// A facet shares ground with its repeat, so the search finds that.
proof fn repeat_is_not_apart(a: Facet, b: Facet) {
  about have_same_corners(a, b)

  require a.area() > 0, b.area() > 0, have_same_corners(a, b)

  claim not are_apart(a, b)
}
