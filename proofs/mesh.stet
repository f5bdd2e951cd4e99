// Why a facet whose box the search passes over shares no ground with the one that it's for.

part of mesh

proof fn is_apart_unless_reached(facet: Facet, other: Facet) {
  claim Region { bounds: facet.bounds(), triangle: facet.corners }.reaches(other.bounds())
    or are_apart(facet, other)

  // An edge that has all of the box on its right has the facet there too.
  [a, b, c] = facet.corners
  is_right_unless_reached(other, a, b)
  is_right_unless_reached(other, b, c)
  is_right_unless_reached(other, c, a)
}

proof fn is_right_unless_reached(facet: Facet, from: Point, to: Point) {
  claim facet.bounds().is_partly_left(from, to) or facet.is_right_of(from, to)

  // The box holds each corner, so it reaches as far to the left as any of them.
  is_left_with(facet.bounds(), facet.corners[0], from, to)
  is_left_with(facet.bounds(), facet.corners[1], from, to)
  is_left_with(facet.bounds(), facet.corners[2], from, to)
}

// A facet shares ground with its repeat, so the search finds that.
proof fn repeat_is_not_apart(a: Facet, b: Facet) {
  about have_same_corners(a, b)

  require a.area() > 0, b.area() > 0, have_same_corners(a, b)

  claim not are_apart(a, b)
}

spec fn has_every_overlap(overlapped: Set<Int>, facets: [Facet]) -> Bool {
  every i in 0..facets.size {
    every j in i + 1..facets.size {
      are_apart(facets[i], facets[j]) or (overlapped.has(i) and overlapped.has(j))
    }
  }
}

proof fn nothing_is_on_top(facets: [Facet], overlapped: Set<Int>, at: Int) {
  require 0 <= at < facets.size and has_every_overlap(overlapped, facets)
  claim overlapped.has(at) or places_on_top(facets[at], facets).size == 0

  if places_on_top(facets[at], facets).first() is some(other) {
    prove lies_on(facets[other], facets[at]) and other != at
  }
}

proof fn none_ties(places: [Int]) {
  require places.sorted((a, b) => a < b) and every at in places { places.count_of(at) == 1 }
  claim places.strictly_sorted((a, b) => a < b)

  prove every j in 0..places.size {
    every i in 0..j { places[i] != places[j] }
  }
}
