// Why ranking by size finds every facet that's on top of another.

part of stacking

proof fn nothing_is_on_top(facets: [Facet], overlapped: Set<Int>, at: Int) {
  require 0 <= at < facets.size and has_every_overlap(overlapped, facets)
  claim overlapped.has(at) or places_on_top(facets[at], facets).size == 0

  if places_on_top(facets[at], facets).first() is some(other) {
    prove lies_on(facets[other], facets[at]) and other != at
  }
}

proof fn none_ties(places: [Int]) {
  require places.sorted((a, b) => a < b) and every at in places { places.count_of(at) == 1 }
  claim places.strictly_sorted((a, b) => a < b)

  prove every j in 0..places.size {
    every i in 0..j { places[i] != places[j] }
  }
}
