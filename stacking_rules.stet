// What the claims mean by the facets on top of another. None of this is built.

part of stacking

pub spec fn Stacking.is_by_size(self) -> Bool {
  every at, facet in @facets { (@on_top.get(at) else []) == places_on_top(facet, @facets) }
}

// The facets that share ground with this one and outrank it.
pub spec fn covers_of(facet: Facet, facets: [Facet]) -> [Facet] {
  places_on_top(facet, facets).map(at => facets[at])
}

spec fn places_on_top(facet: Facet, facets: [Facet]) -> [Int] {
  claim every at in result { 0 <= at < facets.size and lies_on(facets[at], facet) }
  claim every at, cover in facets { result.has(at) or not lies_on(cover, facet) }
  claim result.strictly_sorted((a, b) => a < b)

  range_list(0, facets.size).filter(at => lies_on(facets[at], facet))
}

spec fn lies_on(cover: Facet, facet: Facet) -> Bool {
  cover.index != facet.index and not are_apart(facet, cover) and checked_rank(cover, facet) == true
}

// A proof takes this to be none for a call that panics.
fn checked_rank(a: Facet, b: Facet) -> Bool? { outranks(a, b) }
