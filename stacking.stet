// Chooses which facet is on top, where a mesh overlaps itself along a seam. The ground under it is
// then counted and traced only once.
//
// There are two rankings, and neither can do the other's job without changing some answers.
// - Areas go by size. Any ranking would give the same areas but for rounding, and this one depends
//   only on the two facets, so the claims can say just what it is.
// - Boundaries go by patch. By size, the two sides of a seam could take turns on top, and its
//   boundary would zigzag from one side of the overlap to the other.

part stacking_rules, proofs/stacking

import ./box_tree { Bounds }
import ./facet { Facet, are_apart, do_overlap }
import ./grid { Point }
import ./mesh { Mesh, has_every_overlap }

pub type Stacking {
  pub readonly facets: [Facet],
  // For the few facets that have any, the positions of those that lie on top of them.
  on_top: Map<Int, List<Int>>,
}

// Puts the larger of two facets on top.
pub fn Stacking.by_size(mesh: Mesh) -> Stacking {
  claim result.facets == mesh.facets and result.is_by_size()

  on_top = rank_by_size(mesh.overlapped.keys(), mesh)
  prove every at, facet in mesh.facets {
    mesh.overlapped.has(at) or places_on_top(facet, mesh.facets).size == 0
  } by {
    nothing_is_on_top(mesh.facets, mesh.overlapped, at)
  }

  Stacking { facets: mesh.facets, on_top }
}

// Ranks the same pairs of facets again. Facets that join are gathered into patches, and a whole
// patch is on top.
pub fn Stacking.by_patch(self) -> Stacking {
  var rivals = Map<Int, List<Int>>()
  for at, others in @on_top {
    for other in others {
      rivals.get_or_insert(at, []).push(other)
      rivals.get_or_insert(other, []).push(at)
    }
  }

  patches = gather(@facets, rivals)
  for at, edit others in rivals { others.retain(other => patches[other] < patches[at]) }
  Stacking { facets: @facets, on_top: rivals }
}

// Returns the facets that lie on top of the one at this position.
pub fn Stacking.covers(self, at: Int) -> List<Facet> {
  require 0 <= at < @facets.size
  claim if @is_by_size() { result == covers_of(@facets[at], @facets) }

  places = @on_top.get(at) else return []
  places.map(place => @facets[place])
}

fn rank_by_size(overlapped: [Int], mesh: Mesh) -> Map<Int, List<Int>> {
  proved require every at in overlapped { 0 <= at < mesh.facets.size }
  claim every at, facet in mesh.facets {
    (result.get(at) else [])
      == if overlapped.has(at) { places_on_top(facet, mesh.facets) } else { [] }
  }

  var on_top = Map<Int, List<Int>>()
  for done, at in overlapped {
    invariant every i, facet in mesh.facets {
      (on_top.get(i) else [])
        == if overlapped[..done].has(i) { places_on_top(facet, mesh.facets) } else { [] }
    }

    places = find_places(mesh.facets[at], mesh)
    if not places.is_empty() { on_top[at] = places }
  }

  on_top
}

// Returns the positions of the facets that are on top of this one, in order.
fn find_places(facet: Facet, mesh: Mesh) -> List<Int> {
  claim result == places_on_top(facet, mesh.facets)

  near = mesh.near(facet)
  var places = near.filter(at => is_on_top(mesh.facets[at], facet))
  spec found = places
  prove every at in found {
    0 <= at < mesh.facets.size and lies_on(mesh.facets[at], facet)
  }

  prove every at, cover in mesh.facets { found.has(at) or not lies_on(cover, facet) }
  prove every at in found { found.count_of(at) == 1 }
  places.sort()
  prove every at in found { places.has(at) }
  proof none_ties(places)
  proof same_members_sorted(places, places_on_top(facet, mesh.facets), (a, b) => a < b)
  places
}

fn is_on_top(cover: Facet, facet: Facet) -> Bool {
  claim if facet.bounds().meets(cover.bounds()) { result == lies_on(cover, facet) }

  outranks(cover, facet) and do_overlap(facet, cover)
}

// Says whether a facet counts as being on top, if the two overlap. This order keeps a long facet
// from being cut by each of the many short ones along its edge.
fn outranks(a: Facet, b: Facet) -> Bool {
  claim not result or a.index != b.index

  a.index != b.index and (magnitude(a), a.index) > (magnitude(b), b.index)
}

fn magnitude(facet: Facet) -> Int {
  Bounds { low, high } = facet.bounds()
  max(high.x - low.x, high.y - low.y).bit_width()
}

// Numbers the patches from the top down, and returns each overlapped facet's. A patch spreads
// through shared corners, to every facet that doesn't overlap it.
fn gather(facets: [Facet], rivals: Map<Int, List<Int>>) -> Map<Int, Int> {
  var at_corner = Map<Point, List<Int>>()
  for at, _ in rivals {
    for corner in facets[at].corners { at_corner.get_or_insert(corner, []).push(at) }
  }

  // A long facet goes first, so that it isn't cut by each of the many short ones along its edge.
  seeds = rivals.keys().sorted_by(at => -rivals[at].size)
  var patches = Map<Int, Int>()
  for patch, seed in seeds {
    var waiting: List<Int> = [seed], seen = Set<Point>()
    while waiting.pop() is some(at) {
      if patches.has(at) or rivals[at].any(other => patches.get(other) == patch) { continue }

      patches[at] = patch
      for corner in facets[at].corners {
        if seen.add(corner) { waiting.extend(at_corner[corner]) }
      }
    }
  }

  patches
}
