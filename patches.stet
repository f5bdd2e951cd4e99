// Chooses which facets are on top for the boundaries, where a mesh overlaps itself.
//
// If the two sides of a seam took turns, its boundary would zigzag from one side of the overlap to
// the other. So facets that join are gathered into patches, and a whole patch is on top.

import ./facet { Facet }
import ./grid { Point }
import ./mesh { Mesh }

// For the few facets that have any, the positions of those that lie on top of them.
pub type Patches { mesh: read Mesh, on_top: Map<Int, List<Int>> }

pub fn Patches.new(mesh: Mesh) -> Patches {
  var rivals = Map<Int, List<Int>>()
  for at, others in mesh.on_top {
    for other in others {
      rivals.get_or_insert(at, []).push(other)
      rivals.get_or_insert(other, []).push(at)
    }
  }

  patches = gather(mesh.facets, rivals)
  for at, edit others in rivals { others.retain(other => patches[other] < patches[at]) }
  Patches { mesh, on_top: rivals }
}

// Returns the facets that lie on top of the one at this position.
pub fn Patches.covers(self, at: Int) -> List<Facet> {
  places = @on_top.get(at) else return []
  places.map(place => @mesh.facets[place])
}

// Numbers the patches from the top down, and returns each overlapped facet's. A patch spreads
// through shared corners, to every facet that doesn't overlap it.
fn gather(facets: [Facet], rivals: Map<Int, List<Int>>) -> Map<Int, Int> {
  var at_corner = Map<Point, List<Int>>()
  for at, _ in rivals {
    for corner in facets[at].corners { at_corner.get_or_insert(corner, []).push(at) }
  }

  // A long facet goes first, so that it isn't cut by each of the many short ones along its edge.
  seeds = rivals.keys().sorted_by(at => -rivals[at].size)
  var patches = Map<Int, Int>()
  for patch, seed in seeds {
    var waiting: List<Int> = [seed], seen = Set<Point>()
    while waiting.pop() is some(at) {
      if patches.has(at) or rivals[at].any(other => patches.get(other) == patch) { continue }

      patches[at] = patch
      for corner in facets[at].corners {
        if seen.add(corner) { waiting.extend(at_corner[corner]) }
      }
    }
  }

  patches
}
