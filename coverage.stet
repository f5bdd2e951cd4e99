// Counts how much of each mesh the other one covers, which leaves the unmeasured areas. Where a
// mesh overlaps itself, only the facet on top covers any of the other. Areas here are twice their
// size.

import ./facet { Facet }
import ./grid { steps_between }
import ./grid_error { max_rounding_loss }
import ./mesh { Mesh }
import ./polygon { Polygon }
import ./shards { area_outside }
import ./stacking { Stacking, covers_of }

pub type Coverage {
  pub readonly existing: read Stacking,
  pub readonly design: read Stacking,
  // How much of each existing facet has been covered so far.
  pub readonly existing_covered: List<i128>,
}
  claim @existing.is_by_size() and @design.is_by_size()
  claim @existing_covered.size == @existing.facets.size

pub spec fn Coverage.is_for(self, existing: Mesh, design: Mesh) -> Bool {
  @existing.facets == existing.facets and @design.facets == design.facets
}

pub fn Coverage.new(existing: Stacking, design: Stacking) -> Coverage {
  proved require existing.is_by_size() and design.is_by_size()
  claim result.existing.facets == existing.facets and result.design.facets == design.facets
  claim every area in result.existing_covered { area == 0 }

  Coverage { existing, design, existing_covered: List.filled(existing.facets.size, i128(0)) }
}

// Counts a piece as covering some of the existing facet at `below`. Returns how much it covers of
// the design facet at `above`, which the caller adds up.
pub fn Coverage.add(edit self, piece: Polygon, above: Int, below: Int) -> i128 {
  require 0 <= above < @design.facets.size, 0 <= below < @existing.facets.size
  claim result == exposed_area(piece, covers_of(@existing.facets[below], @existing.facets))
  claim every at, area in old @existing_covered {
    @existing_covered[at]
      == area
        + if at == below {
          exposed_area(piece, covers_of(@design.facets[above], @design.facets))
        } else {
          0
        }
  }

  @existing_covered[below] += area_outside(piece, @design.covers(above))
  area_outside(piece, @existing.covers(below))
}

// Returns the area that only the existing mesh covers, once every piece has been added.
pub fn Coverage.existing_only_area(self) -> i128 {
  claim result == range_list(0, @existing.facets.size)
    .sum(at => bare_area(@existing.facets[at], @existing_covered[at]))

  var total: i128 = 0
  for at, facet in @existing.facets { total += uncovered(facet, @existing_covered[at]) }
  total
}

// Returns the area of a facet that its pieces leave bare. What rounding has lost beside them
// doesn't count, or a million covered facets would add up to some unmeasured ground.
pub fn uncovered(facet: Facet, covered: i128) -> i128 {
  claim result == bare_area(facet, covered)

  bare = facet.double_area() - covered
  if covered > 0 and bare <= max_rounding_loss(facet.corners) { 0 } else { bare }
}

// What's left of a facet when its pieces are taken away, unless that's no more than a strip under
// a step wide around its edges.
pub spec fn bare_area(facet: Facet, covered: Int) -> Int {
  [a, b, c] = facet.corners
  bare = facet.area() - covered
  strip = steps_between(a, b) + steps_between(b, c) + steps_between(c, a)
  if covered > 0 and bare <= strip { 0 } else { bare }
}

// The area of a piece that none of these facets is on top of.
pub spec fn exposed_area(piece: Polygon, covers: [Facet]) -> Int {
  // No list in a running program is this long.
  if covers.size > 1 << 48 { return 0 }
  checked_area(piece, covers) else 0
}

// A proof takes this to be none for a call that panics.
fn checked_area(piece: Polygon, covers: [Facet]) -> i128? { area_outside(piece, covers) }
