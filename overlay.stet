// Finds the ground that a design facet and an existing facet share, which is called a piece.
//
// The design facet is clipped by each edge of the existing one. While that goes on, a corner is
// known by the edges that meet there and not by its coordinates. So every decision is exact, and
// neighboring pieces agree on the corners that they share.

import ./facet { Facet }
import ./grid { Point, between, nearest, turn }
import ./polygon { Corner, Polygon }

// A corner of a facet, or the edge that starts there.
type Third = u8 where it < 3

fn next(i: Third) -> Third {
  if i == 2 { 0 } else { i + 1 }
}

fn previous(i: Third) -> Third {
  if i == 0 { 2 } else { i - 1 }
}

// Item [i][j] is the `turn` from one facet's edge i to the other's corner j, so it's positive if
// that corner is on the inner side.
type Turns = [[i128; 3]; 3]

// A crossing holds the design's edge and then the existing one, and is never at an end of either.
type Spot = design_corner(Third) | existing_corner(Third) | crossing(Third, Third)
type Edge = design(Third) | existing(Third)

// A corner of the clipped facet, and the edge that the outline follows from there.
data Node { spot: Spot, onward: Edge }

type Outline {
  nodes: [Node; 6] = [Node { spot: :design_corner(0), onward: :design(0) }; 6],
  size: Size = 0,
}

fn Outline.push(edit self, spot: Spot, onward: Edge) {
  @nodes[@size] = Node { spot, onward }
  @size += 1
}

type Pair { design: read Facet, existing: read Facet, design_turns: Turns, existing_turns: Turns }

// Returns the piece of ground that two facets share, with the height of the existing one above the
// design at each corner. Returns none if they're apart or only touch.
pub fn shared_piece(design: Facet, existing: Facet) -> Polygon? {
  claim (result is none) == (design.excludes(existing) or existing.excludes(design))

  design_turns = try turns_unless_apart(design, existing)
  existing_turns = try turns_unless_apart(existing, design)
  pair = Pair { design, existing, design_turns, existing_turns }

  var outline = Outline {}
  for i in 0..3 { outline.push(:design_corner(Third(i)), :design(Third(i))) }
  for knife in 0..3 { outline = pair.clip(outline, Third(knife)) }

  var piece = Polygon()
  for node in outline.nodes[..outline.size] { piece.push(pair.locate(node.spot)) }
  piece
}

// Returns none if one of `facet`'s edges has all of `other` outside it.
fn turns_unless_apart(facet: Facet, other: Facet) -> Turns? {
  claim (result is none) == facet.excludes(other)

  var turns: Turns = [[0; 3]; 3]
  for i in 0..3 {
    (from, to) = (facet.corners[i], facet.corners[next(Third(i))])
    for j in 0..3 { turns[i][j] = turn(from, to, other.corners[j]) }
    if turns[i].all(side => side <= 0) { return none }
  }

  turns
}

// Keeps the part of the outline that's on the inner side of the existing facet's edge `knife`.
fn Pair.clip(self, outline: Outline, knife: Third) -> Outline {
  var kept = Outline {}
  for at, node in outline.nodes[..outline.size] {
    here = @side(node.spot, knife)
    there = @side(outline.nodes[if at + 1 == outline.size { 0 } else { at + 1 }].spot, knife)
    if here == 0 and there < 0 {
      kept.push(node.spot, :existing(knife))
    } else if here >= 0 {
      kept.push(node.spot, node.onward)
    }

    if here > 0 and there < 0 { kept.push(@meeting(node.onward, knife), :existing(knife)) }
    if here < 0 and there > 0 { kept.push(@meeting(node.onward, knife), node.onward) }
  }

  kept
}

// Returns 1 if the spot is on the inner side of the existing edge `knife`, 0 if it's on its line,
// and otherwise -1.
fn Pair.side(self, spot: Spot, knife: Third) -> Int {
  match spot {
    :design_corner(corner) => Int(@existing_turns[knife][corner].sign())
    :existing_corner(corner) => Int(corner == previous(knife))
    :crossing(design_edge, existing_edge) => {
      // The knife meets this existing edge at one of its ends. The crossing is inside if it's
      // toward the other end from there, which is so if the turn shrinks in that direction.
      near = @design_turns[design_edge][shared_corner(existing_edge, knife)]
      far = @design_turns[design_edge][previous(knife)]
      Int(near.sign()) * Int((near - far).sign())
    }
  }
}

// Returns where an edge of the outline passes through the line of the existing edge `knife`.
fn Pair.meeting(self, edge: Edge, knife: Third) -> Spot {
  match edge {
    :existing(other) => :existing_corner(shared_corner(other, knife))
    :design(i) if @design_turns[i][knife] == 0 => :existing_corner(knife)
    :design(i) if @design_turns[i][next(knife)] == 0 => :existing_corner(next(knife))
    :design(i) => :crossing(i, knife)
  }
}

fn shared_corner(edge: Third, other: Third) -> Third {
  if next(edge) == other { other } else { edge }
}

fn Pair.locate(self, spot: Spot) -> Corner {
  match spot {
    :design_corner(i) => Corner {
      point: @design.corners[i],
      depth: height_under(@existing, @existing_turns, i) - @design.heights[i],
    }
    :existing_corner(j) => Corner {
      point: @existing.corners[j],
      depth: @existing.heights[j] - height_under(@design, @design_turns, j),
    }
    :crossing(i, j) => {
      (point, design_height) = point_on_edge(@design, i, @existing_turns[j])
      (_, existing_height) = point_on_edge(@existing, j, @design_turns[i])
      Corner { point, depth: existing_height - design_height }
    }
  }
}

// Returns the height of `facet` at a corner of the other facet that lies within it. The turn from
// each edge is the weight of the opposite corner.
fn height_under(facet: Facet, turns: Turns, corner: Third) -> Int {
  [a, b, c] = facet.heights
  rise = F64(turns[2][corner]) * F64(b - a) + F64(turns[0][corner]) * F64(c - a)
  a + nearest(rise / F64(turns[0][corner] + turns[1][corner] + turns[2][corner]))
}

// Returns the point where a facet's edge crosses a line, and the height there. `sides` has the turn
// from that line to each of the facet's corners.
fn point_on_edge(facet: Facet, edge: Third, sides: [i128; 3]) -> (Point, Int) {
  // The two facets that share an edge run along it in opposite directions. Both start from the same
  // end here, so that they round alike.
  var from = edge, to = next(edge)
  (a, b) = (facet.corners[from], facet.corners[to])
  if (b.x, b.y) < (a.x, a.y) { (from, to) = (to, from) }

  fraction = F64(sides[from]) / F64(sides[from] - sides[to])
  height = facet.heights[from] + nearest(F64(facet.heights[to] - facet.heights[from]) * fraction)
  (between(facet.corners[from], facet.corners[to], fraction), height)
}
