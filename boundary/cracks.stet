// Closes the cracks in the measured ground, which has no overlaps by now.
//
// So a loose line has bare ground on one side, and the other side of its crack is the nearest loose
// line that way. That's never the far side of its own strip, however narrow the strip is.

import ../grid { nearest }
import ../grid_error { max_drift }
import ./lines { Edge, Line, Nearest, Remnants, Strand, nearest_stretches }

// Returns a line for each stretch of crack that's no wider than a seam, with the work on its two
// sides, even if that's the same. The rest of the loose lines are the measured ground's outline.
pub fn close_cracks(loose: [Line], seam_width: Int) -> List<Line> {
  var rims = Remnants(loose.map(line => if line.left is none { line.reversed() } else { line }))
  var closed = List<Line>()
  for at in rims.longest_first(_ => true) {
    for rim in replace(edit rims.pieces[at], []) {
      // A short rim looks close by first, since there may be thousands within a seam of it. Looking
      // four times as far in each round keeps each search small, and takes any rim that has a
      // direction to the widest seam in eight rounds.
      var open: List<Line> = [rim], width = 0
      while width < seam_width {
        width = min(max(4 * width, nearest(rim.edge.length())), seam_width)
        open = open.flat_map(line => close_rim(line, width, edit rims, edit closed))
      }
    }
  }

  closed
}

// Closes the crack beside a rim as far as it's within a width, and returns the rest of the rim.
fn close_rim(rim: Line, width: Int, edit rims: Remnants, edit closed: List<Line>) -> List<Line> {
  guide = rim.edge
  if not has_direction(guide) { return [] }

  across = rims.take_strands(rims.near(guide, width), piece => facing(piece, guide, width))

  // A rim that nothing is parallel to is on the outline, or at a corner of a hole.
  strands = across.map(((_, strand)) => strand)
  is_crack = strands.any(strand => is_parallel(strand.line.edge, guide))
  partners = if is_crack { nearest_stretches(guide, strands) } else { [] }

  whole = rim.beside(guide) else panic("a line is beside itself")
  var used = List.filled(strands.size, List<(Int, Int)>())
  for Nearest { strand, start, end } in partners {
    used[strand].push((start, end))
    line = whole.stretch(start, end) else continue
    closed.push(Line { ..line, right: strands[strand].line.right })
  }

  for i, (owner, strand) in across {
    rims.pieces[owner].extend(strand.without(used[i]).map(line => line.reversed()))
  }

  whole.without(partners.map(partner => (partner.start, partner.end)))
}

// Returns the stretch of a line that looks back at the guide from its bare side. Both have their
// ground on the left. Where a crack closes, rounding may have crossed its sides by a hairline.
fn facing(line: Line, guide: Edge, width: Int) -> Strand? {
  strand = try line.beside(guide)
  if strand.line.left is not none { return none }
  strand.within(guide, left: max_drift, right: width)
}

// What's left of a hairline may point anywhere.
fn has_direction(edge: Edge) -> Bool { edge.length() > F64(max_drift) }

// Says whether an edge is within 25 degrees of the guide.
fn is_parallel(edge: Edge, guide: Edge) -> Bool {
  has_direction(edge) and guide.alignment(edge) > 0.9
}
