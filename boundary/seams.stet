// Merges the lines that run together along a seam, or along a join that has no gap.
//
// A seam may hold slivers of any work, so many lines can run along it. Their sides cancel in pairs,
// all but the work on each side of the seam.

import ../grid_error { max_drift }
import ../parts { Work }
import ./lines { Edge, Line, Remnants, Strand, nearest_stretches }

// Joins the many loose lines that have no gap between them, as at a change in topsoil.
pub fn join_coincident(lines: [Line]) -> List<Line> {
  var rest = Remnants(lines)
  for at in rest.longest_first(at => lines[at].is_loose()) {
    for line in rest.pieces[at].filter(piece => piece.is_loose()) {
      guide = line.edge
      strands = take_along(edit rest, rest.near(guide, max_drift), guide, max_drift)
      if not strands.is_empty() { merge(edit rest, at, guide, strands, blocked: []) }
    }
  }

  rest.all()
}

// Returns the boundaries, with those that run along a seam together merged into one, or none.
// `closed` has a line for each stretch of seam.
pub fn merge_along(closed: [Line], boundaries: [Line], seam_width: Int) -> List<Line> {
  // Where many seams meet, most of them are crumbs. Merging along each would cut the lines beside
  // it into yet more crumbs. A tenth of the width is enough to stop that, and is short next to the
  // whole width that a line may jump by at a seam.
  seams = closed.map(line => line.edge).filter(edge => edge.length() >= F64(seam_width / 10))
  if seams.is_empty() { return boundaries }

  // A seam starts with no pieces, and owns the boundaries that are put along it.
  var rest = Remnants(seams.map(edge => Line { edge, left: none, right: none }) + boundaries)
  guides = rest.longest_first(at => at < seams.size)
  for at in guides { rest.pieces[at].clear() }
  for at in guides {
    guide = seams[at]
    owners = rest.near(guide, seam_width)
    strands = take_along(edit rest, owners, guide, seam_width)
    if strands.is_empty() { continue }

    // The lines that are left here pass out of the seam. Merging across one would spoil their
    // order.
    passing = barriers(owners.flat_map(owner => rest.pieces[owner]), guide, seam_width)
    blocked = strands.flat_map(((_, strand)) => {
      passing.filter_map(barrier => stretch_behind(strand, barrier, guide))
    })

    merge(edit rest, at, guide, strands, blocked)
  }

  rest.all()
}

// Takes out the owners' pieces that are within a width of the guide wherever they're beside it, so
// long as two owners have any.
fn take_along(edit rest: Remnants, owners: [Int], guide: Edge, width: Int) -> List<(Int, Strand)> {
  found = owners.filter(at => rest.pieces[at].any(line => along(line, guide, width) is not none))
  if found.size < 2 { [] } else { rest.take_strands(found, line => along(line, guide, width)) }
}

fn along(line: Line, guide: Edge, width: Int) -> Strand? {
  strand = try as_strand(line, guide)
  if strand.is_along(guide, width) { strand } else { none }
}

// A boundary that crosses the guide stays where it is, however short it is.
fn as_strand(line: Line, guide: Edge) -> Strand? {
  strand = try line.beside(guide)
  does_cross = not line.is_loose() and F64(2 * (strand.end - strand.start)) < line.edge.length()
  if does_cross { none } else { strand }
}

// Returns the stretches of the lines that are nearest to the guide, on each side of it.
fn barriers(lines: [Line], guide: Edge, width: Int) -> List<Strand> {
  strands = lines.filter_map(line => as_strand(line, guide))
  [(width, 0), (0, width)].flat_map(((left, right)) => {
    side = strands.filter_map(strand => strand.within(guide, left, right))
    nearest_stretches(guide, side)
      .map(at => Strand { ..side[at.strand], first: at.start, last: at.end })
  })
}

// Returns the marks between which `other` lies between a strand and the guide.
fn stretch_behind(strand: Strand, other: Strand, guide: Edge) -> (Int, Int)? {
  (first, last) = (max(strand.first, other.first), min(strand.last, other.last))
  if first >= last { return none }

  middle = (first + last) / 2
  (far, near) = (strand.leftness(guide, middle), other.leftness(guide, middle))
  if min(far, 0) <= near <= max(far, 0) { (first, last) } else { none }
}

// Puts back the stretches of the strands that are needed, and gives the guide's owner the
// boundaries that none of them gave. A later guide, with other strands, may cancel one of those.
fn merge(
  edit rest: Remnants,
  at: Int,
  guide: Edge,
  strands: [(Int, Strand)],
  blocked: [(Int, Int)],
) {
  var spans = Spans(guide, strands.map(((_, strand)) => strand), blocked)
  for (owner, strand) in strands.sorted_by(((_, strand)) => rank(strand, guide)) {
    rest.pieces[owner].append(spans.trim(strand))
  }

  rest.pieces[at].append(spans.missing_boundaries())
}

// Loose strands come first, starting with those that are farthest toward their open side. That's
// where the ground ends, and where another seam may begin.
fn rank(strand: Strand, guide: Edge) -> (Bool, i128) {
  leftness = strand.leftness(guide, (strand.first + strand.last) / 2)
  (not strand.line.is_loose(), if strand.line.left is none { -leftness } else { leftness })
}

// For each work, how many more of the lines across a seam have it on their left than on their
// right.
type SideCount { net: [Int; 3] = [0; 3] }

fn SideCount.add(edit self, line: Line) {
  if line.left is some(work) { @net[Int(work)] += 1 }
  if line.right is some(work) { @net[Int(work)] -= 1 }
}

// Returns the work on the left and on the right of a boundary that has yet to be given.
fn SideCount.owed(self) -> (Work, Work)? {
  left = try Work.all.first_where(work => @net[Int(work)] > 0)
  right = try Work.all.first_where(work => @net[Int(work)] < 0)
  (left, right)
}

// Takes a line off the count if it's needed, and says whether it was. A loose line is needed
// where one side has no ground, as at an outline or beside a real gap.
fn SideCount.settle(edit self, line: Line) -> Bool {
  is_needed = match (line.left, line.right) {
    (some(left), some(right)) => @net[Int(left)] > 0 and @net[Int(right)] < 0
    (some(_), none) => @net.sum() > 0
    (none, _) => @net.sum() < 0
  }

  if is_needed { @add(line.reversed()) }
  is_needed
}

// A stretch between two of a guide's marks, which the same strands run all the way along.
data Span { start: Int, end: Int, sides: SideCount }

// The spans along a guide, apart from those where it's blocked.
type Spans { guide: Edge, in_order: List<Span> }

// What happens at a mark. A strand ends by adding its reverse.
type Change = add(Line) | block | unblock

// Thousands of strands may meet at the tip of a fan, so this keeps a running count.
fn Spans.new(guide: Edge, strands: [Strand], blocked: [(Int, Int)]) -> Spans {
  var changes = List<(Int, Change)>()
  for strand in strands {
    changes.push((strand.first, :add(strand.line)))
    changes.push((strand.last, :add(strand.line.reversed())))
  }

  for (first, last) in blocked {
    changes.push((first, :block))
    changes.push((last, :unblock))
  }

  changes.sort_by_int(((mark, _)) => mark)
  var spans = List<Span>(), sides = SideCount {}, start = 0, blocks = 0
  for (mark, change) in changes {
    if mark > start and blocks == 0 { spans.push(Span { start, end: mark, sides }) }
    match change {
      :add(line) => sides.add(line)
      :block => blocks += 1
      :unblock => blocks -= 1
    }

    start = mark
  }

  Spans { guide, in_order: spans }
}

// Returns the stretches of a strand that are needed. Strands have to come in order of their rank,
// since a span's boundary is only known once its loose lines are settled.
fn Spans.trim(edit self, strand: Strand) -> List<Line> {
  first = @in_order.partition_point(span => span.start < strand.first)
  var needless = List<(Int, Int)>()
  for edit span in @in_order[first..] {
    if span.end > strand.last { break }
    if not span.sides.settle(strand.line) { needless.push((span.start, span.end)) }
  }

  strand.without(needless)
}

// Returns the boundaries that no strand gave, which are put along the guide.
fn Spans.missing_boundaries(take self) -> List<Line> {
  var found = List<Line>()
  for edit span in @in_order {
    while span.sides.owed() is some((left, right)) {
      line = Line { edge: @guide, left, right }
      span.sides.add(line.reversed())
      if line.beside(@guide)?.stretch(span.start, span.end) is some(part) { found.push(part) }
    }
  }

  found
}
