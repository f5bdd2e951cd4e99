// Closes the seams between parts whose edges run together without coinciding.
//
// A seam may be a crack or an overlap, and may hold slivers of any work, so many lines can run
// along it. Whatever their order, their sides cancel in pairs, all but the work on each side of the
// seam.

import ./box_tree { Bounds, BoxTree, Region }
import ./grid { Point, between, distance, nearest, turn }
import ./parts { Work }

// Edges that were meant to coincide are within this many steps, even with a hairline between them.
const hairline_width = 10

pub data Edge { from: Point, to: Point }

pub fn Edge.reversed(self) -> Edge { Edge { from: @to, to: @from } }

fn Edge.length(self) -> F64 { distance(@from, @to) }

fn Edge.bounds(self) -> Bounds { Bounds.around([@from, @to]) }

// Returns a number that grows with a point's distance along the edge, from 0 at its start.
fn Edge.progress(self, point: Point) -> i128 {
  i128(@to.x - @from.x) * (point.x - @from.x) + i128(@to.y - @from.y) * (point.y - @from.y)
}

// Returns how many steps along the edge a point is.
fn Edge.mark(self, point: Point) -> Int { nearest(F64(@progress(point)) / @length()) }

// Says whether any of `other` is between the edge's two ends. It's far cheaper than finding marks.
fn Edge.is_beside(self, other: Edge) -> Bool {
  (a, b) = (@progress(other.from), @progress(other.to))
  max(a, b) > 0 and min(a, b) < @progress(@to)
}

fn Edge.is_in_line(self, point: Point, seam_width: Int) -> Bool {
  F64(turn(@from, @to, point).abs()) <= F64(seam_width) * @length()
}

// An edge with the work on each side of it, or none on a side that has no part.
pub data Line { edge: Edge, left: Work?, right: Work? }

fn Line.reversed(self) -> Line { Line { edge: @edge.reversed(), left: @right, right: @left } }

fn Line.is_loose(self) -> Bool { @left is none or @right is none }

// Returns a loose line's edge with the ground on its left, and the work there.
fn Line.rim(self) -> (Edge, Work)? {
  match (@left, @right) {
    (some(work), none) => (@edge, work)
    (none, some(work)) => (@edge.reversed(), work)
    else => none
  }
}

// Says whether two loose lines could be the sides of one seam. They have their ground on opposite
// sides, and are within 25 degrees of parallel. What's left of a hairline may point anywhere.
fn Line.faces(self, other: Line) -> Bool {
  (a, _) = @rim() else return false
  (b, _) = other.rim() else return false
  min(a.length(), b.length()) > F64(hairline_width)
    and F64(a.progress(b.from) - a.progress(b.to)) > 0.9 * a.length() * b.length()
}

// Returns the point on this line where the crack between it and a line of other work passes the
// seam width.
fn Line.parting(self, other: Line, seam_width: Int) -> Point? {
  (edge, work) = try @rim()
  (facing, other_work) = try other.rim()
  if work == other_work or not @faces(other) { return none }

  // It's three steps short, since the points that are later compared are rounded to the grid.
  limit = F64(seam_width - 3) * facing.length()
  start = F64(turn(facing.to, facing.from, edge.from)) - limit
  end = F64(turn(facing.to, facing.from, edge.to)) - limit
  if start * end >= 0.0 { return none }

  point = between(edge.from, edge.to, start / (start - end))
  if 0 <= facing.progress(point) <= facing.progress(facing.to) { point } else { none }
}

// A line that runs the same way as a guide, and the guide's marks at its two ends.
data Strand { line: Line, start: Int, end: Int } where start < end

// Returns the line as a strand, if it's within a seam of the guide wherever they're side by side.
fn Line.along(self, guide: Edge, seam_width: Int) -> Strand? {
  if not guide.is_beside(@edge) { return none }

  (a, b) = (guide.mark(@edge.from), guide.mark(@edge.to))
  (first, last) = (max(min(a, b), 0), min(max(a, b), guide.mark(guide.to)))
  if first >= last { return none }

  // A boundary that crosses the guide stays where it is, however short it is.
  if not @is_loose() and F64(2 * (a - b).abs()) < @edge.length() { return none }

  strand = Strand { line: if a < b { self } else { @reversed() }, start: min(a, b), end: max(a, b) }
  if [first, last].all(mark => guide.is_in_line(strand.point_at(mark), seam_width)) {
    strand
  } else {
    none
  }
}

fn Strand.point_at(self, mark: Int) -> Point {
  between(@line.edge.from, @line.edge.to, F64(mark - @start) / F64(@end - @start))
}

// Returns the stretch between two marks, unless that's only a point on the grid.
fn Strand.stretch(self, start: Int, end: Int) -> Line? {
  edge = Edge { from: @point_at(start), to: @point_at(end) }
  if edge.from == edge.to { none } else { Line { ..@line, edge } }
}

// Loose strands come first, starting with those that are farthest toward their open side. That's
// where the ground ends, and where another seam may begin.
fn Strand.rank(self, guide: Edge) -> (Bool, i128) {
  middle = @point_at((max(@start, 0) + min(@end, guide.mark(guide.to))) / 2)
  leftness = turn(guide.from, guide.to, middle)
  (not @line.is_loose(), if @line.left is none { -leftness } else { leftness })
}

// For each work, how many more of the lines across a seam have it on their left than on their
// right.
type Balance { surplus: [Int; 3] = [0; 3] }

fn Balance.add(edit self, line: Line) {
  if line.left is some(work) { @surplus[Int(work)] += 1 }
  if line.right is some(work) { @surplus[Int(work)] -= 1 }
}

// Returns the work on the left and on the right of a boundary that has yet to be given.
fn Balance.owed(self) -> (Work, Work)? {
  left = try Work.all.first_where(work => @surplus[Int(work)] > 0)
  right = try Work.all.first_where(work => @surplus[Int(work)] < 0)
  (left, right)
}

// Takes a line off the balance if it's needed, and says whether it was. A loose line is needed
// where one side has no ground, as at an outline or beside a real gap.
fn Balance.settle(edit self, line: Line) -> Bool {
  is_needed = match (line.left, line.right) {
    (some(left), some(right)) => @surplus[Int(left)] > 0 and @surplus[Int(right)] < 0
    (some(_), none) => @surplus.sum() > 0
    (none, _) => @surplus.sum() < 0
  }

  if is_needed { @add(line.reversed()) }
  is_needed
}

// A stretch between two of a guide's marks, which the same strands run all the way along.
data Span { start: Int, end: Int, balance: Balance }

// The spans along a guide, in order.
type Seam { guide: Edge, spans: List<Span> }

// Thousands of strands may meet at the tip of a fan, so this keeps a running balance.
fn Seam.new(guide: Edge, strands: [Strand]) -> Seam {
  end = guide.mark(guide.to)
  var changes = List<(Int, Line)>()
  for strand in strands {
    changes.push((max(strand.start, 0), strand.line))
    changes.push((min(strand.end, end), strand.line.reversed()))
  }

  changes.sort_by_int(((mark, _)) => mark)
  var spans = List<Span>(), balance = Balance {}, start = 0
  for (mark, line) in changes {
    if mark > start { spans.push(Span { start, end: mark, balance }) }
    balance.add(line)
    start = mark
  }

  Seam { guide, spans }
}

// Returns the stretches of a strand that are needed. Strands have to come in order of their rank,
// since a span's boundary is only known once its loose lines are settled.
fn Seam.trim(edit self, strand: Strand) -> List<Line> {
  first = @spans.partition_point(span => span.start < strand.start)
  var kept = List<Line>(), kept_from = strand.start
  for edit span in @spans[first..] {
    if span.end > strand.end { break }
    if span.balance.settle(strand.line) { continue }
    if strand.stretch(kept_from, span.start) is some(line) { kept.push(line) }
    kept_from = span.end
  }

  if strand.stretch(kept_from, strand.end) is some(line) { kept.push(line) }
  kept
}

// Returns the boundaries that no strand gave, which are put along the guide.
fn Seam.missing_boundaries(take self) -> List<Line> {
  end = @guide.mark(@guide.to)
  var found = List<Line>()
  for edit span in @spans {
    while span.balance.owed() is some((left, right)) {
      whole = Strand { line: Line { edge: @guide, left, right }, start: 0, end }
      span.balance.add(whole.line.reversed())
      if whole.stretch(span.start, span.end) is some(line) { found.push(line) }
    }
  }

  found
}

// Returns the lines, with each stretch of seam reduced to the boundary between its two sides, if it
// has one. The loose lines that are left are on the outline of the measured ground.
pub fn close_seams(lines: [Line], seam_width: Int) -> List<Line> {
  joined = close_within(lines, hairline_width, :hairlines)
  close_within(divided_at_partings(joined, seam_width), seam_width, :wide)
}

// Closing a seam may lose the slivers that are within its width, so it's done in two passes.
type Pass =
  // Joins the many loose lines that have no gap between them, as at a change in topsoil.
  | hairlines
  // Closes the real cracks and overlaps that are left.
  | wide

// A line is only a strand if all of it that's beside the guide is near enough. So this divides the
// sides of a crack where it stops being a seam, as a finer mesh would have.
fn divided_at_partings(lines: [Line], seam_width: Int) -> List<Line> {
  tree = BoxTree(lines.map(line => line.edge.bounds()))
  var divided = List<Line>()
  for line in tree.order.map(at => lines[at]) {
    if not line.is_loose() {
      divided.push(line)
      continue
    }

    near = tree.find(Region { bounds: line.edge.bounds().widened(seam_width) })
    var partings = near.filter_map(at => line.parting(lines[at], seam_width))
    partings.sort_by(point => line.edge.progress(point))

    // A fan has thousands. Those between the first and the last divide the shorter line anyway.
    if partings.size > 2 { partings.remove_range(1, partings.size - 1) }
    var from = line.edge.from
    for to in partings + [line.edge.to] {
      if from != to { divided.push(Line { ..line, edge: Edge { from, to } }) }
      from = to
    }
  }

  divided
}

fn close_within(lines: [Line], seam_width: Int, pass: Pass) -> List<Line> {
  tree = BoxTree(lines.map(line => line.edge.bounds()))

  // What's left of each line, and the boundaries that have taken the place of the rest.
  var pieces: List<List<Line>> = lines.map(line => [line])

  // Each loose line is a guide in turn. Long ones go first, since a short one may point anywhere.
  // Those of much the same length stay in the tree's order, which is faster.
  var loose = tree.order.filter(at => lines[at].is_loose())
  loose.sort_by_int(at => -nearest(lines[at].edge.length()).bit_width())
  for at in loose {
    for line in pieces[at].filter(piece => piece.is_loose()) {
      guide = line.edge

      // Among many seams, each guide leaves crumbs of other lines, and those would leave more.
      is_crumb = guide != lines[at].edge and guide.length() < F64(seam_width / 10)
      if pass is :wide and is_crumb { continue }

      var owners = tree.find(Region { bounds: guide.bounds().widened(seam_width) })
      owners.retain(owner => pieces[owner].any(piece => piece.along(guide, seam_width) is not none))
      if owners.size < 2 { continue }

      // A guide that nothing faces is on the outline, where a wide seam would only lose slivers.
      is_needed = pass is not :wide or owners.any(owner => {
        pieces[owner].any(piece => piece.faces(line) and piece.along(guide, seam_width) is not none)
      })

      if not is_needed { continue }

      strands =
        take_strands(edit pieces, owners, guide, seam_width).sorted_by(((_, s)) => s.rank(guide))
      var seam = Seam(guide, strands.map(((_, strand)) => strand))
      for (owner, strand) in strands { pieces[owner].append(seam.trim(strand)) }

      // A later guide, with other strands, may have to cancel one of these.
      pieces[at].append(seam.missing_boundaries())
    }
  }

  var found = List<Line>()
  for rest in pieces { found.extend(rest) }
  found
}

// Takes out the owners' pieces that run along a guide, and returns each with its owner.
fn take_strands(
  edit pieces: [List<Line>],
  owners: [Int],
  guide: Edge,
  seam_width: Int,
) -> List<(Int, Strand)> {
  var strands = List<(Int, Strand)>()
  for owner in owners {
    for piece in replace(edit pieces[owner], []) {
      if piece.along(guide, seam_width) is some(strand) {
        strands.push((owner, strand))
      } else {
        pieces[owner].push(piece)
      }
    }
  }

  strands
}
