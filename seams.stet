// Closes the seams between parts whose edges run together without coinciding.
//
// A seam may be a crack or an overlap, and may hold slivers of any work, so many lines can run
// along it. Whatever their order, their sides cancel in pairs, all but the work on each side of the
// seam.

import ./box_tree { Bounds, BoxTree, Region }
import ./grid { Point, between, distance, nearest, seam_tolerance, turn }
import ./parts { Work }

pub data Edge { from: Point, to: Point }

pub fn Edge.reversed(self) -> Edge { Edge { from: @to, to: @from } }

fn Edge.length(self) -> F64 { distance(@from, @to) }

fn Edge.bounds(self) -> Bounds { Bounds.around([@from, @to]) }

// Returns how many steps along the edge a point is, from 0 at its start.
fn Edge.mark(self, point: Point) -> Int {
  progress =
    i128(@to.x - @from.x) * (point.x - @from.x) + i128(@to.y - @from.y) * (point.y - @from.y)
  nearest(F64(progress) / @length())
}

fn Edge.is_in_line(self, point: Point) -> Bool {
  F64(turn(@from, @to, point).abs()) <= F64(seam_tolerance) * @length()
}

// An edge with the work on each side of it, or none on a side that has no part.
pub data Line { edge: Edge, left: Work?, right: Work? }

fn Line.reversed(self) -> Line { Line { edge: @edge.reversed(), left: @right, right: @left } }

fn Line.is_loose(self) -> Bool { @left is none or @right is none }

// A line that runs the same way as a guide, and the guide's marks at its two ends.
data Strand { line: Line, start: Int, end: Int } where start < end

// Returns the line as a strand, if it's within a seam of the guide wherever they're side by side.
fn Line.along(self, guide: Edge) -> Strand? {
  (a, b) = (guide.mark(@edge.from), guide.mark(@edge.to))
  (first, last) = (max(min(a, b), 0), min(max(a, b), guide.mark(guide.to)))
  if first >= last { return none }

  // A boundary that crosses the guide stays where it is, however short it is.
  if not @is_loose() and F64(2 * (a - b).abs()) < @edge.length() { return none }

  strand = Strand { line: if a < b { self } else { @reversed() }, start: min(a, b), end: max(a, b) }
  if [first, last].all(mark => guide.is_in_line(strand.point_at(mark))) { strand } else { none }
}

fn Strand.point_at(self, mark: Int) -> Point {
  between(@line.edge.from, @line.edge.to, F64(mark - @start) / F64(@end - @start))
}

// Returns the stretch between two marks, unless that's only a point on the grid.
fn Strand.stretch(self, start: Int, end: Int) -> Line? {
  edge = Edge { from: @point_at(start), to: @point_at(end) }
  if edge.from == edge.to { none } else { Line { ..@line, edge } }
}

// For each work, how many more of the lines across a seam have it on their left than on their
// right.
type Balance { surplus: [Int; 3] = [0; 3] }

fn Balance.add(edit self, line: Line) {
  if line.left is some(work) { @surplus[Int(work)] += 1 }
  if line.right is some(work) { @surplus[Int(work)] -= 1 }
}

// Says whether there's ground on both sides, which isn't so at an outline or beside a real gap.
fn Balance.is_closed(self) -> Bool { @surplus.sum() == 0 }

// Returns the work on the left and on the right of a boundary that has yet to be given.
fn Balance.owed(self) -> (Work, Work)? {
  left = try Work.all.first_where(work => @surplus[Int(work)] > 0)
  right = try Work.all.first_where(work => @surplus[Int(work)] < 0)
  (left, right)
}

// Takes a line off the balance if it's such a boundary, and says whether it was.
fn Balance.settle(edit self, line: Line) -> Bool {
  (some(left), some(right)) = (line.left, line.right) else return false
  if @surplus[Int(left)] <= 0 or @surplus[Int(right)] >= 0 { return false }
  @add(line.reversed())
  true
}

// The same strands run from each of a guide's marks to the next, and that stretch has a balance.
type Seam { guide: Edge, marks: List<Int>, balances: List<Balance> }

fn Seam.new(guide: Edge, strands: [Strand]) -> Seam {
  end = guide.mark(guide.to)
  var marks = strands.flat_map(strand => [max(strand.start, 0), min(strand.end, end)]).sorted()
  marks.dedup()

  var seam = Seam { guide, marks, balances: List.filled(marks.size - 1, Balance {}) }
  for strand in strands {
    (first, last) = seam.reach(strand)
    for edit balance in seam.balances[first..last] { balance.add(strand.line) }
  }

  seam
}

// Returns the positions of the first and last marks that a strand reaches.
fn Seam.reach(self, strand: Strand) -> (Int, Int) {
  first = @marks.partition_point(mark => mark < strand.start)
  (first, @marks.partition_point(mark => mark <= strand.end) - 1)
}

// Returns what's left of a strand, which is where the seam is open, or the strand is its boundary.
fn Seam.trim(edit self, strand: Strand) -> List<Line> {
  (first, last) = @reach(strand)
  var kept = List<Line>(), kept_from = strand.start
  for at in first..last {
    if not @balances[at].is_closed() or @balances[at].settle(strand.line) { continue }
    if strand.stretch(kept_from, @marks[at]) is some(line) { kept.push(line) }
    kept_from = @marks[at + 1]
  }

  if strand.stretch(kept_from, strand.end) is some(line) { kept.push(line) }
  kept
}

// Returns the boundaries that no strand gave, which are put along the guide.
fn Seam.missing_boundaries(take self) -> List<Line> {
  end = @guide.mark(@guide.to)
  var found = List<Line>()
  for at, edit balance in @balances {
    while balance.is_closed() and balance.owed() is some((left, right)) {
      whole = Strand { line: Line { edge: @guide, left, right }, start: 0, end }
      balance.add(whole.line.reversed())
      if whole.stretch(@marks[at], @marks[at + 1]) is some(line) { found.push(line) }
    }
  }

  found
}

// Returns the lines, with each stretch of seam reduced to the boundary between its two sides, if it
// has one. The loose lines that are left are on the outline of the measured ground.
pub fn close_seams(lines: [Line]) -> List<Line> {
  tree = BoxTree(lines.map(line => line.edge.bounds()))

  // What's left of each line, and the boundaries that have taken the place of the rest.
  var pieces: List<List<Line>> = lines.map(line => [line]), found = List<Line>()

  // Each loose line is a guide in turn. Long ones go first, since a short one may point anywhere.
  // Those of much the same length stay in the tree's order, which is faster.
  var loose = tree.order.filter(at => lines[at].is_loose())
  loose.sort_by_int(at => -nearest(lines[at].edge.length()).bit_width())
  for at in loose {
    for Line { edge: guide, .. } in pieces[at].filter(piece => piece.is_loose()) {
      var owners = tree.find(Region { bounds: guide.bounds().widened(seam_tolerance) })
      owners.retain(owner => pieces[owner].any(piece => piece.along(guide) is not none))
      if owners.size < 2 { continue }

      strands = take_strands(edit pieces, owners, guide)
      var seam = Seam(guide, strands.map(((_, strand)) => strand))
      for (owner, strand) in strands { pieces[owner].append(seam.trim(strand)) }
      found.append(seam.missing_boundaries())
    }
  }

  for rest in pieces { found.extend(rest) }
  found
}

// Takes out the owners' pieces that run along a guide, and returns each with its owner.
fn take_strands(edit pieces: [List<Line>], owners: [Int], guide: Edge) -> List<(Int, Strand)> {
  var strands = List<(Int, Strand)>()
  for owner in owners {
    for piece in replace(edit pieces[owner], []) {
      if piece.along(guide) is some(strand) {
        strands.push((owner, strand))
      } else {
        pieces[owner].push(piece)
      }
    }
  }

  strands
}
