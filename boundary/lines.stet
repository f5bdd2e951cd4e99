// The lines that the measured ground's parts leave, and how they're laid along one of their edges,
// called a guide, to be compared.

import ../box_tree { Bounds, BoxTree, Region }
import ../grid { Point, between, distance, nearest, turn }
import ../parts { Work }

pub data Edge { from: Point, to: Point }

pub fn Edge.reversed(self) -> Edge { Edge { from: @to, to: @from } }

pub fn Edge.length(self) -> F64 { distance(@from, @to) }

fn Edge.bounds(self) -> Bounds { Bounds.around([@from, @to]) }

// Returns a number that grows with a point's distance along the edge, from 0 at its start.
fn Edge.progress(self, point: Point) -> i128 {
  i128(@to.x - @from.x) * (point.x - @from.x) + i128(@to.y - @from.y) * (point.y - @from.y)
}

// Returns how many steps along the edge a point is.
fn Edge.mark(self, point: Point) -> Int { nearest(F64(@progress(point)) / @length()) }

// Returns the cosine of the angle between two edges.
pub fn Edge.alignment(self, other: Edge) -> F64 {
  F64(@progress(other.to) - @progress(other.from)) / (@length() * other.length())
}

// Says whether any of `other` is between the edge's two ends. It's far cheaper than finding marks.
fn Edge.is_beside(self, other: Edge) -> Bool {
  (a, b) = (@progress(other.from), @progress(other.to))
  max(a, b) > 0 and min(a, b) < @progress(@to)
}

fn Edge.is_in_line(self, point: Point, width: Int) -> Bool {
  F64(turn(@from, @to, point).abs()) <= F64(width) * @length()
}

// An edge with the work on each side of it, or none on a side that has no part.
pub data Line { edge: Edge, left: Work?, right: Work? }

pub fn Line.reversed(self) -> Line { Line { edge: @edge.reversed(), left: @right, right: @left } }

pub fn Line.is_loose(self) -> Bool { @left is none or @right is none }

pub fn Line.is_boundary(self) -> Bool { not @is_loose() and @left != @right }

// A line that runs the same way as a guide. It has the guide's marks at the line's two ends, and at
// the ends of the stretch that's being compared.
pub data Strand { line: Line, start: Int, end: Int, first: Int, last: Int }
  where start <= first and first < last and last <= end

// Returns the stretch of the line that's between the guide's two ends.
pub fn Line.beside(self, guide: Edge) -> Strand? {
  if not guide.is_beside(@edge) { return none }

  (a, b) = (guide.mark(@edge.from), guide.mark(@edge.to))
  (start, end) = (min(a, b), max(a, b))
  (first, last) = (max(start, 0), min(end, guide.mark(guide.to)))
  if first >= last { return none }
  Strand { line: if a < b { self } else { @reversed() }, start, end, first, last }
}

// Says whether the whole stretch is within a width of the guide.
pub fn Strand.is_along(self, guide: Edge, width: Int) -> Bool {
  [@first, @last].all(mark => guide.is_in_line(@point_at(mark), width))
}

// Returns the part of the stretch that's no farther than this to each side of the guide.
pub fn Strand.within(self, guide: Edge, left: Int, right: Int) -> Strand? {
  var first = F64(@first), last = F64(@last)
  for (side, width) in [(guide, left), (guide.reversed(), right)] {
    limit = F64(width) * guide.length()
    at_start = F64(turn(side.from, side.to, @line.edge.from)) - limit
    at_end = F64(turn(side.from, side.to, @line.edge.to)) - limit
    if at_start <= 0.0 and at_end <= 0.0 { continue }
    if at_start > 0.0 and at_end > 0.0 { return none }

    mark = F64(@start) + F64(@end - @start) * at_start / (at_start - at_end)
    if at_start > 0.0 { first = max(first, mark) } else { last = min(last, mark) }
  }

  if nearest(first) >= nearest(last) { return none }
  Strand { ..self, first: nearest(first), last: nearest(last) }
}

fn Strand.point_at(self, mark: Int) -> Point {
  between(@line.edge.from, @line.edge.to, F64(mark - @start) / F64(@end - @start))
}

// Returns a number that grows with how far the strand is to the guide's left at a mark.
pub fn Strand.leftness(self, guide: Edge, mark: Int) -> i128 {
  turn(guide.from, guide.to, @point_at(mark))
}

// Returns the stretch between two marks, unless that's only a point on the grid.
pub fn Strand.stretch(self, start: Int, end: Int) -> Line? {
  edge = Edge { from: @point_at(start), to: @point_at(end) }
  if edge.from == edge.to { none } else { Line { ..@line, edge } }
}

// Returns what's left of the line without some stretches, which are in order.
pub fn Strand.without(self, stretches: [(Int, Int)]) -> List<Line> {
  var kept = List<Line>(), kept_from = @start
  for (start, end) in stretches {
    if kept_from < start and @stretch(kept_from, start) is some(line) { kept.push(line) }
    kept_from = end
  }

  if @stretch(kept_from, @end) is some(line) { kept.push(line) }
  kept
}

// The position of a strand, and two marks between which it's the nearest to the guide.
pub data Nearest { strand: Int, start: Int, end: Int }

// Returns the nearest strand for each stretch, in order along the guide. Strands don't cross, so
// the nearest only changes where one of them starts or ends.
pub fn nearest_stretches(guide: Edge, strands: [Strand]) -> List<Nearest> {
  var marks = strands.map(strand => strand.first) + strands.map(strand => strand.last)
  marks.sort()
  marks.dedup()
  var waiting = List.filled_by(strands.size, i => i).sorted_by(i => -strands[i].first)

  var found = List<Nearest>(), open = List<Int>(), best: Int? = none
  for at in 1..marks.size {
    (start, end) = (marks[at - 1], marks[at])

    // Thousands may be open at the tip of a fan, so those are only compared when the nearest ends.
    var compared = open.size
    if best is some(i) and strands[i].last <= start {
      open.retain(other => strands[other].last > start)
      (best, compared) = (none, 0)
    }

    while waiting.last() is some(i) and strands[i].first == start {
      open.push(i)
      _ = waiting.pop()
    }

    for i in open[compared..] {
      if best is some(other) and not is_nearer(strands[i], strands[other], guide) { continue }
      best = i
    }

    strand = best else continue
    if edit found.last() is some(last) and last.strand == strand {
      last.end = end
    } else {
      found.push(Nearest { strand, start, end })
    }
  }

  found
}

// Compares two strands in the middle of the stretch that they share.
fn is_nearer(a: Strand, b: Strand, guide: Edge) -> Bool {
  mark = (max(a.first, b.first) + min(a.last, b.last)) / 2
  a.leftness(guide, mark).abs() < b.leftness(guide, mark).abs()
}

// Some lines, as they're cut up and replaced. A piece stays with its owner, which is the position
// of the line that it lies along.
pub type Remnants { tree: BoxTree, pub pieces: List<List<Line>> }

pub fn Remnants.new(lines: [Line]) -> Remnants {
  Remnants {
    tree: BoxTree(lines.map(line => line.edge.bounds())),
    pieces: lines.map(line => [line]),
  }
}

// Returns the owners to use as guides, before any is cut. Long ones go first, since a short one may
// point anywhere. Those of much the same length stay in the tree's order, which is faster.
pub fn Remnants.longest_first(self, is_guide: fn(Int) -> Bool) -> List<Int> {
  var owners = @tree.order.filter(at => is_guide(at))
  owners.sort_by_int(at => -nearest(@pieces[at][0].edge.length()).bit_width())
  owners
}

// Returns the owners that may have a piece within a width of the guide.
pub fn Remnants.near(self, guide: Edge, width: Int) -> List<Int> {
  @tree.find(Region { bounds: guide.bounds().widened(width) })
}

// Takes out the owners' pieces that make strands, and returns each with its owner.
pub fn Remnants.take_strands(
  edit self,
  owners: [Int],
  as_strand: fn(Line) -> Strand?,
) -> List<(Int, Strand)> {
  var strands = List<(Int, Strand)>()
  for owner in owners {
    @pieces[owner].retain(piece => {
      strand = as_strand(piece) else return true
      strands.push((owner, strand))
      false
    })
  }

  strands
}

pub fn Remnants.all(self) -> List<Line> {
  var found = List<Line>()
  for rest in @pieces { found.extend(rest) }
  found
}
