// Helpers that read a report's boundary segments, in floats, with none of the library's code.

import ./boundary { PlanPoint, Segment }
import ./model { Spot }
import ./parts { Work }

pub data PlanLine { from: Spot, to: Spot }
pub data Crossing { line: PlanLine, spot: Spot, before: Work, after: Work }

pub fn leftness(line: PlanLine, spot: Spot) -> F64 {
  PlanLine { from, to } = line
  (to.x - from.x) * (spot.y - from.y) - (to.y - from.y) * (spot.x - from.x)
}

pub fn PlanLine.crosses(self, other: PlanLine) -> Bool {
  leftness(self, other.from) * leftness(self, other.to) < 0.0
    and leftness(other, @from) * leftness(other, @to) < 0.0
}

pub fn PlanLine.at(self, fraction: F64) -> Spot {
  Spot { x: @from.x + fraction * (@to.x - @from.x), y: @from.y + fraction * (@to.y - @from.y) }
}

pub fn PlanLine.bearing(self) -> F64 { (@to.y - @from.y).atan2(@to.x - @from.x) }

// Says whether a spot is within the width of a seam.
pub fn PlanLine.passes(self, spot: Spot, seam_width: F64) -> Bool {
  (dx, dy) = (@to.x - @from.x, @to.y - @from.y)
  fraction = ((spot.x - @from.x) * dx + (spot.y - @from.y) * dy) / (dx * dx + dy * dy)
  nearest = @at(fraction.clamp(0.0, 1.0))
  (nearest.x - spot.x).hypot(nearest.y - spot.y) <= seam_width
}

// Says whether either line passes an end of the other.
pub fn PlanLine.grazes(self, other: PlanLine, seam_width: F64) -> Bool {
  [other.from, other.to].any(end => @passes(end, seam_width))
    or [@from, @to].any(end => other.passes(end, seam_width))
}

pub fn line_of(s: Segment) -> PlanLine {
  PlanLine { from: Spot { x: s.from.x, y: s.from.y }, to: Spot { x: s.to.x, y: s.to.y } }
}

// Returns the segments that a straight walk crosses, in order.
pub fn crossings(segments: [Segment], walk: PlanLine) -> List<Crossing> {
  var met = List<(F64, Crossing)>()
  for s in segments {
    if not line_of(s).crosses(walk) { continue }

    (start, end) = (leftness(line_of(s), walk.from), leftness(line_of(s), walk.to))
    (before, after) = if start > 0.0 { (s.left, s.right) } else { (s.right, s.left) }
    fraction = start / (start - end)
    met.push((fraction, Crossing { line: line_of(s), spot: walk.at(fraction), before, after }))
  }

  met.sorted_by(((fraction, _)) => fraction).map(((_, crossing)) => crossing)
}

// Returns the work that a walk starts in, and the work beyond each segment that it crosses. Each
// segment has to start from the work where the last one ended.
pub fn works_along(segments: [Segment], walk: PlanLine, start: Work) -> List<Work> {
  var works: List<Work> = [start]
  for crossing in crossings(segments, walk) {
    expect works.last() == crossing.before
    works.push(crossing.after)
  }

  works
}

pub fn length_of(segments: [Segment]) -> F64 {
  var length = 0.0
  for s in segments { length += (s.to.x - s.from.x).hypot(s.to.y - s.from.y) }
  length
}

// Says whether the segments run once up the line at this x, from y = 0 to y = 10.
pub fn run_north(segments: [Segment], x: F64, left: Work, right: Work) -> Bool {
  var y = 0.0
  for each_segment in segments.sorted_by(s => s.from.y) {
    expected = Segment {
      from: PlanPoint { x, y },
      to: PlanPoint { ..each_segment.to, x },
      left,
      right,
    }

    if each_segment != expected { return false }
    y = each_segment.to.y
  }

  y == 10.0
}

// Returns how far the segments between two kinds of work run to the north, to a thousandth.
pub fn northing(segments: [Segment], west: Work, east: Work) -> F64 {
  var total = 0.0
  for s in segments {
    if s.left == west and s.right == east { total += s.to.y - s.from.y }
  }

  (total * 1000.0).round() / 1000.0
}

// Says whether the segments are one line that runs north, with this work on each side.
pub fn is_one_line(segments: [Segment], length: F64, west: Work, east: Work) -> Bool {
  northing(segments, west, east) == length
    and segments.all(s => s.left == west and s.right == east and s.from.y < s.to.y)
}

// Returns the segments that are on the line at this x.
pub fn along(segments: [Segment], x: F64) -> List<Segment> {
  segments.filter(s => s.from.x == x and s.to.x == x)
}

// Says whether the segments are one line that runs north at exactly this x.
pub fn is_one_line_at(segments: [Segment], x: F64, length: F64, west: Work, east: Work) -> Bool {
  is_one_line(segments, length, west, east) and along(segments, x) == segments
}
