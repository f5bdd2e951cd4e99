// Finds the few items that are near a triangle or an edge, among millions. The items' boxes are
// sorted along a Hilbert curve, and grouped under ever larger boxes.

import ./grid { Point, turn }

// A box in plan, which includes its edges.
pub data Bounds { low: Point, high: Point }

pub fn Bounds.around(points: [Point]) -> Bounds {
  var bounds = Bounds { low: points[0], high: points[0] }
  for point in points[1..] { bounds = bounds.union(Bounds { low: point, high: point }) }
  bounds
}

fn Bounds.union(self, other: Bounds) -> Bounds {
  Bounds {
    low: Point { x: min(@low.x, other.low.x), y: min(@low.y, other.low.y) },
    high: Point { x: max(@high.x, other.high.x), y: max(@high.y, other.high.y) },
  }
}

pub fn Bounds.widened(self, margin: Int) -> Bounds {
  Bounds {
    low: Point { x: @low.x - margin, y: @low.y - margin },
    high: Point { x: @high.x + margin, y: @high.y + margin },
  }
}

pub fn Bounds.meets(self, other: Bounds) -> Bool {
  (@low.x <= other.high.x)
    & (other.low.x <= @high.x)
    & (@low.y <= other.high.y)
    & (other.low.y <= @high.y)
}

// Says whether any of the box is strictly to the left of the line from a to b.
fn Bounds.reaches_left_of(self, a: Point, b: Point) -> Bool {
  leftmost = Point {
    x: if b.y < a.y { @high.x } else { @low.x },
    y: if b.x > a.x { @high.y } else { @low.y },
  }

  turn(a, b, leftmost) > 0
}

const fanout = 8

pub type BoxTree {
  // The items' positions, in an order that keeps neighbors together.
  pub readonly order: List<Int>,
  // The first level has the items' boxes in that order. A box in any other covers `fanout` boxes of
  // the level before, and the last level has no more than that.
  levels: List<List<Bounds>>,
}

pub fn BoxTree.new(boxes: [Bounds]) -> BoxTree {
  order = hilbert_order(boxes)
  var levels: List<List<Bounds>> = [order.map(item => boxes[item])]
  while levels[levels.size - 1].size > fanout {
    levels.push(levels[levels.size - 1].chunks(fanout).map(group => cover(group)))
  }

  BoxTree { order, levels }
}

fn cover(boxes: [Bounds]) -> Bounds {
  var bounds = boxes[0]
  for box in boxes[1..] { bounds = bounds.union(box) }
  bounds
}

// A key has this many bits of each coordinate, so that it fits in an Int.
const key_bits = 31

fn hilbert_order(boxes: [Bounds]) -> List<Int> {
  if boxes.is_empty() { return [] }

  Bounds { low, high } = cover(boxes)
  shift = max(max(high.x - low.x, high.y - low.y).bit_width() - key_bits, 0)
  var keyed = List.filled_by(boxes.size, item => {
    x = (boxes[item].low.x + boxes[item].high.x) / 2 - low.x
    y = (boxes[item].low.y + boxes[item].high.y) / 2 - low.y
    (hilbert_key(x >> shift, y >> shift), item)
  })

  keyed.sort_by_int(((key, _)) => key)
  keyed.map(((_, item)) => item)
}

// Returns how far along the curve a cell is. The curve never jumps, so any run of it has a small
// box.
fn hilbert_key(column: Int, row: Int) -> Int {
  var x = column, y = row, key = 0
  for bit in reverse 0..key_bits {
    (east, north) = ((x >> bit) & 1, (y >> bit) & 1)
    key = key * 4 + ((3 * east) ^ north)

    // The curve is mirrored in the two southern quarters. Masks do that without a branch.
    south = north - 1
    mirror = ((x ^ y) & south) ^ (south & -east)
    (x, y) = (x ^ mirror, y ^ mirror)
  }

  key
}

// Returns the positions of the items whose boxes pass a test. The test has to accept any box that
// contains one that it accepts.
pub fn BoxTree.find(self, is_wanted: fn(Bounds) -> Bool) -> List<Int> {
  var found = List<Int>()
  @collect(@levels.size - 1, 0, is_wanted, edit found)
  found
}

fn BoxTree.collect(
  self,
  level: Size,
  group: Int,
  is_wanted: fn(Bounds) -> Bool,
  edit found: List<Int>,
) {
  boxes = @levels[level]
  for at in group * fanout..min((group + 1) * fanout, boxes.size) {
    if not is_wanted(boxes[at]) { continue }

    // allow(may-not-terminate): each call goes down a level, and a billion items have ten levels.
    if level == 0 { found.push(@order[at]) } else { @collect(level - 1, at, is_wanted, edit found) }
  }
}

// Returns the items whose boxes reach into a counterclockwise triangle. Its edges are tested as
// well as its box, since a design's triangles are often long and thin.
pub fn BoxTree.find_in_triangle(self, corners: [Point; 3]) -> List<Int> {
  [a, b, c] = corners
  bounds = Bounds.around(corners)
  @find(
    box => box.meets(bounds)
      and box.reaches_left_of(a, b)
      and box.reaches_left_of(b, c)
      and box.reaches_left_of(c, a)
  )
}
