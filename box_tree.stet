// Finds the few items that are near a triangle or an edge, among millions. The items' boxes are
// sorted along a Hilbert curve, and grouped under ever larger boxes.

part proofs/box_tree

import ./grid { Point, triangle_area, turn }

// A box in plan, which includes its edges.
pub data Bounds { low: Point, high: Point }

pub spec fn Bounds.holds(self, point: Point) -> Bool {
  @low.x <= point.x <= @high.x and @low.y <= point.y <= @high.y
}

spec fn Bounds.contains(self, other: Bounds) -> Bool {
  @low.x <= other.low.x
    and @low.y <= other.low.y
    and other.high.x <= @high.x
    and other.high.y <= @high.y
}

pub fn Bounds.around(points: [Point]) -> Bounds {
  claim every point in points { result.holds(point) }

  var bounds = Bounds { low: points[0], high: points[0] }
  for point in points[1..] { bounds = bounds.union(Bounds { low: point, high: point }) }
  bounds
}

fn Bounds.union(self, other: Bounds) -> Bounds {
  Bounds {
    low: Point { x: min(@low.x, other.low.x), y: min(@low.y, other.low.y) },
    high: Point { x: max(@high.x, other.high.x), y: max(@high.y, other.high.y) },
  }
}

pub fn Bounds.widened(self, margin: Int) -> Bounds {
  Bounds {
    low: Point { x: @low.x - margin, y: @low.y - margin },
    high: Point { x: @high.x + margin, y: @high.y + margin },
  }
}

pub fn Bounds.meets(self, other: Bounds) -> Bool {
  // Other claims take facets to be apart if their boxes don't meet, which needs this.
  claim result or every point: Point { not (@holds(point) and other.holds(point)) }

  (@low.x <= other.high.x)
    & (other.low.x <= @high.x)
    & (@low.y <= other.high.y)
    & (other.low.y <= @high.y)
}

// Returns the corner that's farthest to the left of the line from a to b.
fn Bounds.leftmost(self, a: Point, b: Point) -> Point {
  Point { x: if b.y < a.y { @high.x } else { @low.x }, y: if b.x > a.x { @high.y } else { @low.y } }
}

// What a search looks for, which is a box, or a counterclockwise triangle in its box. A triangle's
// edges are tested too, since a design's triangles are often long and thin.
pub data Region { bounds: Bounds, triangle: [Point; 3]? = none }

pub spec fn Region.reaches(self, box: Bounds) -> Bool {
  box.meets(@bounds)
    and if @triangle is some([a, b, c]) {
      box.is_partly_left(a, b) and box.is_partly_left(b, c) and box.is_partly_left(c, a)
    }
}

pub spec fn Bounds.is_partly_left(self, a: Point, b: Point) -> Bool {
  triangle_area(a, b, @leftmost(a, b)) > 0
}

fn Region.wants(self, box: Bounds) -> Bool {
  claim result == @reaches(box)

  if not box.meets(@bounds) { return false }
  [a, b, c] = @triangle else return true
  turn(a, b, box.leftmost(a, b)) > 0
    and turn(b, c, box.leftmost(b, c)) > 0
    and turn(c, a, box.leftmost(c, a)) > 0
}

const fanout = 8

pub type BoxTree {
  // The items' positions, in an order that keeps neighbors together.
  pub readonly order: List<Int>,
  // The first level has the items' boxes in that order. A box in any other covers `fanout` boxes of
  // the level before, and the last level has no more than that.
  levels: List<List<Bounds>>,
  // The items' boxes as they were given.
  pub readonly boxes: ProofOnly<List<Bounds>>,
}
  // The order has every item once.
  claim is_permutation(@order, range_list(0, @boxes.size))
  claim @order.size == @boxes.size and every item in @order { 0 <= item < @boxes.size }
  claim is_stacked(@levels) and @levels[@levels.size - 1].size <= fanout
  claim @levels[0].size == @order.size
    and every at, item in @order { @levels[0][at] == @boxes[item] }

pub fn BoxTree.new(boxes: [Bounds]) -> BoxTree {
  claim result.boxes == boxes

  order = hilbert_order(boxes)
  var levels: List<List<Bounds>> = [order.map(item => boxes[item])]
  spec leaves = levels[0]
  while levels[levels.size - 1].size > fanout {
    invariant is_stacked(levels) and levels[0] == leaves

    levels.push(group_covers(levels[levels.size - 1]))
  }

  BoxTree { order, levels, boxes: proof_only(boxes) }
}

fn group_covers(boxes: [Bounds]) -> List<Bounds> {
  claim is_above(result, boxes)

  List.filled_by(boxes.size.ceil_div(fanout), group => {
    cover(boxes[group * fanout..min((group + 1) * fanout, boxes.size)])
  })
}

fn cover(boxes: [Bounds]) -> Bounds {
  claim every box in boxes { result.contains(box) }

  var bounds = boxes[0]
  for box in boxes[1..] { bounds = bounds.union(box) }
  bounds
}

// A key has this many bits of each coordinate, so that it fits in an Int.
const key_bits = 31

fn hilbert_order(boxes: [Bounds]) -> List<Int> {
  claim is_permutation(result, range_list(0, boxes.size))

  if boxes.is_empty() { return [] }

  Bounds { low, high } = cover(boxes)
  shift = max(max(high.x - low.x, high.y - low.y).bit_width() - key_bits, 0)
  var keyed = List.filled_by(boxes.size, item => {
    x = (boxes[item].low.x + boxes[item].high.x) / 2 - low.x
    y = (boxes[item].low.y + boxes[item].high.y) / 2 - low.y
    (hilbert_key(x >> shift, y >> shift), item)
  })

  prove keyed.map(((_, item)) => item) == range_list(0, boxes.size)
  keyed.sort_by_int(((key, _)) => key)
  keyed.map(((_, item)) => item)
}

// Returns how far along the curve a cell is. The curve never jumps, so any run of it has a small
// box.
fn hilbert_key(column: Int, row: Int) -> Int {
  var x = column, y = row, key = 0
  for bit in reverse 0..key_bits {
    (east, north) = ((x >> bit) & 1, (y >> bit) & 1)
    key = key * 4 + ((3 * east) ^ north)

    // The curve is mirrored in the two southern quarters. Masks do that without a branch.
    south = north - 1
    mirror = ((x ^ y) & south) ^ (south & -east)
    (x, y) = (x ^ mirror, y ^ mirror)
  }

  key
}

// Returns the positions of the items whose boxes the region reaches.
pub fn BoxTree.find(self, region: Region) -> List<Int> {
  // It misses none of them, and gives none twice.
  claim result == @wanted(region, 0, @order.size)

  var found = List<Int>()
  @collect(@levels.size - 1, 0, region, edit found)
  proof top_covers_all(self)
  found
}

// The items that the region reaches, in a stretch of the order.
pub spec fn BoxTree.wanted(self, region: Region, from: Int, to: Int) -> [Int] {
  require 0 <= from <= to

  @order[min(from, @order.size)..min(to, @order.size)].filter(item => @is_reached(region, item))
}

pub spec fn BoxTree.is_reached(self, region: Region, item: Int) -> Bool {
  @boxes.get(item) is some(box) and region.reaches(box)
}

fn BoxTree.collect(self, level: Size, group: Int, region: Region, edit found: List<Int>) {
  proved require level < @levels.size and 0 <= group * fanout <= @levels[level].size
  spec start = first_leaf(level, group * fanout)
  claim found == old found + @wanted(region, start, first_leaf(level, (group + 1) * fanout))

  boxes = @levels[level]
  end = min((group + 1) * fanout, boxes.size)
  for at in group * fanout..end {
    invariant found == old found + @wanted(region, start, first_leaf(level, at))

    proof stretches_join(self, region, start, first_leaf(level, at), first_leaf(level, at + 1))
    if not region.wants(boxes[at]) {
      proof nothing_under(self, region, level, at)
      continue
    }

    // allow(may-not-terminate): each call goes down a level, and a billion items have ten levels.
    if level == 0 { found.push(@order[at]) } else { @collect(level - 1, at, region, edit found) }
  }

  proof level_covers_all(@levels, level)
}
