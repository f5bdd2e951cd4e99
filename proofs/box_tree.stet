// Why a search of the tree finds all that a plain one would.

part of box_tree

// Says that each box of a level is inside its group's box in the next.
spec fn is_above(upper: [Bounds], lower: [Bounds]) -> Bool {
  upper.size == (lower.size + fanout - 1) / fanout
    and every at, box in lower { upper[at / fanout].contains(box) }
}

spec fn is_stacked(levels: [List<Bounds>]) -> Bool {
  levels.size > 0 and every level in 1..levels.size { is_above(levels[level], levels[level - 1]) }
}

// Where the items under a box start in the order.
spec fn first_leaf(level: Int, at: Int) -> Int {
  decreases level
  claim if at >= 0 { result >= 0 }
  claim if at == 0 { result == 0 }

  if level <= 0 { at } else { first_leaf(level - 1, at * fanout) }
}

proof fn leaves_rise(level: Int, a: Int, b: Int) {
  about first_leaf(level, a), first_leaf(level, b)

  require a <= b

  claim first_leaf(level, a) <= first_leaf(level, b)

  decreases level

  if level > 0 { leaves_rise(level - 1, a * fanout, b * fanout) }
}

proof fn level_covers_all(levels: [List<Bounds>], level: Int) {
  require is_stacked(levels), 0 <= level < levels.size
  claim first_leaf(level, levels[level].size) >= levels[0].size
  decreases level

  if level > 0 { level_covers_all(levels, level - 1) }
}

proof fn top_covers_all(tree: BoxTree) {
  claim first_leaf(tree.levels.size - 1, fanout) >= tree.order.size

  level_covers_all(tree.levels, tree.levels.size - 1)
}

proof fn stretches_join(tree: BoxTree, region: Region, a: Int, b: Int, c: Int) {
  require 0 <= a <= b <= c
  claim tree.wanted(region, a, b) + tree.wanted(region, b, c) == tree.wanted(region, a, c)
}

// A box reaches at least as far to the left of a line as any box inside it.
proof fn reaches_farther(outer: Bounds, inner: Bounds, a: Point, b: Point) {
  require outer.contains(inner)

  spec near = inner.leftmost(a, b)
  spec far = outer.leftmost(a, b)
  claim triangle_area(a, b, near) <= triangle_area(a, b, far)
}

pub proof fn is_left_with(box: Bounds, point: Point, a: Point, b: Point) {
  require box.holds(point)
  claim if triangle_area(a, b, point) > 0 { box.is_partly_left(a, b) }
}

proof fn reaches_container(region: Region, outer: Bounds, inner: Bounds) {
  require outer.contains(inner), region.reaches(inner)
  claim region.reaches(outer)

  if region.triangle is some([a, b, c]) {
    reaches_farther(outer, inner, a, b)
    reaches_farther(outer, inner, b, c)
    reaches_farther(outer, inner, c, a)
  }
}

// A region that misses a box misses all of the items under it.
proof fn nothing_under(tree: BoxTree, region: Region, level: Int, at: Int) {
  require 0 <= level < tree.levels.size, 0 <= at < tree.levels[level].size
  require not region.reaches(tree.levels[level][at])
  claim tree.wanted(region, first_leaf(level, at), first_leaf(level, at + 1)).size == 0

  prove every leaf in first_leaf(level, at)..min(first_leaf(level, at + 1), tree.order.size) {
    not tree.is_reached(region, tree.order[leaf])
  } by {
    is_over_leaf(tree.levels, level, at, leaf)
    if region.reaches(tree.levels[0][leaf]) {
      reaches_container(region, tree.levels[level][at], tree.levels[0][leaf])
    }
  }
}

// The box at a level that an item is under.
spec fn ancestor(level: Int, leaf: Int) -> Int {
  decreases level

  if level <= 0 { leaf } else { ancestor(level - 1, leaf) / fanout }
}

proof fn is_under_ancestor(levels: [List<Bounds>], level: Int, leaf: Int) {
  require is_stacked(levels), 0 <= level < levels.size, 0 <= leaf < levels[0].size

  spec at = ancestor(level, leaf)
  claim 0 <= at < levels[level].size and levels[level][at].contains(levels[0][leaf])
  claim first_leaf(level, at) <= leaf < first_leaf(level, at + 1)

  decreases level

  if level > 0 { is_under_ancestor(levels, level - 1, leaf) }
}

proof fn is_over_leaf(levels: [List<Bounds>], level: Int, at: Int, leaf: Int) {
  require is_stacked(levels), 0 <= level < levels.size, 0 <= leaf < levels[0].size
  require 0 <= at < levels[level].size, first_leaf(level, at) <= leaf < first_leaf(level, at + 1)
  claim levels[level][at].contains(levels[0][leaf])

  is_under_ancestor(levels, level, leaf)
}
