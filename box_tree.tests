import random

fn random_point(edit rng: random.Rng, low: Int, high: Int) -> Point {
  Point { x: low + rng.below(high - low), y: low + rng.below(high - low) }
}

test "a tree of any size finds the boxes that a plain search does" (seed: u32) {
  var rng = random.new(seed)
  reach = each(10, 100_000_000_000_000)
  boxes = List.filled_by(each(0, 1, 8, 9, 64, 65, 600), _ => {
    Bounds.around([random_point(edit rng, -reach, reach), random_point(edit rng, -reach, reach)])
  })

  point = random_point(edit rng, -reach, reach)
  expected = List.filled_by(boxes.size, i => i).filter(i => {
    boxes[i].low.x <= point.x <= boxes[i].high.x and boxes[i].low.y <= point.y <= boxes[i].high.y
  })

  expect BoxTree(boxes).find(Region { bounds: Bounds.around([point]) }).sorted() == expected
}

test "a thin triangle finds only the cells that it passes through" {
  cells = List.filled_by(100, i => Bounds {
    low: Point { x: i % 10 * 10, y: i / 10 * 10 },
    high: Point { x: i % 10 * 10 + 10, y: i / 10 * 10 + 10 },
  })

  sliver = [Point { x: 1, y: 1 }, Point { x: 39, y: 38 }, Point { x: 39, y: 39 }]
  region = Region { bounds: Bounds.around(sliver), triangle: sliver }
  expect BoxTree(cells).find(region).sorted() == [0, 1, 11, 12, 22, 23, 33]
}

test "the curve steps from each cell to a neighbor" {
  path = List.filled_by(256, i => (i % 16, i / 16)).sorted_by(((x, y)) => hilbert_key(x, y))
  for i in 1..path.size {
    expect (path[i].0 - path[i - 1].0).abs() + (path[i].1 - path[i - 1].1).abs() == 1
  }
}
