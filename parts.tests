import ./grid { Point }

// A square that's 120 steps wide, with these depths counterclockwise from its southwest corner.
fn square(depths: [Int; 4]) -> Polygon {
  var piece = Polygon()
  for i, (x, y) in [(0, 0), (120, 0), (120, 120), (0, 120)] {
    piece.push(Corner { point: Point { x, y }, depth: depths[i] })
  }

  piece
}

// Returns the work, area and volume of each part.
fn measures(depths: [Int; 4], topsoil_depth: Int = 0) -> List<(Work, Int, Int)> {
  (first, second) = split(square(depths), topsoil_depth)
  var parts: List<Part> = [first]
  if second is some(part) { parts.push(part) }
  parts.map(part => (part.work, Int(part.shape.double_area() / 2), Int(part.sixfold_volume() / 6)))
}

test "a piece that's all on one side of grade stays whole" {
  expect measures([10, 10, 10, 10]) == [(:cut, 14_400, 144_000)]
  expect measures([0, 0, -10, -10]) == [(:fill, 14_400, 72_000)]
  expect measures([0, 0, 0, 0]) == [(:on_grade, 14_400, 0)]
}

test "equal cut and fill in one piece don't cancel" {
  expect measures([10, -10, -10, 10]) == [(:cut, 7200, 36_000), (:fill, 7200, 36_000)]
}

test "a piece can be split through its corners, or lose just one" {
  expect measures([0, 30, 0, -30]) == [(:cut, 7200, 72_000), (:fill, 7200, 72_000)]
  expect measures([-30, 30, 90, 30]) == [(:cut, 12_600, 450_000), (:fill, 1800, 18_000)]
}

test "stripping topsoil lessens cut, and can turn it into fill" {
  expect measures([30, 30, 30, 30], 10) == [(:cut, 14_400, 288_000)]
  expect measures([30, 30, 30, 30], 30) == [(:on_grade, 14_400, 0)]
  expect measures([30, 30, 30, 30], 40) == [(:fill, 14_400, 144_000)]
}

test "a depth of five steps is on grade, and one of six isn't" {
  expect measures([5, -5, -5, 5]) == [(:on_grade, 14_400, 0)]
  expect measures([6, 6, 6, 6]) == [(:cut, 14_400, 86_400)]
  expect measures([-6, -6, -6, -6]) == [(:fill, 14_400, 86_400)]
}

test "the parts cover the piece once, even if the tolerance has put a whole edge on grade" {
  expect measures([-3, 3, 9, -9]).sum(((_, area, _)) => area) == 14_400
}

test "a corner that's on grade between two in cut is only in the cut, wherever the piece starts" {
  parts = measures(each([6, 5, 6, -6], [5, 6, -6, 6], [6, -6, 6, 5], [-6, 6, 5, 6]))
  expect parts.map(((work, area, _)) => (work, area)) == [(:cut, 12_600), (:fill, 1800)]
}

test "the pieces on both sides of an edge split it at one point, though that's between two steps" {
  in_cut = Corner { point: Point { x: 0, y: 0 }, depth: 10 }
  in_fill = Corner { point: Point { x: 121, y: 0 }, depth: -10 }
  north = Corner { point: Point { x: 0, y: 100 }, depth: each(10, -10) }
  south = Corner { point: Point { x: 0, y: -100 }, depth: each(10, -10) }
  for corners in [[in_cut, in_fill, north], [in_fill, in_cut, south]] {
    (cut, fill) = split(Polygon.of(corners), 0)
    for part in [cut, fill else panic("it has both")] {
      expect part.shape.corners().has(Corner { point: Point { x: 61, y: 0 }, depth: 0 })
    }
  }
}
