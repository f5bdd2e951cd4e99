test "the side of a line is exact, even one step from a line across the whole range" {
  far = 100_000_000 * steps_per_unit
  (a, b) = (Point { x: -far, y: -far }, Point { x: far, y: far })
  expect turn(a, b, Point { x: far - 1, y: far - 1 }) == 0
  expect turn(a, b, Point { x: far - 1, y: far }) == 2 * far
  expect turn(a, b, Point { x: far, y: far - 1 }) == -2 * far
}

test "a point between two others is rounded to the grid" {
  (a, b) = (Point { x: 10, y: 10 }, Point { x: 13, y: 6 })
  expect distance(a, b) == 5.0
  expect between(a, b, 0.0) == a and between(a, b, 1.0) == b
  expect between(a, b, 0.3) == Point { x: 11, y: 9 }
}
