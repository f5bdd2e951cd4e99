import ../grid { Point }
import ../polygon { Corner }

// Returns the work and area of each band of a piece whose depth is `depth_at` each corner.
fn areas(points: [(Int, Int)], tolerance: Int, depth_at: fn(Int, Int) -> Int) -> List<(Work, Int)> {
  // Each depth is what's left under 7 steps of topsoil.
  corners = points.map(((x, y)) => Corner { point: Point { x, y }, depth: depth_at(x, y) + 7 })
  bands(Polygon.of(corners), 7, tolerance)
    .map(band => (band.work, Int(band.shape.double_area() / 2)))
}

const square = [(0, 0), (100, 0), (100, 100), (0, 100)]

test "level ground is on grade up to five steps past the tolerance, however small that is" {
  tolerance = each(0, 1, 3, 5, 6, 1_000_000)
  depth = each(0, tolerance, tolerance + 5) * each(1, -1)
  expect areas(square, tolerance, (_, _) => depth) == [(:on_grade, 10_000)]
  expect areas(square, tolerance, (_, _) => tolerance + 6) == [(:cut, 10_000)]
  expect areas(square, tolerance, (_, _) => -tolerance - 6) == [(:fill, 10_000)]
}

test "cut and fill begin where the depth passes the tolerance" {
  expect areas(square, 10, (x, _) => 40 - x) == [(:cut, 3000), (:on_grade, 2000), (:fill, 5000)]
  expect areas(square, 10, (x, _) => x) == [(:cut, 9000), (:on_grade, 1000)]
  expect areas(square, 10, (x, _) => -x) == [(:on_grade, 1000), (:fill, 9000)]
  expect areas(square, 10, (x, _) => x + 10) == [(:cut, 10_000)]
  expect areas(square, 10, (x, _) => -x - 10) == [(:fill, 10_000)]
}

test "a hexagon that loses two opposite corners leaves a band with eight" {
  hexagon = [(-200, 0), (-100, -100), (100, -100), (200, 0), (100, 100), (-100, 100)]
  expect areas(hexagon, 150, (x, _) => x) == [(:cut, 2500), (:on_grade, 55_000), (:fill, 2500)]
}
