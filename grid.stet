// Plan geometry on a grid of millionths of a unit. Points are whole numbers of steps, so the side
// of a line that a point is on is known exactly.

pub const steps_per_unit = 1_000_000
pub const steps_per_hundredth = steps_per_unit / 100

pub data Point { x: Int, y: Int }

// Twice the area that a line from the origin sweeps counterclockwise, as its end goes from a to b.
pub spec fn sweep(a: Point, b: Point) -> Int { a.x * b.y - a.y * b.x }

// Twice a triangle's area by the shoelace formula, which is negative if it runs clockwise.
pub spec fn triangle_area(a: Point, b: Point, c: Point) -> Int {
  sweep(a, b) + sweep(b, c) + sweep(c, a)
}

// The distance between two points along the grid's lines.
pub spec fn steps_between(a: Point, b: Point) -> Int { (b.x - a.x).abs() + (b.y - a.y).abs() }

// Returns twice the area of the triangle a, b, c. It's positive if c is to the left of the line
// from a to b, and negative if it's to the right.
pub fn turn(a: Point, b: Point, c: Point) -> i128 {
  claim result == triangle_area(a, b, c)

  i128(b.x - a.x) * (c.y - a.y) - i128(b.y - a.y) * (c.x - a.x)
}

pub fn distance(a: Point, b: Point) -> F64 {
  (dx, dy) = (F64(b.x - a.x), F64(b.y - a.y))
  (dx * dx + dy * dy).sqrt()
}

// Returns the whole number of steps that's nearest to a length between two points of the grid.
pub fn nearest(steps: F64) -> Int {
  steps.round().to_int() else panic("a length on the grid fits in an Int")
}

// Returns the grid point that's nearest to `fraction` of the way from a to b.
pub fn between(a: Point, b: Point, fraction: F64) -> Point {
  Point { x: a.x + nearest(F64(b.x - a.x) * fraction), y: a.y + nearest(F64(b.y - a.y) * fraction) }
}

// Returns a length in the meshes' unit as a whole number of steps.
pub fn to_steps(length: F64) -> Int { nearest(length * steps_per_unit) }

// A length to the nearest millionth.
pub spec fn in_steps(length: F64) -> Int { (length * 1e6).round().to_int() else 0 }
