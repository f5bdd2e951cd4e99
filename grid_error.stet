// How much error to allow for, since the corners of pieces and parts are rounded to the grid.
//
// These three measure different things: a shape's width, the gap between two edges, and the area
// that a facet loses. One can't stand in for another without changing some answers.

import ./grid { Point }
import ./polygon { Polygon }

// Says whether a shape is so thin that rounding alone could have made it. That's so if its area is
// no more than a strip a step wide around its edges.
pub fn is_hairline(shape: Polygon) -> Bool {
  double_area = shape.double_area()
  double_area <= 0 or F64(double_area) <= 2.0 * shape.perimeter()
}

// Two edges that were meant to coincide are within this many steps of each other, even with a
// hairline between them.
pub const max_drift = 10

// Returns twice the most area that a triangle's pieces can fall short of it by, when they're meant
// to cover it. Rounding moves their corners by up to half a step east and half a step north.
pub fn max_rounding_loss(corners: [Point; 3]) -> Int {
  [a, b, c] = corners
  [(a, b), (b, c), (c, a)].sum(((p, q)) => (q.x - p.x).abs() + (q.y - p.y).abs())
}
