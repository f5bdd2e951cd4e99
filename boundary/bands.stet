// Divides a piece of the overlay by the grade tolerance, for its boundaries.

import ../parts { Work, split }
import ../polygon { Polygon }

// Ground that counts as one kind of work for boundaries. One that's on grade may still hold earth,
// so unlike a Part, a band can't be tallied.
pub data Band { work: Work, shape: Polygon }

// Takes an offset off a piece's depths, and divides it where they pass the tolerance either way.
pub fn bands(piece: Polygon, offset: Int, tolerance: Int) -> List<Band> {
  require tolerance >= 0

  // There's cut or fill just where some depth passes the tolerance by more than five millionths.
  claim result.any(band => band.work is :cut)
    == piece.corners().any(corner => corner.depth - offset > tolerance + 5)
  claim result.any(band => band.work is :fill)
    == piece.corners().any(corner => corner.depth - offset < -tolerance - 5)

  // Cut is what's still cut with the ground lowered by the tolerance.
  var found = List<Band>()
  (high, beyond) = split(piece, offset + tolerance)
  if high.work is :cut { found.push(Band { work: :cut, shape: high.shape }) }
  rest = if high.work is :cut { beyond else return found } else { high }

  // Fill is what's still fill with the ground raised by it, and all else is on grade.
  (middle, low) = split(rest.shape, -2 * tolerance)
  found.push(Band {
    work: if middle.work is :fill { :fill } else { :on_grade },
    shape: middle.shape,
  })

  if low is some(part) { found.push(Band { work: :fill, shape: part.shape }) }
  found
}
