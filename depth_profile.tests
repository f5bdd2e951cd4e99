import ./grid { Point }
import ./polygon { Corner }

// A piece that's one step square and starts at x = `west`, with its depths in hundredths.
fn unit_piece(west: Int, west_depth: Int, east_depth: Int) -> Polygon {
  corners = [
    (west, 0, west_depth),
    (west + 1, 0, east_depth),
    (west + 1, 1, east_depth),
    (west, 1, west_depth),
  ]
  Polygon.of(corners.map(((x, y, depth)) => {
    Corner { point: Point { x, y }, depth: depth * steps_per_hundredth }
  }))
}

test "the guess for a finely divided slope is the raise that's just below its balance" {
  // The depth falls from 200 hundredths to -200, under an offset of 0.3 of one.
  var profile = DepthProfile(10_000)
  for x in 0..100 {
    profile.add(unit_piece(x, 200 - 4 * x, 196 - 4 * x), offset: 3000)
  }

  (fill_factor, guess) = each((1.0, -1), (1.44, -19), (0.5, 34))
  expect profile.guess(0.0, fill_factor) == guess
}

test "the guess allows for the ground that doesn't move, and stays within reach" {
  var profile = DepthProfile(50)
  profile.add(unit_piece(0, 300, 300), offset: 0)
  hundredth = 6.0 * steps_per_hundredth
  (fixed, guess) = each((0.0, 49), (-290.5, 9), (-310.5, -11), (-1000.0, -50))
  expect profile.guess(fixed * hundredth, 2.0) == guess
}
