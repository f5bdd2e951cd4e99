// Guesses where a site balances, from how much of its ground lies at each depth. The search only
// starts from the guess, so a poor one costs nothing but time.

import random
import ./grid { steps_per_hundredth, turn }
import ./polygon { Polygon }

// Volumes are six times their size in grid steps, as a Tally's are. This is the ground at some
// depths, with the volume of its cut less its fill, and what each hundredth of a raise takes off
// that.
data Slab { volume: F64 = 0.0, per_hundredth: F64 = 0.0 }

fn Slab.plus(self, other: Slab) -> Slab {
  Slab { volume: @volume + other.volume, per_hundredth: @per_hundredth + other.per_hundredth }
}

fn Slab.volume_at(self, raise: Int) -> F64 { @volume - @per_hundredth * F64(raise) }

pub type DepthProfile {
  reach: Int,
  // One for each hundredth of depth from `-reach` up. The first and the last have all that's
  // beyond.
  slabs: List<Slab>,
  rng: random.Rng,
}

// It covers raises of up to `reach` hundredths either way.
pub fn DepthProfile.new(reach: Int) -> DepthProfile {
  DepthProfile { reach, slabs: List.filled(2 * reach, Slab {}), rng: random.new(0) }
}

// Samples each triangle of a piece at three points, whose mean is its middle. Fixed points would
// err the same way all over a rough site, so they're drawn.
pub fn DepthProfile.add(edit self, piece: Polygon, offset: Int) {
  corners = piece.corners()
  for i in 2..corners.size {
    (a, b, c) = (corners[0], corners[i - 1], corners[i])
    double_area = F64(turn(a.point, b.point, c.point))
    (u, v) = (@rng.float(), @rng.float())
    for (p, q, r) in [(a, b, c), (b, c, a), (c, a, b)] {
      depth = F64(p.depth - offset)
        + max(u, v) * F64(q.depth - p.depth)
        + min(u, v) * F64(r.depth - q.depth)
      edit slab =
        @slabs[(depth / steps_per_hundredth + F64(@reach)).to_int_clamped(0, @slabs.size - 1)]
      slab = slab.plus(Slab {
        volume: double_area * depth,
        per_hundredth: double_area * steps_per_hundredth,
      })
    }
  }
}

// Returns the last raise that seems to leave a surplus, given that of the ground that doesn't move.
// It's from `-reach` to `reach - 1`.
pub fn DepthProfile.guess(self, fixed_surplus: F64, fill_factor: F64) -> Int {
  var all = Slab {}, filled = Slab {}
  for slab in @slabs { all = all.plus(slab) }

  for raise in 1 - @reach..@reach {
    filled = filled.plus(@slabs[raise + @reach - 1])
    surplus = fixed_surplus + all.volume_at(raise) + (fill_factor - 1.0) * filled.volume_at(raise)
    if surplus < 0.0 { return raise - 1 }
  }

  @reach - 1
}
