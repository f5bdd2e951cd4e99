// Finds the raise that balances a site. Raises are in hundredths here.
//
// A site's surplus is its cut less its fill needed, which falls as the raise grows. Each trial lays
// the moving zones over the ground again, since keeping their pieces could take gigabytes. So the
// search starts from a guess, and usually needs only one.

part of site

// Six times the volumes, in grid steps.
data Earth { cut: i128 = 0, fill: i128 = 0 }

fn Earth.plus(self, other: Earth) -> Earth {
  Earth { cut: @cut + other.cut, fill: @fill + other.fill }
}

fn Earth.surplus(self, factor: FillFactor) -> i128 { @cut - factor.needed_for(@fill) }

fn earth_in(piece: Polygon, layers: Layers) -> Earth {
  claim result.cut == piece_amount(piece, layers, :cut)
  claim result.fill == piece_amount(piece, layers, :fill)

  (first, second) = split(piece, layers.offset())
  if first.work is :fill { return Earth { fill: first.sixfold_volume() } }
  Earth {
    cut: first.sixfold_volume(),
    fill: if second is some(part) { part.sixfold_volume() } else { 0 },
  }
}

// Returns the best raise of up to `reach` either way.
fn GridSite.best_raise(self, reach: Int) -> Int {
  proved require 0 <= reach <= 10_000 and @is_whole()
  claim result.abs() <= reach
  claim if not @moves.has(true) { result == 0 }
  claim if @moves_ground() { is_best(result, reach, raise => @surplus(raise)) } else { result == 0 }

  if reach == 0 or not @moves_measured_ground() { return 0 }

  factor = @settings.fill_factor
  (fixed, _) = @earth(false, 0)

  // A trial is of one raise and the next, and looks for the two that the balance lies between.
  var low = -reach, high = reach - 1, trials = 0
  var raise = @depth_profile(reach).guess(F64(fixed.surplus(factor)), factor.to_float())
  loop {
    invariant -reach <= low <= raise <= high < reach
    invariant low == -reach or @surplus(low) > 0
    invariant high == reach - 1 or @surplus(high + 1) < 0

    (lower, upper) = @earth(true, raise)
    (here, above) = (fixed.plus(lower).surplus(factor), fixed.plus(upper).surplus(factor))
    prove here == @surplus(raise) and above == @surplus(raise + 1)
    if here < 0 {
      if raise == low { return raise }
      high = raise - 1
    } else if above > 0 {
      if raise == high { return raise + 1 }
      low = raise + 1
    } else {
      return closer(raise, here, above)
    }

    trials += 1
    raise = if trials < max_aimed_trials and here > above {
      aim(raise, here, above).to_int_clamped(low, high)
    } else {
      low + (high - low) / 2
    }
  }
}

// Aiming takes fewer trials than this, unless the zones are such slivers that rounding misleads it.
// Halving the range takes over then.
const max_aimed_trials = 8

// Returns the raise that's just below the balance, if the surplus goes on falling as it does here.
// That's Newton's method, and a fill factor can only make the rate twice or half what it was.
fn aim(raise: Int, here: i128, above: i128) -> F64 {
  (F64(raise) + F64(here) / F64(here - above)).floor()
}

// Chooses between a raise with a surplus and the next, with a shortage. Rounding depths to the grid
// mustn't break a tie, so they tie if the balance is within half a step of midway between them.
fn closer(raise: Int, here: i128, above: i128) -> Int {
  if (here + above).abs() <= (here - above) / steps_per_hundredth {
    if raise < 0 { raise + 1 } else { raise }
  } else if here < -above {
    raise
  } else {
    raise + 1
  }
}

fn GridSite.moves_measured_ground(self) -> Bool {
  proved require @is_whole()
  claim result == @moves_ground()

  for facet in @design.facets {
    if @moves[facet.index] and is_on_ground(facet, @existing) { return true }
  }

  false
}

fn is_on_ground(facet: Facet, existing: Mesh) -> Bool {
  claim result == any other in existing.facets { shares_ground(facet, other) }

  for below in existing.near(facet) {
    if has_real_piece(facet, existing.facets[below]) { return true }
  }

  false
}

// A zone that only touches the ground may share a hairline with it, which is no reason to move.
fn has_real_piece(design: Facet, existing: Facet) -> Bool {
  claim if result {
    not design.excludes(existing) and not existing.excludes(design)
  }

  piece = shared_piece(design, existing) else return false
  not is_hairline(piece)
}

fn GridSite.depth_profile(self, reach: Int) -> DepthProfile {
  var profile = DepthProfile(reach)
  for at in @design.tree.order {
    facet = @design.facets[at]
    if not @moves[facet.index] { continue }

    for below in @existing.near(facet) {
      piece = shared_piece(facet, @existing.facets[below]) else continue
      profile.add(piece, @layers[facet.index].offset())
    }
  }

  profile
}

// Returns the earth in the zones that move, or in those that don't, at one raise and at the next.
fn GridSite.earth(self, is_moving: Bool, raise: Int) -> (Earth, Earth) {
  proved require @is_whole() and -10_000 <= raise < 10_000
  claim result.0.cut == @amount(is_moving, raise, :cut)
  claim result.0.fill == @amount(is_moving, raise, :fill)
  claim result.1.cut == @amount(is_moving, raise + 1, :cut)
  claim result.1.fill == @amount(is_moving, raise + 1, :fill)

  var lower = Earth {}, upper = Earth {}
  spec facets = @design.tree.order.map(at => @design.facets[at])
  for done, at in @design.tree.order {
    invariant lower.cut == facets[..done].sum(facet => @share(facet, is_moving, raise, :cut))
    invariant lower.fill == facets[..done].sum(facet => @share(facet, is_moving, raise, :fill))
    invariant upper.cut == facets[..done].sum(facet => @share(facet, is_moving, raise + 1, :cut))
    invariant upper.fill == facets[..done].sum(facet => @share(facet, is_moving, raise + 1, :fill))

    facet = @design.facets[at]
    prove facets[done] == facet
    if @moves[facet.index] != is_moving { continue }

    layers = @layers[facet.index]
    (first, second) = earth_under(facet, layers.raised(raise), layers.raised(raise + 1), @existing)
    lower = lower.plus(first)
    upper = upper.plus(second)
  }

  proof is_every_facet(@design)
  (lower, upper)
}

// Returns a facet's earth at two raises. Finding its pieces is most of the work, so they share
// that.
fn earth_under(facet: Facet, low: Layers, high: Layers, existing: Mesh) -> (Earth, Earth) {
  claim result.0.cut == existing.facets.sum(other => shared_amount(facet, low, other, :cut))
  claim result.0.fill == existing.facets.sum(other => shared_amount(facet, low, other, :fill))
  claim result.1.cut == existing.facets.sum(other => shared_amount(facet, high, other, :cut))
  claim result.1.fill == existing.facets.sum(other => shared_amount(facet, high, other, :fill))

  var lower = Earth {}, upper = Earth {}
  near = existing.near(facet)
  spec others = near.map(below => existing.facets[below])
  for done, below in near {
    invariant lower.cut == others[..done].sum(other => shared_amount(facet, low, other, :cut))
    invariant lower.fill == others[..done].sum(other => shared_amount(facet, low, other, :fill))
    invariant upper.cut == others[..done].sum(other => shared_amount(facet, high, other, :cut))
    invariant upper.fill == others[..done].sum(other => shared_amount(facet, high, other, :fill))

    piece = shared_piece(facet, existing.facets[below]) else continue
    lower = lower.plus(earth_in(piece, low))
    upper = upper.plus(earth_in(piece, high))
  }

  proof only_near_count(near, existing.facets, other => shared_amount(facet, low, other, :cut))
  proof only_near_count(near, existing.facets, other => shared_amount(facet, low, other, :fill))
  proof only_near_count(near, existing.facets, other => shared_amount(facet, high, other, :cut))
  proof only_near_count(near, existing.facets, other => shared_amount(facet, high, other, :fill))
  (lower, upper)
}
