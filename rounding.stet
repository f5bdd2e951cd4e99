// Rounds a column of the zone table to whole units, so that it adds up to its rounded total.

part proofs/rounding

// A column in whole units.
pub data Rounded { rows: List<Int>, total: Int }

// Says that `whole` is `amount / unit` to the nearest whole number, with a half going up.
pub spec fn is_nearest(whole: Int, amount: Int, unit: Int) -> Bool {
  -unit < 2 * (whole * unit - amount) <= unit
}

// Says that `whole` is `amount / unit` rounded up or down, so it's exact if that's a whole number.
pub spec fn is_adjacent(whole: Int, amount: Int, unit: Int) -> Bool {
  -unit < whole * unit - amount < unit
}

pub fn round_nearest(amount: i128, unit: i128) -> Int {
  require amount >= 0, unit > 0
  claim is_nearest(result, amount, unit)

  Int((2 * amount + unit) / (2 * unit))
}

// The sum of the figures that are in one phase. The two lists have an item for each row.
pub spec fn subtotal(figures: [Int], phases: [Int], phase: Int) -> Int {
  range_list(0, figures.size).sum(i => if phases.get(i) == phase { figures[i] } else { 0 })
}

// Says that each phase's rows add up to its own amount, rounded up or down.
pub spec fn rounds_phases(rows: [Int], amounts: [Int], phases: [Int], unit: Int) -> Bool {
  every phase: Int {
    is_adjacent(subtotal(rows, phases, phase), subtotal(amounts, phases, phase), unit)
  }
}

// Says that the first of two rounded figures has been given any unit that it has the better right
// to, by a larger fraction, or by the same one and a lower number. A loss is an amount less its
// figure, so two only differ by a whole unit or more if one figure went up and the other down.
spec fn has_its_due(loss: Int, other_loss: Int, is_lower: Bool, unit: Int) -> Bool {
  loss - other_loss < unit or (loss - other_loss == unit and not is_lower)
}

// Says that no phase is passed over for a spare unit, and no row among those of its own phase.
spec fn is_by_fractions(rows: [Int], amounts: [Int], phases: [Int], unit: Int) -> Bool {
  (every a in phases {
    every b in phases {
      has_its_due(
        subtotal(amounts, phases, a) - subtotal(rows, phases, a) * unit,
        subtotal(amounts, phases, b) - subtotal(rows, phases, b) * unit,
        a < b,
        unit,
      )
    }
  })
    and rows.size == phases.size
    and amounts.size == phases.size
    and every i in 0..phases.size {
      every j in 0..phases.size {
        if phases[i] == phases[j] {
          has_its_due(amounts[i] - rows[i] * unit, amounts[j] - rows[j] * unit, i < j, unit)
        }
      }
    }
}

// Rounds by the largest remainder method. Each amount is rounded down, and the units that the total
// still lacks go to those that lost the most, or to the earlier of two that lost the same.
//
// That alone could give one phase's rows all of those units. So each phase is first given the whole
// units that its own rows lost, and after that at most one more. It changes no row unless some
// phase would have been off by a whole unit.
pub fn round_column(amounts: [i128], phases: [Int], unit: i128) -> Rounded {
  require unit > 0, phases.size == amounts.size, every amount in amounts { amount >= 0 }
  claim result.rows.size == amounts.size
  claim result.rows.sum() == result.total
  claim is_nearest(result.total, amounts.sum(), unit)
  claim every i, amount in amounts { is_adjacent(result.rows[i], amount, unit) }
  claim rounds_phases(result.rows, amounts, phases, unit)
  claim is_by_fractions(result.rows, amounts, phases, unit)

  total = round_nearest(amounts.sum(), unit)
  var draft = Draft(amounts, phases, unit)
  by_loss = largest_first(draft.losses)
  proof losses_add_up(draft)
  draft.raise(by_loss, least_loss: unit, total: total)
  proof phases_are_made_up(draft, total)
  draft.raise(by_loss, least_loss: 1, total: total)
  proof is_finished(draft, total)
  Rounded { rows: take draft.rows, total }
}

// A column that's on its way to its total. A loss is what rounding has taken from an amount, and is
// negative once that has been rounded up.
data Draft {
  amounts: [i128],
  phases: [Int],
  unit: i128,
  rows: List<Int>,
  losses: List<i128>,
  phase_losses: Map<Int, i128>,
}

// Rounds every amount down.
fn Draft.new(amounts: [i128], phases: [Int], unit: i128) -> Draft {
  proved require unit > 0 and phases.size == amounts.size
  proved require every amount in amounts { amount >= 0 }
  claim result.amounts == amounts and result.phases == phases and result.unit == unit
  claim result.is_sound() and every lost in result.losses { lost >= 0 }
  claim result.has_no_phase_below(0)

  var rows = List<Int>(), losses = List<i128>(), phase_losses = Map<Int, i128>()
  for at, amount in amounts {
    invariant rows.size == at and losses.size == at
    invariant every i in 0..at {
      0 <= losses[i] < unit and rows[i] * unit + losses[i] == amounts[i]
    }

    invariant phase_losses.values().sum() == losses.sum()
    invariant every phase: Int {
      (phase_losses.get(phase) else 0) == subtotal(losses, phases, phase)
    }

    lost = amount % unit
    rows.push(Int(amount / unit))
    losses.push(lost)
    phase_losses.get_or_insert(phases[at], 0) += lost
  }

  Draft { amounts, phases, unit, rows, losses, phase_losses }
}

// Returns the positions of the rows that lost anything. Two that lost the same stay in order.
fn largest_first(losses: [i128]) -> List<Int> {
  claim every at in result { 0 <= at < losses.size }
  claim every at, lost in losses { lost <= 0 or result.has(at) }

  List.filled_by(losses.size, at => at).filter(at => losses[at] > 0).sorted_by(at => -losses[at])
}

// Rounds rows up in this order, until they reach the total. It passes over those whose phase has
// less than `least_loss` left to make up.
fn Draft.raise(edit self, order: [Int], least_loss: i128, total: Int) {
  proved require @is_sound() and @rows.sum() <= total and least_loss > 0
  proved require @has_no_phase_below(least_loss - @unit)
  proved require every at in order { 0 <= at < @losses.size }
  proved require every at, lost in @losses { lost <= 0 or order.has(at) }
  claim @amounts == old @amounts and @phases == old @phases and @unit == old @unit
  claim @is_sound() and @rows.sum() <= total
  claim every at, lost in @losses { lost <= (old @losses)[at] }
  claim @has_no_phase_below(least_loss - @unit)
  claim if (old self).has_less_than(@unit) { @has_less_than(@unit) }
  claim @rows.sum() == total or @has_less_than(least_loss)

  var spare = total - @rows.sum()
  for done, at in order {
    invariant @amounts == old @amounts and @phases == old @phases and @unit == old @unit
    invariant @is_sound() and spare == total - @rows.sum() and spare >= 0
    invariant every i, lost in @losses { lost <= (old @losses)[i] }
    invariant @has_no_phase_below(least_loss - @unit)
    invariant every phase: Int { @loss(phase) <= (old self).loss(phase) }
    invariant spare == 0
      or every i in order[..done] { @losses[i] <= 0 or @loss(@phases[i]) < least_loss }

    edit phase_loss = @phase_losses.get(@phases[at]) else panic("every phase has a loss")
    if spare > 0 and @losses[at] > 0 and phase_loss >= least_loss {
      proof changing_one(@losses, @phases, at, @losses[at] - @unit)
      @rows[at] += 1
      @losses[at] -= @unit
      phase_loss -= @unit
      spare -= 1
    }
  }

  prove if spare > 0 { @has_less_than(least_loss) } by { none_is_passed_over(self, least_loss) }
}
