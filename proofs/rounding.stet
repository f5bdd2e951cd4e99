// Why handing out units in two rounds leaves the rows, the phases and the total all within a unit.

part of rounding

spec fn Draft.loss(self, phase: Int) -> Int { @phase_losses.get(phase) else 0 }

// Says that the losses are true, and that no row is off by a whole unit.
spec fn Draft.is_sound(self) -> Bool {
  @unit > 0
    and @rows.size == @amounts.size
    and @losses.size == @amounts.size
    and @phases.size == @amounts.size
    and (every i, lost in @losses {
      -@unit < lost < @unit and @rows[i] * @unit + lost == @amounts[i]
    })
    and @phase_losses.values().sum() == @losses.sum()
    and every phase: Int { @loss(phase) == subtotal(@losses, @phases, phase) }
}

spec fn Draft.has_less_than(self, most: Int) -> Bool {
  every phase: Int { @loss(phase) < most }
}

spec fn Draft.has_no_phase_below(self, least: Int) -> Bool {
  every phase: Int { @loss(phase) >= least }
}

proof fn changing_one(figures: [Int], phases: [Int], at: Int, figure: Int) {
  require 0 <= at < figures.size
  claim every phase: Int {
    subtotal(figures.with_item_at(at, figure), phases, phase)
      == subtotal(figures, phases, phase)
        + if phases.get(at) == phase { figure - figures[at] } else { 0 }
  }
}

proof fn sums_make_amounts(rows: [Int], losses: [Int], amounts: [Int], unit: Int) {
  require rows.size == amounts.size and losses.size == amounts.size
  require every i, amount in amounts { rows[i] * unit + losses[i] == amount }
  claim rows.sum() * unit + losses.sum() == amounts.sum()

  last = amounts.size - 1
  if last >= 0 {
    sums_make_amounts(rows[..last], losses[..last], amounts[..last], unit)
  }
}

proof fn losses_add_up(draft: Draft) {
  require draft.is_sound()
  claim draft.rows.sum() * draft.unit + draft.losses.sum() == draft.amounts.sum()

  sums_make_amounts(draft.rows, draft.losses, draft.amounts, draft.unit)
}

proof fn phase_losses_add_up(draft: Draft, phase: Int) {
  require draft.is_sound()
  claim subtotal(draft.rows, draft.phases, phase) * draft.unit + draft.loss(phase)
    == subtotal(draft.amounts, draft.phases, phase)

  sums_make_amounts(
    in_phase(draft.rows, draft.phases, phase),
    in_phase(draft.losses, draft.phases, phase),
    in_phase(draft.amounts, draft.phases, phase),
    draft.unit,
  )
}

// The figures that are in one phase, with 0 in place of the others.
spec fn in_phase(figures: [Int], phases: [Int], phase: Int) -> [Int] {
  range_list(0, figures.size).map(i => if phases.get(i) == phase { figures[i] } else { 0 })
}

// A phase that has anything left to make up has a row that could still be rounded up.
proof fn none_is_passed_over(draft: Draft, least_loss: Int) {
  require draft.is_sound() and least_loss > 0
  require every i, lost in draft.losses { lost <= 0 or draft.loss(draft.phases[i]) < least_loss }
  claim draft.has_less_than(least_loss)
}

// The first round can't run out of units while a phase still lacks a whole one.
proof fn phases_are_made_up(draft: Draft, total: Int) {
  require draft.is_sound() and draft.has_no_phase_below(0)
  require is_nearest(total, draft.amounts.sum(), draft.unit)
  require draft.rows.sum() == total or draft.has_less_than(draft.unit)
  claim draft.has_less_than(draft.unit)

  losses_add_up(draft)
}

// The second round can't end with units to spare, since no phase would have lost anything.
proof fn is_finished(draft: Draft, total: Int) {
  require draft.is_sound() and draft.has_no_phase_below(1 - draft.unit)
  require draft.has_less_than(draft.unit)
  require is_nearest(total, draft.amounts.sum(), draft.unit) and draft.rows.sum() <= total
  require draft.rows.sum() == total or draft.has_less_than(1)
  claim draft.rows.sum() == total
  claim every phase: Int {
    is_adjacent(
      subtotal(draft.rows, draft.phases, phase),
      subtotal(draft.amounts, draft.phases, phase),
      draft.unit,
    )
  } by {
    phase_losses_add_up(draft, phase)
  }

  losses_add_up(draft)
}
