// Why sharing a total twice leaves the rows, the phases and the total all within a unit.

part of rounding

// Says that the figures add up to the total, and are the amounts rounded by their fractions.
spec fn is_shared(figures: [Int], total: Int, amounts: [Int], unit: Int) -> Bool {
  figures.size == amounts.size
    and figures.sum() == total
    and (every i, amount in amounts { is_adjacent(figures[i], amount, unit) })
    and every i in 0..amounts.size {
      every j in 0..amounts.size {
        has_its_due(amounts[i] - figures[i] * unit, amounts[j] - figures[j] * unit, i < j, unit)
      }
    }
}

// There are never more spare units than amounts that lost anything.
proof fn has_room(losses: [Int], unit: Int) {
  require every lost in losses { 0 <= lost < unit }
  claim 0 <= losses.sum() <= losses.count(lost => lost > 0) * unit

  if losses.size > 0 { has_room(losses[..losses.size - 1], unit) }
}

// The group's own figures, out of a whole column.
spec fn Group.pick(self, column: [Int]) -> [Int] { @places.map(at => column.get(at) else 0) }

spec fn Group.is_within(self, size: Int) -> Bool {
  (every at in @places { 0 <= at < size }) and every j in 0..@places.size {
    every i in 0..j { @places[i] < @places[j] }
  }
}

spec fn places_of(phase: Int, phases: [Int]) -> [Int] {
  claim every at in result { 0 <= at < phases.size }
  claim every j in 0..result.size {
    every i in 0..j { result[i] < result[j] }
  }

  range_list(0, phases.size).filter(at => phases[at] == phase)
}

// Says that there's a group for each phase, in order, with all of that phase's places.
spec fn are_groups_of(groups: [Group], phases: [Int]) -> Bool {
  (every phase in phases { groups.any(group => group.phase == phase) })
    and (every group in groups { phases.has(group.phase) })
    and (every group in groups {
      group.places == places_of(group.phase, phases) and group.is_within(phases.size)
    })
    and every j in 0..groups.size {
      every i in 0..j { groups[i].phase < groups[j].phase }
    }
}

proof fn one_group_has_it(groups: [Group], phase: Int, figure: Int) {
  require every j in 0..groups.size {
    every i in 0..j { groups[i].phase < groups[j].phase }
  }

  claim groups.sum(group => if group.phase == phase { figure } else { 0 })
    == if groups.any(group => group.phase == phase) { figure } else { 0 }

  if groups.size > 0 { one_group_has_it(groups[..groups.size - 1], phase, figure) }
}

proof fn subtotals_add_up(groups: [Group], phases: [Int], column: [Int]) {
  require are_groups_of(groups, phases) and column.size <= phases.size
  claim groups.sum(group => subtotal(column, phases, group.phase)) == column.sum()
  decreases column.size

  last = column.size - 1
  if last >= 0 {
    subtotals_add_up(groups, phases, column[..last])
    one_group_has_it(groups, phases[last], column[last])
    prove every group in groups {
      subtotal(column, phases, group.phase)
        == subtotal(column[..last], phases, group.phase)
          + if group.phase == phases[last] { column[last] } else { 0 }
    }
  }
}

proof fn groups_add_up(groups: [Group], phases: [Int], column: [Int]) {
  require are_groups_of(groups, phases) and column.size == phases.size
  claim every group in groups {
    group.pick(column).sum() == subtotal(column, phases, group.phase)
  }

  claim groups.sum(group => group.pick(column).sum()) == column.sum()

  subtotals_add_up(groups, phases, column)
}

proof fn is_shared_twice(
  groups: [Group],
  phases: [Int],
  amounts: [Int],
  figures: [Int],
  rows: [Int],
  total: Int,
  unit: Int,
) {
  require unit > 0 and are_groups_of(groups, phases)
  require amounts.size == phases.size and rows.size == phases.size
  require is_shared(figures, total, groups.map(group => group.pick(amounts).sum()), unit)
  require every n, group in groups {
    is_shared(group.pick(rows), figures[n], group.pick(amounts), unit)
  }

  claim rows.sum() == total
  claim every i, amount in amounts { is_adjacent(rows[i], amount, unit) }
  claim rounds_phases(rows, amounts, phases, unit)
  claim is_by_fractions(rows, amounts, phases, unit)

  groups_add_up(groups, phases, amounts)
  groups_add_up(groups, phases, rows)
  prove groups.map(group => group.pick(rows).sum()) == figures

  prove every i in 0..phases.size {
    every j in 0..phases.size {
      if phases[i] == phases[j] {
        has_its_due(amounts[i] - rows[i] * unit, amounts[j] - rows[j] * unit, i < j, unit)
      }
    }
  } by {
    n = groups.find_where(group => group.phase == phases[i]) else 0
    if phases[i] == phases[j] {
      rows_have_their_due(groups[n], amounts, figures[n], rows, unit, i, j)
    }
  }
}

proof fn rows_have_their_due(
  group: Group,
  amounts: [Int],
  figure: Int,
  rows: [Int],
  unit: Int,
  i: Int,
  j: Int,
) {
  require rows.size == amounts.size and group.is_within(rows.size)
  require is_shared(group.pick(rows), figure, group.pick(amounts), unit)
  require group.places.has(i) and group.places.has(j)
  claim has_its_due(amounts[i] - rows[i] * unit, amounts[j] - rows[j] * unit, i < j, unit)
}
