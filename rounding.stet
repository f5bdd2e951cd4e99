// Rounds a column of the zone table to whole units, so that it adds up to its rounded total.

part proofs/rounding

// A column in whole units. It has a subtotal for each phase, in order of their numbers.
pub data Rounded { rows: List<Int>, subtotals: List<Int>, total: Int }

// Says that `whole` is `amount / unit` to the nearest whole number, with a half going up.
pub spec fn is_nearest(whole: Int, amount: Int, unit: Int) -> Bool {
  -unit < 2 * (whole * unit - amount) <= unit
}

// Says that `whole` is `amount / unit` rounded up or down, so it's exact if that's a whole number.
pub spec fn is_adjacent(whole: Int, amount: Int, unit: Int) -> Bool {
  -unit < whole * unit - amount < unit
}

pub fn round_nearest(amount: i128, unit: i128) -> Int {
  require amount >= 0, unit > 0
  claim is_nearest(result, amount, unit)

  Int((2 * amount + unit) / (2 * unit))
}

// The sum of the figures that are in one phase. The two lists have an item for each row.
pub spec fn subtotal(figures: [Int], phases: [Int], phase: Int) -> Int {
  range_list(0, figures.size).sum(i => if phases.get(i) == phase { figures[i] } else { 0 })
}

// Says that each phase's rows add up to its own amount, rounded up or down.
pub spec fn rounds_phases(rows: [Int], amounts: [Int], phases: [Int], unit: Int) -> Bool {
  every phase: Int {
    is_adjacent(subtotal(rows, phases, phase), subtotal(amounts, phases, phase), unit)
  }
}

// Says that the rows add up to their phases and to the total, and that none is off by a whole unit.
pub spec fn Rounded.is_rounding_of(self, amounts: [Int], grouping: Grouping, unit: Int) -> Bool {
  @rows.size == amounts.size
    and @rows.sum() == @total
    and @subtotals.sum() == @total
    and @subtotals == grouping.groups.map(group => subtotal(@rows, grouping.phases, group.phase))
    and is_nearest(@total, amounts.sum(), unit)
    and (every i, amount in amounts { is_adjacent(@rows[i], amount, unit) })
    and rounds_phases(@rows, amounts, grouping.phases, unit)
}

// Says that the first of two rounded figures has been given any unit that it has the better right
// to, by a larger fraction, or by the same one and a lower number. A loss is an amount less its
// figure, so two only differ by a whole unit or more if one figure went up and the other down.
spec fn has_its_due(loss: Int, other_loss: Int, is_lower: Bool, unit: Int) -> Bool {
  loss - other_loss < unit or (loss - other_loss == unit and not is_lower)
}

// Says that no phase is passed over for a spare unit, and no row among those of its own phase.
spec fn is_by_fractions(rows: [Int], amounts: [Int], phases: [Int], unit: Int) -> Bool {
  (every a in phases {
    every b in phases {
      has_its_due(
        subtotal(amounts, phases, a) - subtotal(rows, phases, a) * unit,
        subtotal(amounts, phases, b) - subtotal(rows, phases, b) * unit,
        a < b,
        unit,
      )
    }
  })
    and rows.size == phases.size
    and amounts.size == phases.size
    and every i in 0..phases.size {
      every j in 0..phases.size {
        if phases[i] == phases[j] {
          has_its_due(amounts[i] - rows[i] * unit, amounts[j] - rows[j] * unit, i < j, unit)
        }
      }
    }
}

// Shares the rounded total among the phases, and then each phase's figure among its rows.
pub fn round_column(amounts: [i128], grouping: Grouping, unit: i128) -> Rounded {
  spec phases = grouping.phases
  require unit > 0, every amount in amounts { amount >= 0 }
  proved require phases.size == amounts.size
  claim result.is_rounding_of(amounts, grouping, unit)
  claim is_by_fractions(result.rows, amounts, phases, unit)

  total = round_nearest(amounts.sum(), unit)
  groups = grouping.groups
  by_phase: List<i128> = groups.map(group => group.places.sum(at => amounts[at]))
  proof groups_add_up(groups, phases, amounts)
  figures = share(total, by_phase, unit)

  var rows = List.filled(amounts.size, 0)
  for done, group in groups {
    invariant rows.size == amounts.size
    invariant every n in 0..done {
      is_shared(groups[n].pick(rows), figures[n], groups[n].pick(amounts), unit)
    }

    shares = share(figures[done], group.places.map(at => amounts[at]), unit)
    spec before = rows
    group.put(shares, edit rows)
    prove every n in 0..done { groups[n].pick(rows) == groups[n].pick(before) }
  }

  proof groups_add_up(groups, phases, rows)
  proof is_shared_twice(groups, phases, amounts, figures, rows, total, unit)
  Rounded { rows, subtotals: figures, total }
}

// A phase, and the places of its rows in a column.
pub data Group { phase: Int, places: List<Int> }

// The rows of a table, gathered by phase once for all of its columns.
pub type Grouping {
  pub readonly groups: List<Group>,
  // Each row's phase.
  pub readonly phases: ProofOnly<List<Int>>,
}
  claim are_groups_of(@groups, @phases)

pub fn Grouping.new(phases: [Int]) -> Grouping {
  claim result.phases == phases

  Grouping { groups: group_by_phase(phases), phases: proof_only(phases) }
}

// Returns the groups in order of their phases' numbers.
fn group_by_phase(phases: [Int]) -> List<Group> {
  claim are_groups_of(result, phases)

  var places = Map<Int, List<Int>>()
  for at, phase in phases {
    invariant every number: Int { places.has(number) == phases[..at].has(number) }
    invariant every number: Int {
      (places.get(number) else []) == range_list(0, at).filter(i => phases[i] == number)
    }

    places.get_or_insert(phase, []).push(at)
  }

  prove every phase in phases { places.has(phase) and places.keys().has(phase) }
  numbers = places.keys().sorted()
  prove is_permutation(numbers, places.keys())
  prove every phase in phases { numbers.has(phase) }
  prove every number in numbers { places.get(number) == places_of(number, phases) }
  prove every j in 0..numbers.size {
    every i in 0..j { numbers[i] < numbers[j] }
  }

  groups = numbers.map(phase => Group { phase, places: places[phase] })
  prove groups.map(group => group.phase) == numbers
  prove every phase in phases { groups.any(group => group.phase == phase) }
  prove every group in groups { group.places == places_of(group.phase, phases) }
  prove every group in groups { group.is_within(phases.size) }
  groups
}

fn Group.put(self, figures: [Int], edit rows: [Int]) {
  proved require figures.size == @places.size and @is_within(rows.size)
  claim @pick(rows) == figures
  claim every at in 0..rows.size { @places.has(at) or rows[at] == (old rows)[at] }

  for done, at in @places { rows[at] = figures[done] }
}

// Shares out a total by the largest remainder method. Each amount is rounded down, and the units
// that the total still lacks go to those that lost the most, or to the earlier of two that lost the
// same. So an amount that the grid has left a hair from a whole number comes to that number.
fn share(total: Int, amounts: [i128], unit: i128) -> List<Int> {
  proved require unit > 0 and every amount in amounts { amount >= 0 }
  proved require is_adjacent(total, amounts.sum(), unit)
  claim is_shared(result, total, amounts, unit)

  var figures = amounts.map(amount => Int(amount / unit))
  losses = amounts.map(amount => amount % unit)
  order = largest_first(losses)
  spec floors = figures
  proof has_room(losses, unit)
  spare = total - figures.sum()
  for done, at in order[..spare] {
    invariant figures.size == floors.size and figures.sum() == floors.sum() + done
    invariant every i, floor in floors { figures[i] == floor + Int(order[..done].has(i)) }

    figures[at] += 1
  }

  figures
}

// Returns the positions of the amounts that lost anything.
fn largest_first(losses: [i128]) -> List<Int> {
  claim every at in result { 0 <= at < losses.size and losses[at] > 0 }
  claim every at, lost in losses { lost <= 0 or result.has(at) }
  claim result.size == losses.count(lost => lost > 0)
  claim every j in 0..result.size {
    every i in 0..j {
      losses[result[i]] > losses[result[j]]
        or (losses[result[i]] == losses[result[j]] and result[i] < result[j])
    }
  }

  List.filled_by(losses.size, at => at).filter(at => losses[at] > 0).sorted_by(at => -losses[at])
}
