// Rounds a column of the zone table to whole units, so that it adds up to its rounded total.

// A column in whole units.
pub data Rounded { rows: List<Int>, total: Int }

// Says that `whole` is `amount / unit` to the nearest whole number, with a half going up.
pub spec fn is_nearest(whole: Int, amount: Int, unit: Int) -> Bool {
  -unit < 2 * (whole * unit - amount) <= unit
}

// Says that `whole` is `amount / unit` rounded up or down, so it's exact if that's a whole number.
pub spec fn is_adjacent(whole: Int, amount: Int, unit: Int) -> Bool {
  -unit < whole * unit - amount < unit
}

pub fn round_nearest(amount: i128, unit: i128) -> Int {
  require amount >= 0, unit > 0
  claim is_nearest(result, amount, unit)

  Int((2 * amount + unit) / (2 * unit))
}

// Rounds by the largest remainder method. Each amount is rounded down, and the units that the total
// still lacks go to those that lost the most, or to the earlier of two that lost the same.
pub fn round_column(amounts: [i128], unit: i128) -> Rounded {
  require unit > 0, every amount in amounts { amount >= 0 }
  claim result.rows.size == amounts.size
  claim result.rows.sum() == result.total
  claim is_nearest(result.total, amounts.sum(), unit)
  claim every i, amount in amounts { is_adjacent(result.rows[i], amount, unit) }

  total = round_nearest(amounts.sum(), unit)
  var rows = List<Int>(), remainders = List<i128>()
  for at, amount in amounts {
    invariant rows.size == at and remainders.size == at
    invariant rows.sum() * unit + remainders.sum() == amounts[..at].sum()
    invariant remainders.sum() <= unit * count_from(remainders, 1)
    invariant every i in 0..at {
      0 <= remainders[i] < unit and rows[i] * unit + remainders[i] == amounts[i]
    }

    rows.push(Int(amount / unit))
    remainders.push(amount % unit)
  }

  raise_largest(edit rows, remainders, unit, total - rows.sum())
  Rounded { rows, total }
}

spec fn count_from(remainders: [Int], least: Int) -> Int { remainders.count(lost => lost >= least) }

// Adds 1 to the `wanted` rows that have the largest remainders.
fn raise_largest(edit rows: [Int], remainders: [i128], unit: i128, wanted: Int) {
  proved require rows.size == remainders.size and unit > 0
  proved require every lost in remainders { lost < unit }
  proved require 0 <= wanted <= count_from(remainders, 1)
  claim rows.sum() == (old rows).sum() + wanted
  claim every i, lost in remainders {
    rows[i] == (old rows)[i] or (lost > 0 and rows[i] == (old rows)[i] + 1)
  }

  cutoff = find_cutoff(remainders, unit, wanted)
  var ties_left = wanted - remainders.count(lost => lost > cutoff)
  for at, lost in remainders {
    invariant 0 <= ties_left <= remainders[at..].count(each => each == cutoff)
    invariant rows.sum() + ties_left + remainders[at..].count(each => each > cutoff)
      == (old rows).sum() + wanted

    if lost > cutoff {
      rows[at] += 1
    } else if lost == cutoff and ties_left > 0 {
      rows[at] += 1
      ties_left -= 1
    }
  }
}

// Returns the least remainder that still earns a unit, by bisection.
fn find_cutoff(remainders: [i128], unit: i128, wanted: Int) -> i128 {
  proved require unit > 0 and every lost in remainders { lost < unit }
  proved require 0 <= wanted <= count_from(remainders, 1)
  claim result >= 1
  claim count_from(remainders, result + 1) <= wanted <= count_from(remainders, result)

  var low: i128 = 1, high = unit + 1
  while high - low > 1 {
    // Enough rows reach `low` to take all the units, and no more than that reach `high`.
    invariant count_from(remainders, high) <= wanted <= count_from(remainders, low)

    middle = (low + high) / 2
    if remainders.count(lost => lost >= middle) >= wanted { low = middle } else { high = middle }
  }

  low
}
