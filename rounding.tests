fn round_in_phases(tenths: [Int], phases: [Int]) -> Rounded {
  round_column(tenths.map(n => i128(n)), Grouping(phases), 10)
}

fn round_tenths(tenths: [Int]) -> Rounded { round_in_phases(tenths, tenths.map(_ => 0)) }

test "the units that are lacking go to the largest remainders, and then to the earliest rows" {
  expect round_tenths([]).rows == []
  expect round_tenths([14, 14, 14]).rows == [2, 1, 1]
  expect round_tenths([15, 15, 15, 15]).rows == [2, 2, 1, 1]
  expect round_tenths([0, 20, 1, 9, 3, 2]).rows == [0, 2, 0, 1, 1, 0]
}

fn by_hand(tenths: [Int], total: Int) -> List<Int> {
  var rows = tenths.map(n => n / 10)
  by_loss = List.filled_by(tenths.size, i => i).sorted_by(i => -(tenths[i] % 10))
  for i in by_loss[..total - rows.sum()] { rows[i] += 1 }
  rows
}

test "a column is rounded as it would be by hand" (bytes: List<u8>) {
  tenths = bytes.map(n => Int(n))
  total = (tenths.sum() + 5) / 10
  subtotals: List<Int> = if tenths.is_empty() { [] } else { [total] }
  expect round_tenths(tenths) == Rounded { rows: by_hand(tenths, total), subtotals, total }
}

test "spare units go to the phases with the largest fractions, and then to the lowest numbers" {
  expect round_in_phases([15, 15, 15, 15], [1, 1, 2, 2]).rows == [2, 1, 2, 1]
  expect round_in_phases([6, 6, 6, 5, 2], [1, 2, 3, 4, 4]).rows == [1, 1, 0, 1, 0]
  expect round_in_phases([6, 6, 6, 5, 5], [1, 2, 3, 4, 4]).rows == [1, 1, 0, 1, 0]
  expect round_in_phases([5, 5, 4, 3, 3], [1, 1, 2, 3, 4]).rows == [1, 0, 1, 0, 0]
  expect round_in_phases([5, 2, 3], [7, -1, -1]).rows == [0, 0, 1]
}

type Row { tenths: Int where 0 <= it <= 29, phase: Int where -1 <= it <= 2 }

test "phases are rounded as zones are with no list, and then shared out alike" (rows: List<Row>) {
  found = round_in_phases(rows.map(row => row.tenths), rows.map(row => row.phase))
  expect found.total == (rows.sum(row => row.tenths) + 5) / 10

  numbers = [-1, 0, 1, 2]
  subtotals = numbers.map(phase => rows.filter(row => row.phase == phase).sum(row => row.tenths))
  for n, figure in by_hand(subtotals, found.total) {
    own = List.filled_by(rows.size, i => i).filter(i => rows[i].phase == numbers[n])
    expect own.map(i => found.rows[i]) == by_hand(own.map(i => rows[i].tenths), figure)
  }
}
