fn round_in_phases(tenths: [Int], phases: [Int]) -> Rounded {
  round_column(tenths.map(n => i128(n)), phases, 10)
}

fn round_tenths(tenths: [Int]) -> Rounded { round_in_phases(tenths, tenths.map(_ => 0)) }

test "the units that are lacking go to the largest remainders, and then to the earliest rows" {
  expect round_tenths([]).rows == []
  expect round_tenths([14, 14, 14]).rows == [2, 1, 1]
  expect round_tenths([15, 15, 15, 15]).rows == [2, 2, 1, 1]
  expect round_tenths([0, 20, 1, 9, 3, 2]).rows == [0, 2, 0, 1, 1, 0]
}

test "a column is rounded as it would be by hand" (bytes: List<u8>) {
  tenths = bytes.map(n => Int(n))
  total = (tenths.sum() + 5) / 10
  var rows = tenths.map(n => n / 10)
  by_loss = List.filled_by(tenths.size, i => i).sorted_by(i => -(tenths[i] % 10))
  for i in by_loss[..total - rows.sum()] { rows[i] += 1 }

  expect round_tenths(tenths) == Rounded { rows, total }
}

test "a unit goes to another row if a phase would have a whole one too many or too few" {
  expect round_in_phases([15, 15, 15, 15], [1, 1, 2, 2]).rows == [2, 1, 2, 1]
  expect round_in_phases([6, 6, 6, 5, 2], [1, 2, 3, 4, 4]).rows == [1, 1, 1, 0, 0]
  expect round_in_phases([6, 6, 6, 5, 5], [1, 2, 3, 4, 4]).rows == [1, 1, 0, 1, 0]
  expect round_in_phases([5, 5, 4, 3, 3], [1, 1, 2, 3, 4]).rows == [1, 0, 1, 0, 0]
}

type Row { tenths: Int where 0 <= it <= 29, phase: Int where -1 <= it <= 2 }

// Says whether no phase is off by a whole unit.
fn suits_phases(wholes: [Int], rows: [Row]) -> Bool {
  var errors = Map<Int, Int>()
  for at, row in rows {
    errors.get_or_insert(row.phase, 0) += 10 * wholes[at] - row.tenths
  }

  errors.all((_, error) => error.abs() < 10)
}

test "phases change the rounding only if they must, and no more than that" (drawn: List<Row>) {
  rows = drawn.first_items(9)
  tenths = rows.map(row => row.tenths)
  plain = round_tenths(tenths)
  found = round_in_phases(tenths, rows.map(row => row.phase))
  if suits_phases(plain.rows, rows) { expect found == plain }

  // This tries every set of rows to round up, from those that most favor the largest remainders.
  by_loss = List
    .filled_by(rows.size, i => i)
    .filter(i => tenths[i] % 10 > 0)
    .sorted_by(i => -(tenths[i] % 10))
  for choice in reverse 0..1 << by_loss.size {
    var wholes = tenths.map(n => n / 10)
    for bit, i in by_loss.reversed() { wholes[i] += (choice >> bit) & 1 }
    if wholes.sum() == plain.total and suits_phases(wholes, rows) {
      expect found == Rounded { rows: wholes, total: plain.total }
      return
    }
  }

  panic("some rounding always suits the phases")
}
