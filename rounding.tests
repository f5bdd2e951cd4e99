fn round_tenths(tenths: [Int]) -> List<Int> { round_column(tenths.map(n => i128(n)), 10).rows }

test "the units that are lacking go to the largest remainders, and then to the earliest rows" {
  expect round_tenths([]) == []
  expect round_tenths([14, 14, 14]) == [2, 1, 1]
  expect round_tenths([15, 15, 15, 15]) == [2, 2, 1, 1]
  expect round_tenths([0, 20, 1, 9, 3, 2]) == [0, 2, 0, 1, 1, 0]
}

test "a column is rounded as it would be by hand" (bytes: List<u8>) {
  tenths = bytes.map(n => Int(n))
  total = (tenths.sum() + 5) / 10
  var rows = tenths.map(n => n / 10)
  by_loss = List.filled_by(tenths.size, i => i).sorted_by(i => -(tenths[i] % 10))
  for i in by_loss[..total - rows.sum()] { rows[i] += 1 }

  expect round_column(tenths.map(n => i128(n)), 10) == Rounded { rows, total }
}
