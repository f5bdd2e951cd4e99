// How much cut it takes to make a fill.

// A factor is kept to twelve decimal places. So 1.04 is exact, and one such as 1 / 0.85 is still
// right to the unit on the largest real site.
const scale = 1_000_000_000_000

pub data FillFactor { trillionths: Int }

pub fn FillFactor.new(factor: F64) -> FillFactor {
  claim result.trillionths == in_trillionths(factor)

  FillFactor { trillionths: (factor * scale).round().to_int() else panic("a factor is 2 at most") }
}

pub fn FillFactor.to_float(self) -> F64 { F64(@trillionths) / scale }

pub spec fn in_trillionths(factor: F64) -> Int { (factor * 1e12).round().to_int() else 0 }

// The cut that's needed for an amount of fill. Amounts are so fine that dropping a fraction of one
// is no rounding.
pub spec fn needed(fill: Int, trillionths: Int) -> Int {
  (fill * trillionths).floor_div(1_000_000_000_000)
}

pub fn FillFactor.needed_for(self, fill: i128) -> i128 {
  claim result == needed(fill, @trillionths)

  fill.mul_div(@trillionths, scale, :floor) else panic("twice the largest fill fits")
}
