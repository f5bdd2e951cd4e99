const triangles = [
  DesignTriangle { a: 0, b: 1, c: 2, zone: 4, topsoil_depth: 0.0 },
  DesignTriangle { a: 0, b: 0, c: 0, zone: -1, topsoil_depth: 0.0 },
]

test "every limit allows the hundredths that are within it, and no more" {
  for hundredths in 1..=10_000 {
    limit = "{hundredths / 100}.{(hundredths % 100).zero_pad(2)}".to_float() else panic("a number")
    expect Leeway { limit }.read([]) == hundredths
    expect Leeway { limit: F64.from_bits(limit.bits() - 1) }.read([]) == hundredths - 1
  }

  expect Leeway { limit: 0.125 }.read([]) == 12
  expect Leeway { limit: each(0.0, -0.0) }.read([]) == 0
}

test "a limit that's out of range or not a number is refused" {
  expect Leeway { limit: each(-0.01, 100.01, F64.nan(), F64.infinity()) }.read([]) fails :bad_limit
}

test "a zone that no triangle has is refused by its number, even if it couldn't move" {
  expect Leeway { zones: [-1, 4, 4] }.read(triangles) succeeds
  expect Leeway { zones: [4, 9, 8] }.read(triangles) fails :unknown_zone(9)
}
