test "each depth has to be a number from 0 up" {
  good = DesignTriangle { a: 0, b: 1, c: 2, zone: 1, topsoil_depth: 0.15 }
  paved = DesignTriangle {
    ..good,
    topsoil_depth: 0.0,
    paving_depth: 100_000.0,
    respread_depth: 0.2,
  }

  expect read_layers([good, paved])
    == [Layers { topsoil: 150_000 }, Layers { paving: 100_000_000_000, respread: 200_000 }]

  (bad, place) = (each(-0.001, -0.01, 100_001.0, F64.nan()), Place { surface: :design, index: 1 })
  expect read_layers([
    good,
    DesignTriangle { ..good, topsoil_depth: bad },
  ]) fails :bad_topsoil_depth(place)
  expect read_layers([good, DesignTriangle { ..good, paving_depth: bad }]) fails :bad_paving_depth(
    place
  )
  expect read_layers([
    good,
    DesignTriangle { ..good, respread_depth: bad },
  ]) fails :bad_respread_depth(place)
}
