import ./columns { area_unit }
import ./grid { Point, steps_per_unit }
import ./layers { Layers }
import ./parts { Part, split }
import ./polygon { Corner, Polygon }

// A part with an area of 4.5 square units.
fn level_part(depth: Int) -> Part {
  var piece = Polygon()
  for (x, y) in [(0, 0), (3, 0), (0, 3)] {
    point = Point { x: x * steps_per_unit, y: y * steps_per_unit }
    piece.push(Corner { point, depth: depth * steps_per_unit })
  }

  split(piece, 0).0
}

fn worked_zone(zone: Int) -> Tally {
  var tally = Tally(zone)
  layers = Layers {
    topsoil: steps_per_unit,
    paving: 3 * steps_per_unit,
    respread: 5 * steps_per_unit,
  }

  for depth in [9, 0, -3] { tally.add_part(level_part(depth), layers) }
  tally.add_area(41 * area_unit / 2, unmeasured: 7 * area_unit)
  tally
}

test "zones that each end in a half share out their total" {
  Table { zones, total, .. } =
    round_table([worked_zone(4), Tally(5), worked_zone(6)], [0, 0, 0], :meters, FillFactor(1.5))
  expect total == Quantities {
    cut: 81,
    fill: 27,
    topsoil: 27,
    paving: 81,
    respread: 135,
    fill_needed: 41,
    measured_area: 27,
    unmeasured_area: 14,
  }

  expect zones.map(row => (row.zone, row.quantities.cut, row.quantities.fill))
    == [(4, 41, 14), (5, 0, 0), (6, 40, 13)]
}

test "cubic feet become cubic yards before they're rounded" {
  Table { zones, total, .. } =
    round_table([worked_zone(1), worked_zone(2)], [0, 0], :feet, FillFactor(2.0))
  expect total == Quantities {
    cut: 3,
    fill: 1,
    topsoil: 1,
    paving: 3,
    respread: 5,
    fill_needed: 2,
    measured_area: 27,
    unmeasured_area: 14,
  }

  expect zones.map(row => row.quantities.cut) == [2, 1]
}
