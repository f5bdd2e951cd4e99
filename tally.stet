// Adds up a zone's ground exactly, and rounds the zones into a table.

import ./grid { steps_per_unit }
import ./layers { Layers }
import ./parts { Part }
import ./polygon { enclosed }
import ./rounding { Rounded, is_adjacent, is_nearest, round_column, rounds_phases }
import ./shrinkage { FillFactor, needed }

// What the meshes are measured in, which decides what's reported.
pub type Units =
  // Volumes are in cubic meters, and areas in square meters.
  | meters
  // Volumes are in cubic yards, and areas in square feet.
  | feet

// One whole unit of the report, as a Tally counts it.
pub const area_unit: i128 = 2 * steps_per_unit * steps_per_unit
const cubed_unit: i128 = 6 * steps_per_unit * steps_per_unit * steps_per_unit

pub table volume_unit(units: Units) -> i128 {
  :meters => cubed_unit
  :feet   => 27 * cubed_unit
}

type Amount = i128 where it >= 0

// A zone's quantities in grid steps. Volumes are six times their size and areas are twice theirs,
// which keeps them whole numbers.
pub type Tally {
  pub readonly zone: Int,
  pub readonly cut: Amount = 0,
  pub readonly fill: Amount = 0,
  pub readonly topsoil: Amount = 0,
  pub readonly paving: Amount = 0,
  pub readonly respread: Amount = 0,
  pub readonly measured_area: Amount = 0,
  pub readonly unmeasured_area: Amount = 0,
}
  // Cut and fill never cancel: nothing ever takes away from either.
  claim every method { @cut >= old @cut and @fill >= old @fill }
  // Only ground that both meshes cover has any volume.
  claim every method except [add_part] {
    @cut == old @cut
      and @fill == old @fill
      and @topsoil == old @topsoil
      and @paving == old @paving
      and @respread == old @respread
  }

// The columns that are measured. Fill needed is worked out from fill.
pub type Column = cut | fill | topsoil | paving | respread | measured_area | unmeasured_area

pub spec fn Tally.amount(self, column: Column) -> Int {
  match column {
    :cut => @cut
    :fill => @fill
    :topsoil => @topsoil
    :paving => @paving
    :respread => @respread
    :measured_area => @measured_area
    :unmeasured_area => @unmeasured_area
  }
}

// What a part adds to a column. It's in only one of cut and fill, and areas come from whole facets.
pub spec fn share_of(part: Part, layers: Layers, column: Column) -> Int {
  double_area = max(enclosed(part.shape.corners()), 0)
  match column {
    :cut => part.needs(:cut)
    :fill => part.needs(:fill)
    :topsoil => 3 * double_area * layers.topsoil
    :paving => 3 * double_area * layers.paving
    :respread => 3 * double_area * layers.respread
    :measured_area | :unmeasured_area => 0
  }
}

pub fn Tally.new(zone: Int) -> Tally { Tally { zone } }

pub fn Tally.add_part(edit self, part: Part, layers: Layers) {
  require layers.topsoil >= 0, layers.paving >= 0, layers.respread >= 0
  claim every column: Column {
    @amount(column) == (old self).amount(column) + share_of(part, layers, column)
  }

  sixfold_area = 3 * part.shape.double_area()
  @topsoil += sixfold_area * layers.topsoil
  @paving += sixfold_area * layers.paving
  @respread += sixfold_area * layers.respread
  match part.work {
    :cut => @cut += part.sixfold_volume()
    :fill => @fill += part.sixfold_volume()
    :on_grade => {}
  }
}

// Adds some of the zone's ground, of which all but `unmeasured` is measured.
pub fn Tally.add_area(edit self, double_area: i128, unmeasured: i128) {
  require 0 <= unmeasured <= double_area

  @measured_area += double_area - unmeasured
  @unmeasured_area += unmeasured
}

// Volumes and plan areas, in whole units.
pub data Quantities {
  // What has to be dug out, from the stripped ground down to the subgrade.
  cut: Int,
  // What has to be brought in, from the stripped ground up to the subgrade.
  fill: Int,
  // What's stripped from the measured area.
  topsoil: Int,
  // The area that both meshes cover.
  measured_area: Int,
  // The area that the design covers and the existing mesh doesn't.
  unmeasured_area: Int,
  // The pavement, slab and base on the measured area.
  paving: Int,
  // The topsoil that's put back on the measured area.
  respread: Int,
  // The cut that it takes to make the fill, which is the unrounded fill times the fill factor.
  fill_needed: Int,
}

pub fn Quantities.plus(self, other: Quantities) -> Quantities {
  Quantities {
    cut: @cut + other.cut,
    fill: @fill + other.fill,
    topsoil: @topsoil + other.topsoil,
    measured_area: @measured_area + other.measured_area,
    unmeasured_area: @unmeasured_area + other.unmeasured_area,
    paving: @paving + other.paving,
    respread: @respread + other.respread,
    fill_needed: @fill_needed + other.fill_needed,
  }
}

pub spec fn Quantities.figure(self, column: Column) -> Int {
  match column {
    :cut => @cut
    :fill => @fill
    :topsoil => @topsoil
    :paving => @paving
    :respread => @respread
    :measured_area => @measured_area
    :unmeasured_area => @unmeasured_area
  }
}

// One whole unit of a column. It doesn't use the constants above, so that it checks them.
pub spec fn Column.unit(self, units: Units) -> Int {
  (square, cube) = (1_000_000 * 1_000_000, 1_000_000 * 1_000_000 * 1_000_000)
  match self {
    :cut | :fill | :topsoil | :paving | :respread => 6 * cube
      * if units is :feet { 3 * 3 * 3 } else { 1 }
    :measured_area | :unmeasured_area => 2 * square
  }
}

pub data ZoneRow { zone: Int, quantities: Quantities }

pub spec fn adds_up(rows: [ZoneRow], total: Quantities) -> Bool {
  rows.sum(row => row.quantities.cut) == total.cut
    and rows.sum(row => row.quantities.fill) == total.fill
    and rows.sum(row => row.quantities.topsoil) == total.topsoil
    and rows.sum(row => row.quantities.paving) == total.paving
    and rows.sum(row => row.quantities.respread) == total.respread
    and rows.sum(row => row.quantities.fill_needed) == total.fill_needed
    and rows.sum(row => row.quantities.measured_area) == total.measured_area
    and rows.sum(row => row.quantities.unmeasured_area) == total.unmeasured_area
}

// Returns a row for each tally, and the site's totals. `phases` has each tally's phase.
pub fn round_table(
  tallies: [Tally],
  phases: [Int],
  units: Units,
  factor: FillFactor,
) -> (List<ZoneRow>, Quantities) {
  spec rows = result.0
  spec total = result.1
  claim adds_up(rows, total)
  claim rows.size == tallies.size

  // Adding up isn't bought by moving a figure: the totals are the nearest whole numbers, and no
  // zone is off by a whole unit.
  claim every column: Column {
    is_nearest(total.figure(column), tallies.sum(tally => tally.amount(column)), column.unit(units))
  }

  claim is_nearest(
    total.fill_needed,
    tallies.sum(tally => needed(tally.fill, factor.trillionths)),
    volume_unit(units),
  )

  claim every i, tally in tallies {
    rows[i].zone == tally.zone
      and is_adjacent(
        rows[i].quantities.fill_needed,
        needed(tally.fill, factor.trillionths),
        volume_unit(units),
      )
      and every column: Column {
        is_adjacent(rows[i].quantities.figure(column), tally.amount(column), column.unit(units))
      }
  }

  // Nor is any phase.
  claim every column: Column {
    rounds_phases(
      rows.map(row => row.quantities.figure(column)),
      tallies.map(tally => tally.amount(column)),
      phases,
      column.unit(units),
    )
  }

  claim rounds_phases(
    rows.map(row => row.quantities.fill_needed),
    tallies.map(tally => needed(tally.fill, factor.trillionths)),
    phases,
    volume_unit(units),
  )

  cut = round_measured(tallies, phases, :cut, units)
  fill = round_measured(tallies, phases, :fill, units)
  topsoil = round_measured(tallies, phases, :topsoil, units)
  paving = round_measured(tallies, phases, :paving, units)
  respread = round_measured(tallies, phases, :respread, units)
  measured = round_measured(tallies, phases, :measured_area, units)
  unmeasured = round_measured(tallies, phases, :unmeasured_area, units)
  fill_needed = round_fill_needed(tallies, phases, units, factor)

  zones = List.filled_by(tallies.size, i => ZoneRow {
    zone: tallies[i].zone,
    quantities: Quantities {
      cut: cut.rows[i],
      fill: fill.rows[i],
      topsoil: topsoil.rows[i],
      paving: paving.rows[i],
      respread: respread.rows[i],
      fill_needed: fill_needed.rows[i],
      measured_area: measured.rows[i],
      unmeasured_area: unmeasured.rows[i],
    },
  })

  prove every column: Column {
    zones.map(row => row.quantities.figure(column)) == match column {
      :cut => cut.rows
      :fill => fill.rows
      :topsoil => topsoil.rows
      :paving => paving.rows
      :respread => respread.rows
      :measured_area => measured.rows
      :unmeasured_area => unmeasured.rows
    }
  } by {
    cases column
  }

  (
    zones,
    Quantities {
      cut: cut.total,
      fill: fill.total,
      topsoil: topsoil.total,
      paving: paving.total,
      respread: respread.total,
      fill_needed: fill_needed.total,
      measured_area: measured.total,
      unmeasured_area: unmeasured.total,
    },
  )
}

fn round_measured(tallies: [Tally], phases: [Int], column: Column, units: Units) -> Rounded {
  claim result.rows.size == tallies.size and result.rows.sum() == result.total
  claim is_nearest(result.total, tallies.sum(tally => tally.amount(column)), column.unit(units))
  claim every i, tally in tallies {
    is_adjacent(result.rows[i], tally.amount(column), column.unit(units))
  }

  claim rounds_phases(
    result.rows,
    tallies.map(tally => tally.amount(column)),
    phases,
    column.unit(units),
  )

  amounts: List<i128> = tallies.map(tally => match column {
    :cut => tally.cut
    :fill => tally.fill
    :topsoil => tally.topsoil
    :paving => tally.paving
    :respread => tally.respread
    :measured_area => tally.measured_area
    :unmeasured_area => tally.unmeasured_area
  })

  round_column(
    amounts,
    phases,
    if column is :measured_area | :unmeasured_area { area_unit } else { volume_unit(units) },
  )
}

fn round_fill_needed(tallies: [Tally], phases: [Int], units: Units, factor: FillFactor) -> Rounded {
  spec needs = tallies.map(tally => needed(tally.fill, factor.trillionths))
  claim result.rows.size == tallies.size and result.rows.sum() == result.total
  claim is_nearest(result.total, needs.sum(), volume_unit(units))
  claim every i, need in needs { is_adjacent(result.rows[i], need, volume_unit(units)) }
  claim rounds_phases(result.rows, needs, phases, volume_unit(units))

  amounts = tallies.map(tally => factor.needed_for(tally.fill))
  prove amounts == tallies.map(tally => needed(tally.fill, factor.trillionths))
  round_column(amounts, phases, volume_unit(units))
}
