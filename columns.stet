// The report's eight columns, and the whole units that they're in.

import ./grid { steps_per_unit }
import ./shrinkage { needed }

// What the meshes are measured in, which decides what's reported.
pub type Units =
  // Volumes are in cubic meters, and areas in square meters.
  | meters
  // Volumes are in cubic yards, and areas in square feet.
  | feet

// One whole unit of the report, as a Tally counts it.
pub const area_unit: i128 = 2 * steps_per_unit * steps_per_unit
const cubed_unit: i128 = 6 * steps_per_unit * steps_per_unit * steps_per_unit

pub table volume_unit(units: Units) -> i128 {
  :meters => cubed_unit
  :feet   => 27 * cubed_unit
}

pub type Column =
  | cut
  | fill
  | fill_needed
  | topsoil
  | paving
  | respread
  | measured_area
  | unmeasured_area

// A column's exact amount, from what was measured for it. Fill needed measures the fill, and the
// factor is applied once to all of a zone's.
pub spec fn Column.amount(self, measured: Int, trillionths: Int) -> Int {
  if self is :fill_needed { needed(measured, trillionths) } else { measured }
}

pub fn Column.whole_unit(self, units: Units) -> i128 {
  claim result == @unit(units)

  if self is :measured_area | :unmeasured_area { area_unit } else { volume_unit(units) }
}

// One whole unit of a column. It doesn't use the constants above, so that it checks them.
pub spec fn Column.unit(self, units: Units) -> Int {
  (square, cube) = (1_000_000 * 1_000_000, 1_000_000 * 1_000_000 * 1_000_000)
  match self {
    :cut | :fill | :fill_needed | :topsoil | :paving | :respread => 6 * cube
      * if units is :feet { 3 * 3 * 3 } else { 1 }
    :measured_area | :unmeasured_area => 2 * square
  }
}

// Volumes and plan areas, in whole units.
pub data Quantities {
  // What has to be dug out, from the stripped ground down to the subgrade.
  cut: Int,
  // What has to be brought in, from the stripped ground up to the subgrade.
  fill: Int,
  // What's stripped from the measured area.
  topsoil: Int,
  // The area that both meshes cover.
  measured_area: Int,
  // The area that the design covers and the existing mesh doesn't.
  unmeasured_area: Int,
  // The pavement, slab and base on the measured area.
  paving: Int,
  // The topsoil that's put back on the measured area.
  respread: Int,
  // The cut that it takes to make the fill, which is the unrounded fill times the fill factor.
  fill_needed: Int,
}

pub fn Quantities.by_column(figure_in: fn(Column) -> Int) -> Quantities {
  claim every column: Column { result.figure(column) == figure_in(column) }

  Quantities {
    cut: figure_in(:cut),
    fill: figure_in(:fill),
    fill_needed: figure_in(:fill_needed),
    topsoil: figure_in(:topsoil),
    paving: figure_in(:paving),
    respread: figure_in(:respread),
    measured_area: figure_in(:measured_area),
    unmeasured_area: figure_in(:unmeasured_area),
  }
}

pub spec fn Quantities.figure(self, column: Column) -> Int {
  match column {
    :cut => @cut
    :fill => @fill
    :fill_needed => @fill_needed
    :topsoil => @topsoil
    :paving => @paving
    :respread => @respread
    :measured_area => @measured_area
    :unmeasured_area => @unmeasured_area
  }
}
