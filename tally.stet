// Adds up a zone's ground exactly.

import ./columns { Column }
import ./layers { Layers }
import ./parts { Part }
import ./polygon { enclosed }
import ./shrinkage { FillFactor }

type Amount = i128 where it >= 0

// A zone's quantities in grid steps. Volumes are six times their size and areas are twice theirs,
// which keeps them whole numbers.
pub type Tally {
  pub readonly zone: Int,
  pub readonly cut: Amount = 0,
  pub readonly fill: Amount = 0,
  pub readonly topsoil: Amount = 0,
  pub readonly paving: Amount = 0,
  pub readonly respread: Amount = 0,
  pub readonly measured_area: Amount = 0,
  pub readonly unmeasured_area: Amount = 0,
}
  // Cut and fill never cancel: nothing ever takes away from either.
  claim every method { @cut >= old @cut and @fill >= old @fill }
  // Only ground that both meshes cover has any volume.
  claim every method except [add_part] {
    @cut == old @cut
      and @fill == old @fill
      and @topsoil == old @topsoil
      and @paving == old @paving
      and @respread == old @respread
  }

// What has been measured for a column, which for fill needed is the fill.
pub spec fn Tally.measured(self, column: Column) -> Int {
  match column {
    :cut => @cut
    :fill | :fill_needed => @fill
    :topsoil => @topsoil
    :paving => @paving
    :respread => @respread
    :measured_area => @measured_area
    :unmeasured_area => @unmeasured_area
  }
}

// The zone's exact amount in a column, at a fill factor.
pub spec fn Tally.amount(self, column: Column, trillionths: Int) -> Int {
  column.amount(@measured(column), trillionths)
}

// What a part adds to a column. It's in only one of cut and fill, and areas come from whole facets.
pub spec fn share_of(part: Part, layers: Layers, column: Column) -> Int {
  double_area = max(enclosed(part.shape.corners()), 0)
  match column {
    :cut => part.needs(:cut)
    :fill | :fill_needed => part.needs(:fill)
    :topsoil => 3 * double_area * layers.topsoil
    :paving => 3 * double_area * layers.paving
    :respread => 3 * double_area * layers.respread
    :measured_area | :unmeasured_area => 0
  }
}

pub fn Tally.new(zone: Int) -> Tally { Tally { zone } }

pub fn Tally.add_part(edit self, part: Part, layers: Layers) {
  require layers.topsoil >= 0, layers.paving >= 0, layers.respread >= 0
  claim every column: Column {
    @measured(column) == (old self).measured(column) + share_of(part, layers, column)
  }

  sixfold_area = 3 * part.shape.double_area()
  @topsoil += sixfold_area * layers.topsoil
  @paving += sixfold_area * layers.paving
  @respread += sixfold_area * layers.respread
  match part.work {
    :cut => @cut += part.sixfold_volume()
    :fill => @fill += part.sixfold_volume()
    :on_grade => {}
  }
}

// Adds some of the zone's ground, of which all but `unmeasured` is measured.
pub fn Tally.add_area(edit self, double_area: i128, unmeasured: i128) {
  require 0 <= unmeasured <= double_area

  @measured_area += double_area - unmeasured
  @unmeasured_area += unmeasured
}

pub fn Tally.amount_in(self, column: Column, factor: FillFactor) -> i128 {
  claim result == @amount(column, factor.trillionths)

  match column {
    :cut => @cut
    :fill => @fill
    :fill_needed => factor.needed_for(@fill)
    :topsoil => @topsoil
    :paving => @paving
    :respread => @respread
    :measured_area => @measured_area
    :unmeasured_area => @unmeasured_area
  }
}
