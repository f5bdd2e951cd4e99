// Short ways to write the figures that a test expects.

import ./columns { Quantities }
import ./haul { Haul }

pub const nothing_measured = Quantities {
  cut: 0,
  fill: 0,
  topsoil: 0,
  measured_area: 0,
  unmeasured_area: 0,
  paving: 0,
  respread: 0,
  fill_needed: 0,
}

pub fn earthwork(cut: Int, fill: Int, measured_area: Int) -> Quantities {
  Quantities { ..nothing_measured, cut, fill, fill_needed: fill, measured_area }
}

pub fn importing(imported: Int) -> Haul { Haul { imported, exported: 0 } }
pub fn exporting(exported: Int) -> Haul { Haul { imported: 0, exported } }
