// Rules that span more than one call. This file is only here for its proofs, and the package's
// users can't import it.
import ./fuel_uplift { Totalizer, Volume }

// Wherever the totalizer starts, and whether or not it rolls over, what was pumped is what's read.
pub proof fn a_rollover_loses_no_fuel(totalizer: Totalizer, pumped: Volume) {
  require 0 <= totalizer.before < totalizer.range and pumped < totalizer.range
  require totalizer.after.units == (totalizer.before.units + pumped.units) % totalizer.range.units

  claim totalizer.volume() == some(pumped)
}
