// Rules that span more than one call. This file is only here for its proofs, and the package's
// users can't import it.
import ./fuel_uplift {
  Celsius, Density, Expansion, Mass, Totalizer, Volume, corrected_density, to_kilograms,
}

// Wherever the totalizer starts, and whether or not it rolls over, what was pumped is what's read.
pub proof fn a_rollover_loses_no_fuel(totalizer: Totalizer, pumped: Volume) {
  require 0 <= totalizer.before < totalizer.range and pumped < totalizer.range
  require totalizer.after.units == (totalizer.before.units + pumped.units) % totalizer.range.units

  claim totalizer.volume() == some(pumped)
}

fn weigh(volume: Volume, density: Density, temperature: Celsius, expansion: Expansion) -> Mass? {
  to_kilograms(volume, try corrected_density(density, temperature, expansion))
}

pub proof fn more_litres_never_weigh_less(
  less: Volume,
  more: Volume,
  density: Density,
  temperature: Celsius,
  expansion: Expansion,
) {
  require less <= more

  claim if weigh(more, density, temperature, expansion) is some(heavier) {
    weigh(less, density, temperature, expansion) is some(lighter) and lighter <= heavier
  }
}

pub proof fn warmer_fuel_never_weighs_more(
  volume: Volume,
  density: Density,
  cooler: Celsius,
  warmer: Celsius,
  expansion: Expansion,
) {
  require cooler <= warmer

  claim if weigh(volume, density, cooler, expansion) is some(heavier) {
    if weigh(volume, density, warmer, expansion) is some(lighter) { lighter <= heavier }
  }
}
