// Rules that span more than one call. This file is only here for its proofs, and the package's
// users can't import it.
import ./fuel_uplift { Expansion, Gauges, Reading, Tolerance, Totalizer, Uplift, Volume }

// Wherever the totalizer starts, and whether or not it rolls over, what was pumped is what's read.
pub proof fn a_rollover_loses_no_fuel(totalizer: Totalizer, pumped: Volume) {
  require 0 <= totalizer.before < totalizer.range and pumped < totalizer.range
  require totalizer.after.units == (totalizer.before.units + pumped.units) % totalizer.range.units

  claim totalizer.volume() == some(pumped)
}

fn measured(reading: Reading, expansion: Expansion) -> Uplift? {
  reading.uplift(expansion) catch _ { return none }
}

pub proof fn more_litres_never_weigh_less(a: Reading, b: Reading, expansion: Expansion) {
  require a.density == b.density and a.temperature == b.temperature

  claim if measured(a, expansion) is some(less) and measured(b, expansion) is some(more) {
    if less.volume <= more.volume { less.mass <= more.mass }
  }
}

pub proof fn warmer_fuel_never_weighs_more(a: Reading, b: Reading, expansion: Expansion) {
  require a.density == b.density and a.temperature <= b.temperature

  claim if measured(a, expansion) is some(cooler) and measured(b, expansion) is some(warmer) {
    if cooler.volume == warmer.volume { warmer.mass <= cooler.mass }
  }
}

// Wherever an uplift came from, its verdict is on a possible reading, and on what that comes to.
pub proof fn no_verdict_is_on_made_up_figures(
  uplift: Uplift,
  gauges: Gauges,
  tolerance: Tolerance,
) {
  spec judged = fuel_uplift.compare(uplift, gauges, tolerance).figures().uplift

  claim measured(judged.reading, judged.expansion) == some(judged)
}

// Wherever an uplift came from, and whatever its expansion, its verdict is on figures that an
// aircraft fuel could give.
pub proof fn no_verdict_is_on_figures_outside_the_limits(
  uplift: Uplift,
  gauges: Gauges,
  tolerance: Tolerance,
) {
  spec reading = fuel_uplift.compare(uplift, gauges, tolerance).figures().uplift.reading

  claim 600 <= reading.density <= 1_000 and -60 <= reading.temperature <= 70
}

// Whatever density and temperature a link sends, litres that never showed up on the gauges don't
// pass, beyond two for each kilogram of the fixed minimum. A far greater expansion than jet fuel's
// or avgas's could still make them weigh next to nothing.
pub proof fn missing_litres_never_pass(uplift: Uplift, gauges: Gauges, tolerance: Tolerance) {
  require uplift.expansion <= 1.5 and gauges.after <= gauges.before

  claim if uplift.volume.units > 2 * tolerance.minimum.units {
    fuel_uplift.compare(uplift, gauges, tolerance) is :discrepancy(_)
  }
}
