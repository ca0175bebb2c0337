// Helpers for the tests of a fuel log.
import fuel_uplift { Celsius, Litres, Meter, Reading, Totalizer }

with fuel_uplift

// Has a truck's six-digit totalizer show these readings, for fuel of density 800.
pub fn set_meter(truck: Str, before: Litres, after: Litres, temperature: Celsius = 15) {
  totalizer = Totalizer { before, after, range: 1_000_000 }
  Meter.set_reading(truck, Reading { totalizer, density: 800, temperature })
}
