// These try the limits on a meter's density and temperature, by each way to get an uplift.
import fuel_uplift {
  Celsius, Density, Gauges, Mass, Meter, Reading, Tolerance, Totalizer, check_uplift, read_uplift,
}

with fuel_uplift

const usual = Tolerance { percent: 2, minimum: 100 }

// A reading of 10,000 L.
fn delivery(density: Density, temperature: Celsius) -> Reading {
  Reading {
    totalizer: Totalizer { before: 0, after: 10_000, range: 1_000_000 },
    density,
    temperature,
  }
}

fn expect_refused(reading: Reading) {
  Meter.set_reading("T1", reading)
  gauges = Gauges { before: 2_000, after: each<Mass>(2_000, 10_000) }

  expect check_uplift("T1", gauges, usual) fails :impossible_fuel(reading)
  expect read_uplift("T1") fails :impossible_fuel(reading)
  expect reading.uplift() fails :impossible_fuel(reading)
}

test "a density in kg/L is refused, whether or not the gauges rose" {
  expect_refused(delivery(0.8, 15))
}
