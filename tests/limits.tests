// These try the limits on a meter's density and temperature, by each way to get an uplift.
import fuel_uplift {
  Celsius, Density, Gauges, Mass, Meter, Reading, Totalizer, check_uplift, read_uplift,
}
import ./helpers { usual }

with fuel_uplift

// A reading of 10,000 L.
fn delivery(density: Density, temperature: Celsius) -> Reading {
  Reading {
    totalizer: Totalizer { before: 0, after: 10_000, range: 1_000_000 },
    density,
    temperature,
  }
}

fn expect_refused(reading: Reading) {
  Meter.set_reading("T1", reading)
  gauges = Gauges { before: 2_000, after: each<Mass>(2_000, 10_000) }

  expect check_uplift("T1", gauges, usual) fails :impossible_fuel(reading)
  expect read_uplift("T1") fails :impossible_fuel(reading)
  expect reading.uplift() fails :impossible_fuel(reading)
}

test "a density in kg/L is refused, whether or not the gauges rose" {
  expect_refused(delivery(0.8, 15))
}

test "fuel outside the limits is refused even if nothing was pumped" {
  totalizer = Totalizer { before: 0, after: 0, range: 1_000_000 }
  expect_refused(Reading { ..delivery(0.8, 15), totalizer })
}

test "a density in pounds per gallon, or just outside the limits, is refused" {
  expect_refused(delivery(each<Density>(6.7, 599.999, 1_000.001), 15))
}

test "a temperature just outside the limits, or above them in °F or kelvin, is refused" {
  expect_refused(delivery(800, each<Celsius>(-60.01, 70.01, 77, 298.15)))
}

test "both ends are allowed, though the corrected density lies outside them" {
  expect "{delivery(600, 70).uplift()}" == "5593.000 kg (10000.000 L at 559.300 kg/m³)"
  expect "{delivery(1_000, -60).uplift()}" == "10555.000 kg (10000.000 L at 1055.500 kg/m³)"
}

test "avgas is within the limits" {
  Meter.set_reading("T1", delivery(720, 25))
  verdict = check_uplift("T1", Gauges { before: 2_000, after: 9_108 }, usual, expansion: 0.92)
  expect verdict is :within_tolerance(_) and verdict.figures().uplift.mass == 7_108
}

test "a bad totalizer is reported ahead of fuel that's outside the limits" {
  totalizer = Totalizer { before: 0, after: 1_000_000, range: 1_000_000 }
  reading = Reading { ..delivery(0.8, 15), totalizer }
  expect reading.uplift() fails :impossible_totalizer(reading)
}

test "a temperature in °F that's within the limits is taken as °C" {
  expect delivery(800, 59).uplift().mass == 7_674.4
}

test "the limits don't apply to a density or a mass that's worked out directly" {
  expect fuel_uplift.corrected_density(0.8, 15) == 0.8
  expect fuel_uplift.corrected_density(800, 77) == 754.12
  expect fuel_uplift.to_kilograms(10_000, 0.8) == 8
}
