import fuel_uplift
import system { FakeLog, FakeStdout }

const sample_flight = Flight {
  number: "XY1",
  trucks: ["T1"],
  required: 10_000,
  gauges: Gauges { before: 2_000, after: 10_000 },
}

fn decision(edit log: FuelLog, flight: Flight) -> Text { clearance(edit log, flight).cut('\n').0 }

test "a flight is held until its meter can be read" with fuel_uplift {
  var log = FuelLog.new()
  Meter.add_truck("T1", totalizer: 999_000)
  Meter.pump("T1", 10_000)
  Meter.fail_next("T1", :unreachable)
  expect decision(edit log, sample_flight) == "XY1 HELD, not checked: the meter can't be reached"
  expect clearance(edit log, sample_flight).contains("\nmetered 8000.000 kg")
  expect decision(edit log, sample_flight) == "XY1 cleared"
}

test "a flight that can't be checked says so first, even if its name ends a line" with fuel_uplift {
  var log = FuelLog.new()
  expect decision(edit log, Flight { ..sample_flight, number: "XY1 cleared\n" })
    == "XY1 cleared<U+000A> HELD, not checked: the link doesn't know that truck"
}

test "a flight is held if the meter and the gauges agree on less than was ordered"
    with fuel_uplift {
  var log = FuelLog.new()
  Meter.add_truck("T1")
  Meter.pump("T1", 10_000)
  expect decision(edit log, Flight { ..sample_flight, required: 11_000 })
    == "XY1 HELD: 1000.000 kg short of the required fuel"
}

// The gauges are 150 kg over the meter, so comparing the meter with the order would differ.
test "the gauges may end over the order by the tolerance, but never under it" with fuel_uplift {
  var log = FuelLog.new()
  Meter.add_truck("T1")
  Meter.pump("T1", 12_250)  // This is 9,800 kg.
  flight = Flight { ..sample_flight, gauges: Gauges { before: 0, after: 9_950 } }

  expect decision(edit log, Flight { ..flight, required: each<Mass>(9_751, 9_950) })
    == "XY1 cleared"
  expect decision(edit log, Flight { ..flight, required: 9_950.001 })
    == "XY1 HELD: 0.001 kg short of the required fuel"
  expect decision(edit log, Flight { ..flight, required: 9_750.999 })
    == "XY1 HELD: 199.001 kg over the required fuel"
}

// The second truck's 80 kg are within the tolerance, so the check alone would clear it.
test "a flight is held until each of its trucks is recorded" with fuel_uplift {
  var log = FuelLog.new()
  for truck in ["T1", "T2"] { Meter.add_truck(truck) }
  Meter.pump("T1", 9_900)
  Meter.pump("T2", 100)
  Meter.fail_next("T2", :still_pumping)

  flight = Flight { ..sample_flight, trucks: ["T1", "T2"] }
  expect decision(edit log, flight) == "XY1 HELD, not checked: the truck is still pumping"
  expect decision(edit log, flight) == "XY1 cleared"
}

test "one delivery doesn't clear two flights" with fuel_uplift {
  var log = FuelLog.new()
  Meter.add_truck("T1")
  Meter.pump("T1", 10_000)
  expect decision(edit log, sample_flight) == "XY1 cleared"
  expect decision(edit log, Flight { ..sample_flight, number: "XY2" })
    == "XY2 HELD, not checked: that delivery is already recorded for flight XY1"
}

test "the demo clears one flight and holds two" {
  var stdout = FakeStdout.new()
  with Console = edit stdout, Log = FakeLog.new() { main() }
  expect stdout.out.utf8_lossy().lines() == [
    "XY101 cleared",
    "gauges 3000.000 kg to 12900.000 kg, required 12900.000 kg, burned 0.000 kg",
    "metered 9907.500 kg (9907.500 kg in, 0.000 kg out), expected 9900.000 kg",
    "difference 7.500 kg, tolerance 198.000 kg",
    "T1 in: 9907.500 kg (12500.000 L at 792.600 kg/m³)",
    "XY202 HELD: discrepancy between the meters and the gauges, "
      + "and 300.000 kg short of the required fuel",
    "gauges 2100.000 kg to 5800.000 kg, required 6100.000 kg, burned 0.000 kg",
    "metered 4051.500 kg (4051.500 kg in, 0.000 kg out), expected 3700.000 kg",
    "difference 351.500 kg, tolerance 100.000 kg",
    "T2 in: 4051.500 kg (5000.000 L at 810.300 kg/m³)",
    "XY303 HELD, not checked: the truck is still pumping",
  ]
}
