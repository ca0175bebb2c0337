import fuel_uplift
import system { FakeLog, FakeStdout }

const sample_flight = Flight {
  number: "XY1",
  truck: "T1",
  ordered: 8_000,
  gauges: Gauges { before: 2_000, after: 10_000 },
}

test "a flight is held until its meter can be read" with fuel_uplift {
  Meter.add_truck("T1", totalizer: 999_000)
  Meter.pump("T1", 10_000)
  Meter.fail_next("T1", :unreachable)
  expect clearance(sample_flight) == "hold, not checked: the meter can't be reached"
  expect clearance(sample_flight).starts_with("cleared: meter 8000.000 kg")
}

test "a flight is held if the meter and the gauges agree on less than was ordered"
    with fuel_uplift {
  Meter.add_truck("T1")
  Meter.pump("T1", 10_000)
  expect clearance(Flight { ..sample_flight, ordered: 9_000 })
    .starts_with("hold, 9000.000 kg was ordered")
}

// The gauges are 150 kg over the meter, so comparing them with the order would clear both.
test "the metered mass may be 2% of the order away from it, and no more" with fuel_uplift {
  Meter.add_truck("T1")
  Meter.pump("T1", 12_250)  // This is 9,800 kg.
  flight = Flight { ..sample_flight, gauges: Gauges { before: 0, after: 9_950 } }

  expect clearance(Flight { ..flight, ordered: 10_000 }).starts_with("cleared")
  expect clearance(Flight { ..flight, ordered: 10_000.001 })
    .starts_with("hold, 10000.001 kg was ordered")
}

test "the demo clears one flight and holds two" {
  var stdout = FakeStdout.new()
  with Console = edit stdout, Log = FakeLog.new() { main() }
  expect stdout.out.utf8_lossy().lines() == [
    "XY101 cleared: meter 9907.500 kg (12500.000 L at 792.600 kg/m³), "
      + "gauges 9900.000 kg, difference 7.500 kg, tolerance 198.000 kg",
    "XY202 hold, discrepancy: meter 4051.500 kg (5000.000 L at 810.300 kg/m³), "
      + "gauges 3700.000 kg, difference 351.500 kg, tolerance 100.000 kg",
    "XY303 hold, not checked: the truck is still pumping",
  ]
}
