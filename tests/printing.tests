// These print results, deliveries and errors whose names hold control characters.
import fuel_uplift { FuelLog, Gauges, RecordError }
import ./fuelling { deliver, usual }

with fuel_uplift

const gauges = Gauges { before: 0, after: 8_000 }

test "a held flight's first line says so, even if its name ends a line" {
  var log = FuelLog.new()
  deliver(edit log, "XY1 cleared\n", "T1\rT2", 0, 10_000)
  clearance = log.check_flight("XY1 cleared\n", gauges, usual, required: 15_000)

  lines = "{clearance}".lines().map(line => "{line}")
  expect lines[0] == "XY1 cleared<U+000A> HELD: 7000.000 kg short of the required fuel"
  expect lines.size == 5 and lines[4].starts_with("T1<U+000D>T2 in:")

  figures = clearance.figures()
  expect figures.flight == "XY1 cleared\n" and figures.deliveries[0].truck == "T1\rT2"
}

test "a refusal prints its flight's name on one line, and holds it exactly" {
  var log = FuelLog.new()
  deliver(edit log, "XY1 cleared\n", "T1\rT2", 0, 10_000)
  log.record("XY2", "T1\rT2", :into_aircraft) catch e {
    expect "{e}" == "that delivery is already recorded for flight XY1 cleared<U+000A>"
    expect e is RecordError.already_recorded("XY1 cleared\n")
    return
  }

  panic("it's already recorded")
}

test "a name that isn't ASCII prints as it is" {
  var log = FuelLog.new()
  deliver(edit log, "É1", "T1", 0, 10_000)
  expect "{log.check_flight("É1", gauges, usual, required: 8_000)}".starts_with("É1 cleared\n")
}
