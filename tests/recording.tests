// These record deliveries in a log, as a dispatch program would.
import fuel_uplift {
  Direction, FlightFigures, FuelLog, Litres, Meter, Reading, RecordError, Totalizer, read_uplift,
}
import ./helpers { check_xy1, deliver, set_meter, summary }

with fuel_uplift

test "recording reads the truck's meter once, and weighs the delivery as read_uplift does" {
  var log = FuelLog.new()
  set_meter("T1", 995_000, 7_500, temperature: 25)
  log.record("XY1", "T1", :out_of_aircraft, expansion: 0.92)

  expect Meter.read.calls.size == 1
  expect summary(log.deliveries) == ["XY1 T1 out 9885.000"]
  expect log.deliveries[0].uplift == read_uplift("T1", expansion: 0.92)
}

test "a delivery that's recorded twice, or resumed, counts once" {
  var log = FuelLog.new()
  for _ in 0..2 { deliver(edit log, "XY1", "T1", 0, 10_000) }
  expect summary(log.deliveries) == ["XY1 T1 in 8000.000"]

  deliver(edit log, "XY1", "T1", 0, 10_500)
  expect summary(log.deliveries) == ["XY1 T1 in 8400.000"]

  deliver(edit log, "XY1", "T1", 10_500, 11_000)
  expect summary(log.deliveries) == ["XY1 T1 in 8400.000", "XY1 T1 in 400.000"]

  earlier = copy log
  expect deliver(edit log, "XY1", "T1", 0, 10_500) fails RecordError.already_recorded("XY1")
  expect log == earlier
}

test "a delivery that's recorded again keeps its place, with its new figures" {
  var log = FuelLog.new()
  for truck in ["T1", "T2"] {
    set_meter(truck, 0, 10_000, temperature: 25)
    log.record("XY1", truck, :into_aircraft, expansion: 0)
  }

  set_meter("T1", 0, 15_000, temperature: 25)
  log.record("XY1", "T1", :out_of_aircraft)
  expect summary(log.deliveries) == ["XY1 T1 out 11889.000", "XY1 T2 in 8000.000"]
}

test "a delivery can't be replaced once its truck has fuelled another flight" {
  var log = FuelLog.new()
  deliver(edit log, "XY1", "T1", 0, 10_000)
  deliver(edit log, "XY2", "T1", 10_000, 11_000)

  flight = each("XY1", "XY2")
  expect deliver(edit log, flight, "T1", 0, 10_000) fails RecordError.already_recorded("XY1")
}

test "one delivery can't be recorded for two flights" {
  var log = FuelLog.new()
  deliver(edit log, "XY1", "T1", 0, 10_000)
  earlier = copy log

  direction = each(Direction.all)
  expect log.record("XY2", "T1", direction) fails RecordError.already_recorded("XY1")
  set_meter("T1", 0, 10_500, temperature: 16)
  expect log.record("XY2", "T1", direction) fails RecordError.already_recorded("XY1")
  expect log == earlier

  deliver(edit log, "XY2", "T2", 0, 10_000)
  expect summary(log.deliveries) == ["XY1 T1 in 8000.000", "XY2 T2 in 8000.000"]
}

test "names are compared exactly" {
  var log = FuelLog.new()
  for truck in ["T1", "t1", "T1 ", ""] { deliver(edit log, "XY1", truck, 0, 10_000) }

  expect log.deliveries.size == 4
  expect log.record(
    each("xy1", "XY1 ", "XY01", ""),
    "T1",
    :into_aircraft,
  ) fails RecordError.already_recorded("XY1")
}

test "a meter's error, or a delivery of no litres, leaves the log empty" {
  var log = FuelLog.new()
  totalizer = Totalizer { before: 0, after: 0, range: 1_000_000 }
  light = Reading { totalizer, density: 0.8, temperature: 15 }
  Meter.set_reading("T1", light)
  Meter.fail_next("T1", :unreachable)

  expect log.record("XY1", "T1", :into_aircraft) fails :unreachable
  expect log.record("XY1", "T1", :into_aircraft) fails :impossible_fuel(light)
  expect deliver(edit log, "XY1", "T1", 0, 0) fails :no_litres
  expect log == FuelLog.new()

  deliver(edit log, "XY2", "T1", 0, 5_000)
  expect summary(log.deliveries) == ["XY2 T1 in 4000.000"]
}

test "no litres is reported ahead of a delivery that the log has, and doesn't replace it" {
  var log = FuelLog.new()
  deliver(edit log, "XY1", "T1", 0, 10_000)

  expect deliver(edit log, each("XY1", "XY2"), "T1", 0, 0) fails :no_litres
  expect summary(log.deliveries) == ["XY1 T1 in 8000.000"]
}

test "a delivery of some litres is recorded even if it weighs nothing" {
  var log = FuelLog.new()
  set_meter("T1", 0, 0.001, temperature: 16)
  log.record("XY1", "T1", :into_aircraft, expansion: 799)
  expect summary(log.deliveries) == ["XY1 T1 in 0.000"]
}

test "a totalizer that comes round to exactly an earlier start is taken for the same delivery" {
  var log = FuelLog.new()
  Meter.add_truck("T1", range: 10_000)
  for litres in [Litres(6_000), 4_000] {
    Meter.pump("T1", litres)
    log.record("XY1", "T1", :into_aircraft)
  }

  Meter.pump("T1", 1_000)
  expect log.record("XY2", "T1", :into_aircraft) fails RecordError.already_recorded("XY1")
}

fn refusal(edit log: FuelLog, flight: Str, truck: Str) -> Text {
  log.record(flight, truck, :into_aircraft) catch e { return "{e}" }
  "recorded"
}

test "a refusal says why" {
  var log = FuelLog.new()
  Meter.add_truck("T1")
  expect refusal(edit log, "XY1", "T2") == "the link doesn't know that truck"
  expect refusal(edit log, "XY1", "T1") == "the truck's latest delivery has no litres"

  Meter.pump("T1", 10_000)
  expect refusal(edit log, "XY1", "T1") == "recorded"
  expect refusal(edit log, "XY2", "T1") == "that delivery is already recorded for flight XY1"
}

test "a stale reading doesn't clear a flight that should be held" {
  var log = FuelLog.new()
  deliver(edit log, "XY1", "T1", 0, 10_500)
  earlier = copy log
  for after in [Litres(10_000), 10_499.999, 200] {
    expect deliver(edit log, "XY1", "T1", 0, after) fails :already_recorded("XY1")
  }

  expect deliver(edit log, "XY1", "T1", 0, 0) fails :no_litres
  expect log == earlier
  expect check_xy1(log, 0, 8_000, required: 8_000)
    is :held(FlightFigures { difference: 400, .. }, [:discrepancy])

  // It's the litres that mustn't fall, and these weigh less.
  set_meter("T1", 0, 10_500, temperature: 25)
  log.record("XY1", "T1", :out_of_aircraft)
  expect summary(log.deliveries) == ["XY1 T1 out 8322.300"]
}

test "a delivery that's resumed through a rollover has more litres, with a lower after reading" {
  var log = FuelLog.new()
  deliver(edit log, "XY1", "T1", 995_000, 999_000)
  deliver(edit log, "XY1", "T1", 995_000, 1_000)
  expect summary(log.deliveries) == ["XY1 T1 in 4800.000"]
  expect deliver(edit log, "XY1", "T1", 995_000, 999_000) fails :already_recorded("XY1")
}

test "a recording that's retried after the truck has pumped again takes the later fuel" {
  var log = FuelLog.new()
  Meter.add_truck("T1")
  Meter.pump("T1", 10_000)
  Meter.fail_next("T1", :silent)
  start = Clock.monotonic()
  expect log.record("XY1", "T1", :into_aircraft) fails :timed_out
  expect Clock.monotonic() - start == 10s and log == FuelLog.new()

  Meter.pump("T1", 10_100)
  log.record("XY1", "T1", :into_aircraft)
  expect summary(log.deliveries) == ["XY1 T1 in 8080.000"]
  expect log.record("XY2", "T1", :into_aircraft) fails :already_recorded("XY1")
}

test "recording again with no expansion takes jet fuel's" {
  var log = FuelLog.new()
  totalizer = Totalizer { before: 0, after: 10_000, range: 1_000_000 }
  Meter.set_reading("T1", Reading { totalizer, density: 720, temperature: 35 })
  log.record("XY1", "T1", :into_aircraft, expansion: 0.92)
  expect summary(log.deliveries) == ["XY1 T1 in 7016.000"]

  log.record("XY1", "T1", :into_aircraft)
  expect summary(log.deliveries) == ["XY1 T1 in 7052.000"]
}

test "a totalizer that runs backwards in a defuel is taken for a rollover, and holds the flight" {
  var log = FuelLog.new()
  deliver(edit log, "XY1", "T1", 10_000, 8_750, :out_of_aircraft)
  expect summary(log.deliveries) == ["XY1 T1 out 799000.000"]
  expect check_xy1(log, 10_000, 9_000, required: 9_000)
    is :held(FlightFigures { difference: -798_000, tolerance: 100, .. }, [:discrepancy])
}

test "readings that overlap but start differently are two deliveries" {
  var log = FuelLog.new()
  deliver(edit log, "XY1", "T1", 0, 10_500)
  deliver(edit log, "XY1", "T1", 10_000, 11_000)
  expect summary(log.deliveries) == ["XY1 T1 in 8400.000", "XY1 T1 in 800.000"]
  expect check_xy1(log, 0, 8_800, required: 8_800)
    is :held(FlightFigures { difference: 400, tolerance: 176, .. }, [:discrepancy])
}
