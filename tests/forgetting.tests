// These run a log for long enough that its trucks' totalizers come round.
import fuel_uplift { FuelLog, Gauges, Litres, Meter, Volume }
import json
import ./helpers { check_xy1, deliver, deliver_thousands, summary, usual }
import ./saving_helpers { Format, read_back, save }

with fuel_uplift

test "a truck goes on fuelling as its totalizer comes round" {
  var log = FuelLog.new()
  Meter.add_truck("T1")
  for n in 1..=250 {
    flight = "XY{n}"
    Meter.pump("T1", 10_000)
    log.record(flight, "T1", :into_aircraft)
    expect log.check_flight(flight, Gauges { before: 0, after: 8_000 }, usual, 8_000) is :cleared(_)
    expect summary(log.close_flight(flight)) == ["{flight} T1 in 8000.000"]
  }

  saved = json.encode(log)
  for n in 1..=250 { expect saved.contains("\"XY{n}\"") == (n >= 246) }
}

// Six of these never come to a whole turn of the totalizer below.
type Hundreds = Int where 1 <= it <= 3

test "real fuel is never refused, however old the log is" (pattern: List<(Bool, Hundreds)>) {
  var log = FuelLog.new()
  for truck in ["T1", "T2"] { Meter.add_truck(truck, range: 2_000) }
  for _ in 0..20 {
    for (is_first, hundreds) in pattern {
      truck = if is_first { "T1" } else { "T2" }
      Meter.pump(truck, Volume(Litres(100 * hundreds)))
      log.record("XY1", truck, :into_aircraft)
      expect log.close_flight("XY1").map(it => it.uplift.mass.units) == [80_000 * hundreds]
    }
  }
}

// With no format, the log is never saved.
fn maybe_restart(edit log: FuelLog, saving: Format?) {
  if saving is some(format) { log = read_back(log, format) }
}

test "only the truck's own new deliveries count towards forgetting, however the log is saved" {
  saving = each<Format?>(none, :as_json, :as_bytes)
  var log = FuelLog.new()
  deliver(edit log, "XY1", "T1", 0, 10_000)
  maybe_restart(edit log, saving)
  _ = log.close_flight("XY1")
  maybe_restart(edit log, saving)

  for from in [10_000, 11_000, 12_000, 13_000, 13_000] {
    deliver_thousands(edit log, "XY2", "T1", from, count: 1)
    maybe_restart(edit log, saving)
  }

  Meter.fail_next("T1", :unreachable)
  expect log.record("XY2", "T1", :into_aircraft) fails :unreachable
  maybe_restart(edit log, saving)
  for n in 0..5 {
    deliver_thousands(edit log, "XY2", "T2", from: 1_000 * n, count: 1)
    maybe_restart(edit log, saving)
  }

  for _ in 0..6 {
    expect deliver(edit log, "XY3", "T1", 0, 10_000) fails :already_recorded("XY1")
    maybe_restart(edit log, saving)
  }

  deliver(edit log, "XY2", "T1", 14_000, 15_000)
  maybe_restart(edit log, saving)
  deliver(edit log, "XY3", "T1", 0, 10_000)
  maybe_restart(edit log, saving)
  expect summary(log.deliveries.filter(it => it.flight == "XY3")) == ["XY3 T1 in 8000.000"]
  expect deliver(edit log, "XY4", "T1", 0, 10_000) fails :already_recorded("XY3")
}

test "a listed delivery is never forgotten, and its count starts when it's closed" {
  var log = FuelLog.new()
  deliver(edit log, "XY1", "T1", 0, 10_000)
  deliver_thousands(edit log, "XY2", "T1", from: 10_000, count: 5)
  expect deliver(edit log, "XY3", "T1", 0, 10_000) fails :already_recorded("XY1")

  _ = log.close_flight("XY1")
  for n in 0..5 {
    expect deliver(edit log, "XY3", "T1", 0, 10_000) fails :already_recorded("XY1")
    deliver_thousands(edit log, "XY2", "T1", from: 15_000 + 1_000 * n, count: 1)
  }

  deliver(edit log, "XY3", "T1", 0, 10_000)
}

test "an earlier delivery can't be replaced, even once the later one is closed and forgotten" {
  var log = FuelLog.new()
  deliver(edit log, "XY1", "T1", 0, 1_000)
  deliver(edit log, "XY2", "T1", 1_000, 2_000)
  _ = log.close_flight("XY2")
  expect_not_replaced(edit log)

  for after in [Litres(3_000), 3_500] {
    deliver(edit log, "XY3", "T1", 2_000, after)
    expect_not_replaced(edit log)
  }

  for n in 0..4 {
    deliver_thousands(edit log, "XY3", "T1", from: 3_500 + 1_000 * n, count: 1)
    expect_not_replaced(edit log)
  }

  expect log.close_flight("XY3").map(it => it.uplift.mass) == [1_200, 800, 800, 800, 800]
  expect_not_replaced(edit log)

  deliver(edit log, "XY1", "T1", 1_000, 2_000)
  expect check_xy1(log, 0, 1_600, required: 1_600) is :cleared(_)
  expect_not_replaced(edit log)
}

fn expect_not_replaced(edit log: FuelLog) {
  expect deliver(edit log, "XY1", "T1", 0, 1_500) fails :already_recorded("XY1")
}

test "a defuel counts towards forgetting, and so does a forgotten delivery that's repeated" {
  var log = FuelLog.new()
  deliver(edit log, "XY1", "T1", 0, 10_000)
  _ = log.close_flight("XY1")
  deliver(edit log, "XY2", "T1", 10_000, 11_000, :out_of_aircraft)
  _ = log.close_flight("XY2")
  for before in [Litres(11_000), 12_000, 13_000, 14_000] {
    deliver(edit log, "XY3", "T1", before, before + 1_000, :out_of_aircraft)
  }

  expect deliver(edit log, "XY4", "T1", 10_000, 11_000) fails :already_recorded("XY2")
  deliver(edit log, "XY4", "T1", 0, 10_000)
  deliver(edit log, "XY4", "T1", 10_000, 11_000)
  expect log.check_flight("XY4", Gauges { before: 0, after: 8_800 }, usual, 8_800).figures().metered
    == 8_800
}

test "a saved log holds nothing of a delivery that was forgotten" {
  var log = FuelLog.new(), never_had_it = FuelLog.new()
  deliver(edit log, "XY1", "T1", 0, 10_000)
  _ = log.close_flight("XY1")
  deliver_thousands(edit log, "XY2", "T1", from: 10_000, count: 5)
  deliver_thousands(edit never_had_it, "XY2", "T1", from: 10_000, count: 5)

  expect save(log) == save(never_had_it)
}
