// These close flights in a log, as a dispatch program would once they've left.
import fuel_uplift { CheckError, FlightFigures, FuelLog, Gauges, Litres, Meter }
import ./helpers { check_xy1, check_xy2, deliver, summary, two_flight_log, usual }

with fuel_uplift

test "closing hands back a flight's deliveries, and leaves the other flight alone" {
  var log = two_flight_log()
  recorded = copy log.deliveries
  xy2 = check_xy2(log)
  expect xy2 is :cleared(FlightFigures { metered: 4_000, tolerance: 100, .. })

  archive = log.close_flight("XY1")
  expect summary(archive) == ["XY1 T1 in 8000.000", "XY1 T3 out 1000.000"]
  expect archive == [recorded[0], recorded[2]] and log.deliveries == [recorded[1]]
  expect check_xy1(log, 0, 7_000, 7_000) fails CheckError.no_delivery
  expect check_xy2(log) == xy2
}

test "a flight with no delivery can't be closed, and the log stays as it was" {
  var log = FuelLog.new()
  expect log.close_flight("XY1") fails CheckError.no_delivery
  expect log == FuelLog.new()

  log = two_flight_log()
  expect log.close_flight(each("xy1", "XY1 ", "")) fails CheckError.no_delivery
  expect log == two_flight_log() and log.deliveries.size == 3

  expect log.close_flight("XY1").size == 2
  earlier = copy log
  expect log.close_flight("XY1") fails CheckError.no_delivery
  expect log == earlier
}

test "a later flight of the same name starts with no deliveries" {
  var log = FuelLog.new()
  deliver(edit log, "XY1", "T1", 0, 10_000)
  _ = log.close_flight("XY1")

  for _ in 0..2 { deliver(edit log, "XY1", "T1", 10_000, 18_000) }
  clearance = check_xy1(log, 2_000, 8_400, required: 8_400)
  expect clearance is :cleared(FlightFigures { tolerance: 128, .. })
  expect summary(clearance.figures().deliveries) == ["XY1 T1 in 6400.000"]
  expect summary(log.close_flight("XY1")) == ["XY1 T1 in 6400.000"]
}

test "a held flight is closed without reading a meter" {
  var log = FuelLog.new()
  deliver(edit log, "XY1", "T1", 0, 10_000)
  deliver(edit log, "XY1", "T2", 0, 5_000)
  deliver(edit log, "XY1", "T1", 0, 10_500)
  expect check_xy1(log, 0, 9_000, required: 9_000)
    is :held(FlightFigures { difference: 3_400, .. }, [:discrepancy])

  for truck in ["T1", "T2"] { Meter.fail_next(truck, :unreachable) }
  expect summary(log.close_flight("XY1")) == ["XY1 T1 in 8400.000", "XY1 T2 in 4000.000"]
  expect log.deliveries.is_empty() and Meter.read.calls.size == 3
}

test "another flight's delivery can be resumed after a closing" {
  var log = FuelLog.new()
  deliver(edit log, "XY1", "T1", 0, 10_000)
  deliver(edit log, "XY2", "T1", 10_000, 15_000)
  deliver(edit log, "XY2", "T2", 0, 2_000)
  _ = log.close_flight("XY1")

  deliver(edit log, "XY2", "T1", 10_000, 15_500)
  clearance = log.check_flight("XY2", Gauges { before: 1_000, after: 7_000 }, usual, 7_000)
  expect clearance is :cleared(FlightFigures { tolerance: 120, .. })
  expect summary(clearance.figures().deliveries) == ["XY2 T1 in 4400.000", "XY2 T2 in 1600.000"]
}

test "a closed delivery that isn't forgotten is refused, even for a later flight of its name" {
  var log = FuelLog.new()
  deliver(edit log, "XY1", "T1", 0, 10_000)
  _ = log.close_flight("XY1")
  if each(false, true) {
    deliver(edit log, "XY3", "T1", 10_000, 11_000)
    _ = log.close_flight("XY3")
  }

  earlier = copy log
  flight = each("XY1", "XY2")
  expect deliver(edit log, flight, "T1", 0, each<Litres>(10_000, 10_500)) fails :already_recorded(
    "XY1"
  )
  expect deliver(edit log, flight, "T1", 0, 0) fails :no_litres
  expect log == earlier

  // Another truck's delivery may start at the same reading.
  deliver(edit log, flight, "T2", 0, 10_000)
}

test "closing a truck's latest delivery doesn't let an earlier one be replaced" {
  var log = FuelLog.new()
  deliver(edit log, "XY3", "T1", 0, 1_000)
  deliver(edit log, "XY2", "T1", 1_000, 6_000)
  deliver(edit log, "XY1", "T1", 6_000, 16_000)
  for flight in ["XY1", "XY3"] {
    _ = log.close_flight(flight)
    expect deliver(edit log, "XY2", "T1", 1_000, 16_000) fails :already_recorded("XY2")
    expect check_xy2(log) is :cleared(_)
  }
}

test "many flights are closed at once, with their archives in the order asked for" {
  var log = two_flight_log()
  deliver(edit log, "XY3", "T2", 5_000, 6_000)
  deliver(edit log, "XY1", "T2", 6_000, 7_000)

  expect log.close_flights(["XY2", "XY1"]).map(archive => summary(archive))
    == [["XY2 T2 in 4000.000"], ["XY1 T1 in 8000.000", "XY1 T3 out 1000.000", "XY1 T2 in 800.000"]]
  expect summary(log.deliveries) == ["XY3 T2 in 800.000"]
  expect deliver(edit log, "XY3", "T2", 0, 5_000) fails :already_recorded("XY2")
  expect deliver(edit log, "XY3", "T2", 5_000, 7_000) fails :already_recorded("XY3")
}

test "no flight is closed if one of many has no delivery, or is named twice" {
  var log = two_flight_log()
  expect log.close_flights(["XY1", "XY2", each("XY3", "XY1", "XY2")]) fails CheckError.no_delivery
  expect log == two_flight_log()
}

test "closing no flights does nothing" {
  var log = two_flight_log()
  expect log.close_flights([]).is_empty() and log == two_flight_log()
}
