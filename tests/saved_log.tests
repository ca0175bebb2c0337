// These save a log and read it back, as a dispatch program that restarts would.
import bytes { Bytes }
import fuel_uplift { Direction, FuelLog, Litres, Meter, Reading, Totalizer }
import json { Json }
import ./helpers { check_xy1, check_xy2, deliver, summary, two_flight_log, wide_body_log }
import ./saving_helpers { Format, RawUplift, complaint, read_back }

with fuel_uplift

test "a log that's read back gives the same result, and still counts each delivery once" {
  original = wide_body_log()
  var log = read_back(original, each(Format.all))
  expect log == original
  expect check_xy1(log, 8_000, 96_000, 96_000) == check_xy1(original, 8_000, 96_000, 96_000)

  expect log.record("XY2", "T2", :into_aircraft) fails :already_recorded("XY1")
  log.record("XY1", "T2", :into_aircraft)
  expect check_xy1(log, 8_000, 96_000, 96_000).figures().metered == 87_630
}

// The totalizer has wrapped, so the latest delivery isn't the one that starts highest.
test "a log that's read back knows each truck's latest delivery" {
  var original = wide_body_log()
  deliver(edit original, "XY2", "T1", 55_000, 56_000, :out_of_aircraft)

  var log = read_back(original, each(Format.all))
  log.record("XY2", "T1", :out_of_aircraft)
  expect deliver(edit log, "XY1", "T1", 995_000, 55_000) fails :already_recorded("XY1")
  expect log == original
}

test "an empty log reads back" {
  expect read_back(FuelLog.new(), each(Format.all)) == FuelLog.new()
}

test "a log is smaller once a flight is closed, and reads back without that flight" {
  var original = two_flight_log()
  _ = original.close_flight("XY1")
  expect json.encode(original).size < json.encode(two_flight_log()).size
  expect bytes.encode(original).size < bytes.encode(two_flight_log()).size

  var log = read_back(original, each(Format.all))
  expect log == original and summary(log.deliveries) == ["XY2 T2 in 4000.000"]
  expect check_xy2(log) == check_xy2(two_flight_log())
  expect check_xy1(log, 0, 7_000, 7_000) fails :no_delivery
  expect log.record("XY2", "T1", :into_aircraft) fails :already_recorded("XY1")
}

test "a saved log keeps only the truck, the start, the flight and the count of a closed delivery" {
  var log = wide_body_log()
  _ = log.close_flight("XY1")
  deliver(edit log, "XY2", "T2", 50_000, 51_000)
  _ = log.close_flight("XY2")
  expect json.encode(log)
    == `{"deliveries":[],"closed":{`
      + `"T1":{"flight_by_start":[[995000.000,"XY1"]],"count_by_start":[],"has_latest":true},`
      + `"T2":{"flight_by_start":[[0.000,"XY1"],[50000.000,"XY2"]],`
      + `"count_by_start":[[0.000,1]],"has_latest":true}}}`
}

// The delivery's figures take as little room as they can, so that there's the least to gain.
test "closing even the smallest delivery makes a saved log smaller" {
  name = "x".repeat(each(0, 1_000))
  var log = if each(true, false) { FuelLog.new() } else { wide_body_log() }
  totalizer = Totalizer { before: 0, after: 0.001, range: 0.002 }
  Meter.set_reading(name, Reading { totalizer, density: 600, temperature: 0 })
  log.record(name, name, :into_aircraft, expansion: 0)

  earlier = copy log
  _ = log.close_flight(name)
  expect json.encode(log).size < json.encode(earlier).size
  expect bytes.encode(log).size < bytes.encode(earlier).size
}

test "a log that's read back knows whether a truck's latest delivery was closed" {
  var original = two_flight_log()
  deliver(edit original, "XY1", "T2", 5_000, 6_000)
  deliver(edit original, "XY2", "T1", 10_000, 11_000)
  _ = original.close_flight("XY1")

  var log = read_back(original, each(Format.all))
  expect deliver(edit log, "XY2", "T2", 0, 6_000) fails :already_recorded("XY2")
  deliver(edit log, "XY2", "T1", 10_000, 12_000)
  expect summary(log.deliveries) == ["XY2 T2 in 4000.000", "XY2 T1 in 1600.000"]
}

test "a file with no list of deliveries isn't taken for an empty log" {
  expect json.try_decode<FuelLog>(each("", `{}`, `{"deliveries":null}`, "[]")) is none
  expect bytes.try_decode<FuelLog>([]) is none
}

// These have the fields of a saved log with no closed flight, and none of its rules.
data RawLog is Json, Bytes { deliveries: List<RawDelivery> }
data RawDelivery { flight: Text, truck: Text, direction: Direction, uplift: RawUplift }

// Expects both formats to refuse the wide-body's log after this edit, and only after it.
fn expect_refused(why: Str, change: fn(edit List<RawDelivery>)) {
  var raw = json.decode<RawLog>(json.encode(wide_body_log()))
  expect bytes.try_decode<FuelLog>(bytes.encode(raw)) == wide_body_log()

  change(edit raw.deliveries)
  expect bytes.try_decode<FuelLog>(bytes.encode(raw)) is none
  expect complaint<FuelLog>(json.encode(raw)).contains(why)
}

// Recording it again for XY1 would have replaced it, but a saved log never holds both.
test "a saved log is refused if it holds a delivery twice, for one flight or for two" {
  flight = each("XY1", "XY2")
  direction = each(Direction.all)
  at = each(0, 1)
  expect_refused("must hold each delivery once", deliveries => {
    deliveries.push(RawDelivery { ..deliveries[at], flight, direction })
  })
}

test "a saved log is refused if two different readings of one truck have the same start" {
  expect_refused("must hold each delivery once", deliveries => {
    deliveries[1].truck = "T1"
    deliveries[1].uplift.reading.totalizer = Totalizer {
      before: 995_000,
      after: 45_000,
      range: 1_000_000,
    }
  })
}

test "a saved log is refused if it holds a delivery of no litres" {
  expect_refused("must have some litres", deliveries => {
    edit uplift = deliveries[1].uplift
    uplift.reading.totalizer.after = 0
    uplift.volume = 0
    uplift.mass = 0
  })
}

test "a saved log is refused if it holds an uplift that would be refused alone" {
  expect_refused("the mass must be the reading's", deliveries => {
    deliveries[0].uplift.mass += 0.001
  })

  expect_refused("the reading must be within the limits", deliveries => {
    edit uplift = deliveries[0].uplift
    uplift.reading.density = 0.8
    uplift.density = 0.8
    uplift.mass = 48
  })
}

data RawClosed {
  flight_by_start: Map<Litres, Text>,
  count_by_start: Map<Litres, Int> = Map(),
  has_latest: Bool,
}

data RawClosedLog is Json, Bytes { deliveries: List<RawDelivery>, closed: Map<Text, RawClosed> }

test "a saved log is refused if a delivery is both listed and closed" {
  var log = wide_body_log()
  _ = log.close_flight("XY1")
  var raw = json.decode<RawClosedLog>(json.encode(log))
  expect bytes.try_decode<FuelLog>(bytes.encode(raw)) == log

  delivery = json.decode<RawLog>(json.encode(wide_body_log())).deliveries[each(0, 1)]
  raw.deliveries.push(RawDelivery { ..delivery, flight: each("XY1", "XY2") })
  expect bytes.try_decode<FuelLog>(bytes.encode(raw)) is none
  expect complaint<FuelLog>(json.encode(raw)).contains("must hold each delivery once")
}

test "a saved log is refused if it has a count that no log keeps" {
  var log = wide_body_log()
  _ = log.close_flight("XY1")
  var raw = json.decode<RawClosedLog>(json.encode(log))

  count = each(-1, 0, 4, 5)
  raw.closed["T2"].count_by_start[0] = count
  expect (json.try_decode<FuelLog>(json.encode(raw)) is not none) == (0 <= count <= 4)
  expect (bytes.try_decode<FuelLog>(bytes.encode(raw)) is not none) == (0 <= count <= 4)
}

test "a saved count for a delivery that isn't closed doesn't shorten its wait" {
  var log = two_flight_log()
  deliver(edit log, "XY2", "T1", 10_000, 11_000)
  _ = log.close_flight("XY1")
  var raw = json.decode<RawClosedLog>(json.encode(log))
  raw.closed["T1"].count_by_start[10_000] = 4

  var edited = json.decode<FuelLog>(json.encode(raw))
  expect edited.close_flight("XY2") == log.close_flight("XY2")
  expect edited == log
}
