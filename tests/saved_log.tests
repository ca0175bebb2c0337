// These save a log and read it back, as a dispatch program that restarts would.
import bytes { Bytes }
import codec
import fuel_uplift { Direction, Expansion, FuelLog, Kilograms, Litres, Density, Reading, Totalizer }
import json { Json }
import ./fuelling {
  check_xy1, check_xy2, deliver, set_meter, summary, two_flight_log, usual, wide_body_log,
}

with fuel_uplift

// Tries both formats.
fn read_back(log: FuelLog) -> FuelLog {
  restored = if each(true, false) {
    json.try_decode<FuelLog>(json.encode(log))
  } else {
    bytes.try_decode<FuelLog>(bytes.encode(log))
  }

  restored else panic("a log that was saved reads back")
}

test "a log that's read back gives the same result, and still counts each delivery once" {
  original = wide_body_log()
  var log = read_back(original)
  expect log == original
  expect check_xy1(log, 8_000, 96_000, 96_000) == check_xy1(original, 8_000, 96_000, 96_000)

  expect log.record("XY2", "T2", :into_aircraft) fails :already_recorded("XY1")
  log.record("XY1", "T2", :into_aircraft)
  expect check_xy1(log, 8_000, 96_000, 96_000).figures().metered == 87_630
}

// The totalizer has wrapped, so the latest delivery isn't the one that starts highest.
test "a log that's read back knows each truck's latest delivery" {
  var original = wide_body_log()
  set_meter("T1", 55_000, 56_000)
  original.record("XY2", "T1", :out_of_aircraft)

  var log = read_back(original)
  log.record("XY2", "T1", :out_of_aircraft)
  set_meter("T1", 995_000, 55_000)
  expect log.record("XY1", "T1", :into_aircraft) fails :already_recorded("XY1")
  expect log == original
}

test "an empty log reads back" { expect read_back(FuelLog.new()) == FuelLog.new() }

test "a log is smaller once a flight is closed, and reads back without that flight" {
  var original = two_flight_log()
  _ = original.close_flight("XY1")
  expect json.encode(original).size < json.encode(two_flight_log()).size
  expect bytes.encode(original).size < bytes.encode(two_flight_log()).size

  var log = read_back(original)
  expect log == original and summary(log.deliveries) == ["XY2 T2 in 4000.000"]
  expect check_xy2(log) == check_xy2(two_flight_log())
  expect check_xy1(log, 0, 7_000, 7_000) fails :no_delivery
  expect log.record("XY2", "T1", :into_aircraft) fails :already_recorded("XY1")
}

// The first version with a log wrote these for the wide-body.
const saved_json = `{"deliveries":[{"flight":"XY1","truck":"T1","direction":"into_aircraft",`
  + `"uplift":{"reading":{"totalizer":{"before":995000.000,"after":55000.000,"range":1000000.000},`
  + `"density":800.000,"temperature":15.00},`
  + `"expansion":0.740,"volume":60000.000,"density":800.000,"mass":48000.000}},`
  + `{"flight":"XY1","truck":"T2","direction":"into_aircraft",`
  + `"uplift":{"reading":{"totalizer":{"before":0.000,"after":50000.000,"range":1000000.000},`
  + `"density":800.000,"temperature":25.00},`
  + `"expansion":0.740,"volume":50000.000,"density":792.600,"mass":39630.000}}]}`

const saved_bytes = "81fa87a204890207188a482a5b43585931c0c8db425431856f472277c579f2a8a6e71b0087"
  + "93031a00350c83c740227761b419dc051a00350c83a7667bc70ef61bc03b47031bc07e4e3b1b00ca9a3b19e4021b"
  + "006cdc0243585931c0c8db425432856f472277c579f2a8a6e71b80f0fa021a18180c83c740227761b419c4091a00"
  + "350c83a7667bc70ef61b80f0fa02001b00ca9a3b19e4021bb0b45c02"

test "a log that was saved earlier reads back" {
  expect json.decode<FuelLog>(saved_json) == wide_body_log()
  expect bytes.try_decode<FuelLog>(codec.from_hex(saved_bytes) else panic("that's hex"))
    == wide_body_log()
}

test "a file with no list of deliveries isn't taken for an empty log" {
  expect json.try_decode<FuelLog>(each("", `{}`, `{"deliveries":null}`, "[]")) is none
  expect bytes.try_decode<FuelLog>([]) is none
}

// These have the fields of a saved log, and none of its rules.
data RawLog is Json, Bytes { deliveries: List<RawDelivery> }
data RawDelivery { flight: Text, truck: Text, direction: Direction, uplift: RawUplift }

data RawUplift {
  reading: Reading,
  expansion: Expansion,
  volume: Litres,
  density: Density,
  mass: Kilograms,
}

// Expects both formats to refuse the wide-body's log after this edit, and only after it.
fn expect_refused(why: Str, change: fn(edit List<RawDelivery>)) {
  var raw = json.decode<RawLog>(saved_json)
  expect bytes.try_decode<FuelLog>(bytes.encode(raw)) == wide_body_log()

  change(edit raw.deliveries)
  expect bytes.try_decode<FuelLog>(bytes.encode(raw)) is none
  expect complaint(json.encode(raw)).contains(why)
}

fn complaint(saved: Str) -> Text {
  _ = json.decode<FuelLog>(saved) catch e { return "{e}" }
  "no complaint"
}

// Recording it again for XY1 would have replaced it, but a saved log never holds both.
test "a saved log is refused if it holds a delivery twice, for one flight or for two" {
  flight = each("XY1", "XY2")
  direction = each(Direction.all)
  at = each(0, 1)
  expect_refused("must hold each delivery once", deliveries => {
    deliveries.push(RawDelivery { ..deliveries[at], flight, direction })
  })
}

test "a saved log is refused if two different readings of one truck have the same start" {
  expect_refused("must hold each delivery once", deliveries => {
    deliveries[1].truck = "T1"
    deliveries[1].uplift.reading.totalizer = Totalizer {
      before: 995_000,
      after: 45_000,
      range: 1_000_000,
    }
  })
}

test "a saved log is refused if it holds a delivery of no litres" {
  expect_refused("must have some litres", deliveries => {
    edit uplift = deliveries[1].uplift
    uplift.reading.totalizer.after = 0
    uplift.volume = 0
    uplift.mass = 0
  })
}

test "a saved log is refused if it holds an uplift that would be refused alone" {
  expect_refused("the mass must be the reading's", deliveries => {
    deliveries[0].uplift.mass += 0.001
  })

  expect_refused("the reading must be within the limits", deliveries => {
    edit uplift = deliveries[0].uplift
    uplift.reading.density = 0.8
    uplift.density = 0.8
    uplift.mass = 48
  })
}
