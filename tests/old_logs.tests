// These read the logs that earlier versions saved, oldest first. Each has to go on reading back.
import fuel_uplift { FlightFigures, FuelLog }
import ./helpers {
  check_xy1, check_xy2, deliver, deliver_thousands, summary, two_flight_log, wide_body_log,
}
import ./saving_helpers { Format, Save, load_log, save }

with fuel_uplift

// The first version with a log wrote these for the wide-body.
const wide_body_from_first_log_version = Save {
  json: `{"deliveries":[{"flight":"XY1","truck":"T1","direction":"into_aircraft",`
    + `"uplift":{"reading":{"totalizer":{"before":995000.000,"after":55000.000,`
    + `"range":1000000.000},"density":800.000,"temperature":15.00},`
    + `"expansion":0.740,"volume":60000.000,"density":800.000,"mass":48000.000}},`
    + `{"flight":"XY1","truck":"T2","direction":"into_aircraft",`
    + `"uplift":{"reading":{"totalizer":{"before":0.000,"after":50000.000,"range":1000000.000},`
    + `"density":800.000,"temperature":25.00},`
    + `"expansion":0.740,"volume":50000.000,"density":792.600,"mass":39630.000}}]}`,
  hex: "81fa87a204890207188a482a5b43585931c0c8db425431856f472277c579f2a8a6e71b008793031a00350c83"
    + "c740227761b419dc051a00350c83a7667bc70ef61bc03b47031bc07e4e3b1b00ca9a3b19e4021b006cdc0243"
    + "585931c0c8db425432856f472277c579f2a8a6e71b80f0fa021a18180c83c740227761b419c4091a00350c83"
    + "a7667bc70ef61b80f0fa02001b00ca9a3b19e4021bb0b45c02",
}

test "a log that was saved by the first version with one reads back" {
  expect load_log(wide_body_from_first_log_version, each(Format.all)) == wide_body_log()
}

// The last version that couldn't close a flight wrote these for `two_flight_log`.
const two_flights_from_before_closing = Save {
  json: `{"deliveries":[`
    + `{"flight":"XY1","truck":"T1","direction":"into_aircraft",`
    + `"uplift":{"reading":{"totalizer":{"before":0.000,"after":10000.000,"range":1000000.000},`
    + `"density":800.000,"temperature":15.00},`
    + `"expansion":0.740,"volume":10000.000,"density":800.000,"mass":8000.000}},`
    + `{"flight":"XY2","truck":"T2","direction":"into_aircraft",`
    + `"uplift":{"reading":{"totalizer":{"before":0.000,"after":5000.000,"range":1000000.000},`
    + `"density":800.000,"temperature":15.00},`
    + `"expansion":0.740,"volume":5000.000,"density":800.000,"mass":4000.000}},`
    + `{"flight":"XY1","truck":"T3","direction":"out_of_aircraft",`
    + `"uplift":{"reading":{"totalizer":{"before":0.000,"after":1250.000,"range":1000000.000},`
    + `"density":800.000,"temperature":15.00},`
    + `"expansion":0.740,"volume":1250.000,"density":800.000,"mass":1000.000}}]}`,
  hex: "81fa87a304890207188a482a5b43585931c0c8db425431856f472277c579f2a8a6e71a8096981a00350c83c7"
    + "40227761b419dc051a00350c83a7667bc70ef61a809698001b00ca9a3b19e4021a00127a43585932c0c8db42"
    + "5432856f472277c579f2a8a6e71a404b4c1a00350c83c740227761b419dc051a00350c83a7667bc70ef61a40"
    + "4b4c001b00ca9a3b19e4021a00093d43585931c050c9425433856f472277c579f2a8a6e71ad012131a00350c"
    + "83c740227761b419dc051a00350c83a7667bc70ef61ad01213001b00ca9a3b19e4021a40420f",
}

test "a flight can be closed in a log that was saved before closing was added" {
  var log = load_log(two_flights_from_before_closing, each(Format.all))
  expect log == two_flight_log()
  xy2 = check_xy2(log)
  expect xy2 is :cleared(FlightFigures { metered: 4_000, tolerance: 100, .. })

  expect summary(log.close_flight("XY1")) == ["XY1 T1 in 8000.000", "XY1 T3 out 1000.000"]
  expect summary(log.deliveries) == ["XY2 T2 in 4000.000"] and check_xy2(log) == xy2
  expect check_xy1(log, 0, 7_000, 7_000) fails :no_delivery
}

// The last version that kept closed deliveries for good wrote these, after closing XY1 and XY2.
const two_closed_from_before_forgetting = Save {
  json: `{"deliveries":[],"closed":{"T1":{`
    + `"flight_by_start":[[0.000,"XY1"],[10000.000,"XY2"]],"has_latest":true}}}`,
  hex: "82fa872bbb6062425431824956fb68016400435859311a80969843585932",
}

test "the counts start at zero in a log that was saved without them" {
  var log = load_log(two_closed_from_before_forgetting, each(Format.all))
  deliver_thousands(edit log, "XY3", "T1", from: 20_000, count: 4)
  expect deliver(edit log, "XY9", "T1", 0, 10_000) fails :already_recorded("XY1")
  expect deliver(edit log, "XY9", "T1", 10_000, 20_000) fails :already_recorded("XY2")

  deliver(edit log, "XY3", "T1", 24_000, 25_000)
  deliver(edit log, "XY9", "T1", 0, 10_000)
  deliver(edit log, "XY9", "T1", 10_000, 20_000)
  expect summary(log.deliveries[5..]) == ["XY9 T1 in 8000.000", "XY9 T1 in 8000.000"]
}

// The first version that forgot closed deliveries wrote these, for the log in the next test.
const counts_from_first_forgetting_version = Save {
  json: `{"deliveries":[],"closed":{"T1":{`
    + `"flight_by_start":[[0.000,"XY1"],[10000.000,"XY2"],[11000.000,"XY2"],[12000.000,"XY2"]],`
    + `"count_by_start":[[0.000,3]],"has_latest":true}}}`,
  hex: "82fa872bbb6062425431834956fb683b72016800435859311a809698435859321ac0d8a7435859321a001bb7"
    + "43585932620003",
}

test "a log with counts saves exactly as it did, and carries on from them" {
  var original = FuelLog.new()
  deliver(edit original, "XY1", "T1", 0, 10_000)
  _ = original.close_flight("XY1")
  deliver_thousands(edit original, "XY2", "T1", from: 10_000, count: 3)
  _ = original.close_flight("XY2")
  expect save(original) == counts_from_first_forgetting_version

  var log = load_log(counts_from_first_forgetting_version, each(Format.all))
  expect log == original
  deliver(edit log, "XY3", "T1", 13_000, 14_000)
  expect deliver(edit log, "XY9", "T1", 0, 10_000) fails :already_recorded("XY1")

  deliver(edit log, "XY3", "T1", 14_000, 15_000)
  expect deliver(edit log, "XY9", "T1", 10_000, 11_000) fails :already_recorded("XY2")
  deliver(edit log, "XY9", "T1", 0, 10_000)
}
