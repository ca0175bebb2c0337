// These use the package and its stand-in meter as a dispatch program's tests would.
import fuel_uplift {
  Celsius, Density, Fault, Gauges, Litres, Meter, Reading, Totalizer, Volume, check_uplift,
  read_uplift,
}
import sim
import tasks
import ./helpers { usual }

with fuel_uplift

fn outcome_of(truck: Str) -> Text {
  uplift = read_uplift(truck) catch e { return "{e}" }
  "{uplift.volume} L"
}

test "a delivery that wraps the totalizer is checked like any other" {
  Meter.add_truck("T1", totalizer: 995_000, temperature: 25)
  Meter.pump("T1", 12_500)

  verdict = check_uplift("T1", Gauges { before: 3_000, after: 12_900 }, usual)
  :within_tolerance(figures) = verdict else panic("it's only 7.5 kg out")
  expect figures.uplift.reading.totalizer
    == Totalizer { before: 995_000, after: 7_500, range: 1_000_000 }
  expect figures.uplift.mass == 9_907.5
}

test "a truck that was never added is unknown" {
  Meter.add_truck("T1")
  expect read_uplift("T1").mass == 0
  expect read_uplift(each("T2", "t1", "")) fails :unknown_truck
}

test "a chosen reading is passed on as it is" {
  reading = Reading {
    totalizer: Totalizer { before: 0, after: 100, range: 100 },
    density: 800,
    temperature: 15,
  }

  Meter.set_reading("T1", reading)
  expect read_uplift("T1") fails :impossible_totalizer(reading)
}

test "a truck's fuel is passed on as it was chosen" (density: Density, temperature: Celsius) {
  Meter.add_truck("T1", density: density, temperature: temperature)
  Meter.pump("T1", 1_000)

  totalizer = Totalizer { before: 0, after: 1_000, range: 1_000_000 }
  expect Meter.read("T1") == :ok(Reading { totalizer, density, temperature })
}

test "a chosen reading replaces the truck's last one, and leaves its faults waiting" {
  Meter.add_truck("T1")
  Meter.pump("T1", 1_000)
  Meter.fail_next("T1", :still_pumping)
  totalizer = Totalizer { before: 20, after: 90, range: 100 }
  Meter.set_reading("T1", Reading { totalizer, density: 715, temperature: 25 })

  expect read_uplift("T1") fails :still_pumping
  expect read_uplift("T1").volume == 70

  // The next delivery carries on from that reading, with the same fuel.
  Meter.pump("T1", 30)
  expect read_uplift("T1").reading == Reading {
    totalizer: Totalizer { before: 90, after: 20, range: 100 },
    density: 715,
    temperature: 25,
  }
}

test "faults come in order, only to their own truck, and then pass" {
  Meter.add_truck("T1")
  Meter.add_truck("T2")
  Meter.pump("T1", 1_000)
  Meter.fail_next("T1", :still_pumping, times: 2)
  for fault in [Fault.unreachable, :meter_fault(7), :garbled, :silent] {
    Meter.fail_next("T1", fault)
  }

  expect read_uplift("T2") succeeds
  for _ in 0..2 { expect read_uplift("T1") fails :still_pumping }
  expect read_uplift("T1") fails :unreachable
  expect read_uplift("T1") fails :meter_fault(7)
  expect read_uplift("T1") fails :garbled
  expect read_uplift("T1") fails :timed_out
  expect read_uplift("T1").mass == 800
}

test "a meter can be down for more reads than a test will ever make" {
  Meter.add_truck("T1")
  Meter.fail_next("T1", :unreachable, times: 1_000_000_000)
  for _ in 0..3 { expect read_uplift("T1") fails :unreachable }
}

test "each fault lasts for as many reads as were asked for, however many" (counts: List<Size>) {
  Meter.add_truck("T1")
  for code, times in counts { Meter.fail_next("T1", :meter_fault(code), times) }

  for code, times in counts {
    for _ in 0..min(times, 20) { expect read_uplift("T1") fails :meter_fault(code) }

    // The rest would take too long to read.
    if times > 20 { return }
  }

  expect read_uplift("T1") succeeds
}

test "a silent meter is given ten seconds" {
  Meter.add_truck("T1")
  Meter.fail_next("T1", :silent)
  start = Clock.monotonic()
  expect read_uplift("T1") fails :timed_out
  expect Clock.monotonic() - start == 10s
}

test "a silent meter doesn't hold up another stand" {
  sim.set_max_delay(0ms)
  for truck in ["T0", "T1"] { Meter.add_truck(truck) }
  Meter.fail_next("T0", :silent)

  start = Clock.monotonic()
  outcomes = tasks.map_index(2, stand => (outcome_of("T{stand}"), Clock.monotonic() - start))
  expect outcomes == [("the meter didn't answer in time", 10s), ("0.000 L", 0s)]
}

test "a read that's canceled stops waiting, and gives no uplift" {
  Meter.add_truck("T1")
  Meter.fail_next("T1", :silent)

  start = Clock.monotonic()
  (outcome, _) = tasks.race(() => outcome_of("T1"), () => tasks.sleep(1s))
  expect outcome == "reading the meter was canceled"
  expect Clock.monotonic() - start == 1s
}

test "callers that read one truck at once meet each queued fault once" {
  Meter.add_truck("T1", totalizer: 999_000)
  Meter.pump("T1", 5_000)
  Meter.fail_next("T1", :still_pumping)
  Meter.fail_next("T1", :meter_fault(7))

  outcomes = simulate(only: [], () => tasks.map_index(4, _ => outcome_of("T1")))
  expect outcomes.sorted()
    == ["5000.000 L", "5000.000 L", "the meter reports fault 7", "the truck is still pumping"]
}

test "each delivery is read back, however the totalizer wraps" (start: u8, deliveries: List<u8>) {
  Meter.add_truck("T1", totalizer: Litres(start), range: 256)
  for litres in deliveries {
    Meter.pump("T1", Litres(litres))
    uplift = read_uplift("T1")
    expect uplift.volume == Litres(litres) and uplift.mass.units == Int(litres) * 800
  }
}

test "the largest totalizer wraps" {
  range = Litres.units(Int.max_value())
  Meter.add_truck("T1", totalizer: range - 1, range: range)
  Meter.pump("T1", 10)

  uplift = read_uplift("T1")
  expect uplift.reading.totalizer == Totalizer { before: range - 1, after: 9, range }
  expect uplift.volume == 10
}

test "the largest delivery wraps a small totalizer" {
  Meter.add_truck("T1", totalizer: 999, range: 1_000)
  Meter.pump("T1", Litres.units(Int.max_value()))  // This is 9,223,372,036,854,775.807 L.
  expect read_uplift("T1").reading.totalizer.after == 774.807
}

test "a delivery wraps into the range, even from a reading that was outside it" {
  after = each<Litres>(-25_000, -5_000, 15_000)
  totalizer = Totalizer { before: 0, after, range: 10_000 }
  Meter.set_reading("T1", Reading { totalizer, density: 800, temperature: 15 })

  // This delivery starts from the impossible reading, so only the next one can be read.
  Meter.pump("T1", 1_000)
  expect read_uplift("T1") fails :impossible_totalizer(_)

  Meter.pump("T1", 2_000)
  expect read_uplift("T1").reading.totalizer
    == Totalizer { before: 6_000, after: 8_000, range: 10_000 }
}

type Range = Litres where it > 0

test "deliveries of any size are read back, modulo any range" (
  range: Range,
  short_by: Volume,
  deliveries: List<Volume>,
) {
  // The totalizer starts near its range.
  var last = range - 0.001 - short_by % range
  Meter.add_truck("T1", totalizer: last, range: range, temperature: 16)

  for volume in deliveries {
    Meter.pump("T1", volume)

    // This expansion leaves 1 kg/m³, so that no volume is too heavy.
    uplift = read_uplift("T1", expansion: 799)
    expect uplift.reading.totalizer.before == last and uplift.volume == volume % range
    last = uplift.reading.totalizer.after
  }
}

test "a whole turn of the totalizer can't be read, so the gauges raise a discrepancy" {
  Meter.add_truck("T1", range: 10_000)
  Meter.pump("T1", 12_500)
  expect read_uplift("T1").volume == 2_500
  expect check_uplift("T1", Gauges { before: 0, after: 10_000 }, usual) is :discrepancy(_)
}

test "a simulation can put the meter out of reach for one read" {
  Meter.add_truck("T1")
  outcomes =
    simulate(replay: "error(reach_the_meter, 1)", () => { (outcome_of("T1"), outcome_of("T1")) })

  expect outcomes == ("the meter can't be reached", "0.000 L")
}

test "stands that check at once get their own truck's verdict or none, whatever fails" {
  for stand in 0..3 {
    Meter.add_truck("T{stand}", totalizer: 999_000)
    Meter.pump("T{stand}", Litres(5_000 * stand))
  }

  gauges = Gauges { before: 1_000, after: 5_000 }
  verdicts = simulate(() => tasks.map_index(3, stand => {
    some(check_uplift("T{stand}", gauges, usual)) catch e {
      expect e is :unreachable | :timed_out | :garbled
      none
    }
  }))

  for stand, outcome in verdicts {
    verdict = outcome else check_uplift("T{stand}", gauges, usual)
    expect verdict.figures().uplift.mass.units == 4_000_000 * stand
    expect (verdict is :within_tolerance(_)) == (stand == 1)
  }
}

// A link that's still waiting for its truck when it's interrupted, and then gives this answer.
type InterruptedLink { answer: Meter.read }

InterruptedLink is Meter {
  fn read(self, _truck: Str) -> Meter.read {
    _ = tasks.sleep(1h)
    @answer
  }
}

fn outcome_if_canceled(take answer: Meter.read) -> Text {
  with Meter = InterruptedLink { answer } {
    tasks.race(() => outcome_of("T1"), () => tasks.sleep(1s)).0
  }
}

test "a canceled read is reported as one only if the link says so" {
  totalizer = Totalizer { before: 0, after: 10, range: 100 }
  reading = Reading { totalizer, density: 800, temperature: 15 }

  expect outcome_if_canceled(:canceled) == "reading the meter was canceled"
  expect outcome_if_canceled(:unreachable) == "the meter didn't answer in time"
  expect outcome_if_canceled(:ok(reading)) == "the meter didn't answer in time"
}
