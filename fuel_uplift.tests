import ./tests/helpers { usual }

test "the tolerance is the larger of the percentage and the minimum" {
  expect usual.allowance(0) == 100
  expect usual.allowance(4_999) == 100
  expect usual.allowance(5_000) == 100
  expect usual.allowance(5_000.05) == 100.001
  expect usual.allowance(20_000) == 400
}

test "the percentage is rounded down to a whole gram" {
  expect usual.allowance(10_000.049) == 200
  expect usual.allowance(10_000.05) == 200.001
  expect Tolerance { percent: 0.125, minimum: 0 }.allowance(1) == 0.001
}

test "only the minimum applies when the gauges fell" {
  expect usual.allowance(-20_000) == 100
  expect not usual.is_exceeded(0, -100)
  expect usual.is_exceeded(60, -60)
}

test "a difference may equal the tolerance, but not exceed it by a gram, either way" {
  expect not usual.is_exceeded(10_200, 10_000) and usual.is_exceeded(10_200.001, 10_000)
  expect not usual.is_exceeded(9_800, 10_000) and usual.is_exceeded(9_799.999, 10_000)
  expect not usual.is_exceeded(1_100, 1_000) and usual.is_exceeded(1_100.001, 1_000)
  expect not usual.is_exceeded(900, 1_000) and usual.is_exceeded(899.999, 1_000)
}

test "a tolerance of nothing passes only an exact match" {
  strict = Tolerance { percent: 0, minimum: 0 }
  expect not strict.is_exceeded(500, 500)
  expect strict.is_exceeded(each<Mass>(499.999, 500.001), 500)
}

test "the largest masses can be compared" {
  loose = Tolerance { percent: 100, minimum: 0 }
  expect loose.allowance(max_mass) == max_mass
  expect not loose.is_exceeded(0, max_mass)
  expect loose.is_exceeded(max_mass, -max_mass)
}

fn six_digit_volume(before: Litres, after: Litres) -> Volume? {
  Totalizer { before, after, range: 1_000_000 }.volume()
}

test "the volume is the after reading minus the before reading" {
  expect six_digit_volume(120_000, 132_500.5) == 12_500.5
  expect six_digit_volume(120_000, 120_000) == 0
  expect six_digit_volume(0, 999_999.999) == 999_999.999
}

test "the volume is counted through a rollover" {
  expect six_digit_volume(995_000, 7_500) == 12_500
  expect six_digit_volume(999_999.999, 0) == 0.001
  expect six_digit_volume(0.001, 0) == 999_999.999
}

test "a reading that the totalizer can't show has no volume" {
  bad = each<Litres>(-0.001, 1_000_000, 1_000_500)
  expect six_digit_volume(bad, 10) is none and six_digit_volume(10, bad) is none
  expect Totalizer { before: 0, after: 0, range: each<Litres>(0, -1) }.volume() is none
}

test "the largest totalizer can roll over" {
  range = Litres.units(Int.max_value())
  expect Totalizer { before: range - 1, after: range - 2, range }.volume() == range - 1
}

test "fuel is lighter above 15 °C, and heavier below" {
  expect corrected_density(800, 15) == 800
  expect corrected_density(800, 25) == 792.6
  expect corrected_density(800, -25) == 829.6
  expect corrected_density(715, 25, expansion: 0.92) == 705.8
  expect corrected_density(800, 40, expansion: 0) == 800
}

test "a corrected density is rounded to the nearest gram per cubic metre" {
  expect corrected_density(800, 15.01) == 799.993
  expect corrected_density(800, 14.99) == 800.007
  expect corrected_density(800, 15.01, expansion: 0.75) == 799.993
}

test "figures that no fuel could have get no density" {
  expect corrected_density(each<Density>(0, -1), -40) is none
  expect corrected_density(800, -273.16) is none
  expect corrected_density(7.4, 25) is none
  expect corrected_density(800, Celsius.units(each(Int.min_value(), Int.max_value()))) is none
  expect corrected_density(Density.units(Int.max_value()), 0) is none
}

test "litres are converted to the nearest gram" {
  expect to_kilograms(0, 800) == 0
  expect to_kilograms(12_500, 792.6) == 9_907.5
  expect to_kilograms(1, 800.499) == 0.8
  expect to_kilograms(1, 800.5) == 0.801
}

test "a mass that's too large to compare is refused" {
  expect to_kilograms(1_000_000_000_000_000, 1_000) == max_mass
  expect to_kilograms(1_000_000_000_000_000.001, 1_000) is none
  expect to_kilograms(Litres.units(Int.max_value()), Density.units(Int.max_value())) is none
}

// This is 12,500 L at 792.6 kg/m³, which is 9,907.5 kg.
const sample = Reading {
  totalizer: Totalizer { before: 995_000, after: 7_500, range: 1_000_000 },
  density: 800,
  temperature: 25,
}

test "an uplift is worked out from the meter of the truck that was named" {
  Meter.read.answer_next(:ok(sample))
  expect read_uplift("T1")
    == Uplift { reading: sample, volume: 12_500, density: 792.6, mass: 9_907.5 }
  expect Meter.read.calls.map(call => call.args.truck) == ["T1"]
}

test "another fuel's expansion can be given" {
  Meter.read.answer_next(:ok(Reading { ..sample, density: 715 }))
  expect read_uplift("T1", expansion: 0.92).mass == 8_822.5
}

fn complaint(take answer: Meter.read) -> Text {
  Meter.read.answer_next(answer)
  _ = read_uplift("T1") catch e { return "{e}" }
  "no complaint"
}

test "each fault of the link is reported as itself" {
  expect complaint(:unknown_truck) == "the link doesn't know that truck"
  expect complaint(:unreachable) == "the meter can't be reached"
  expect complaint(:still_pumping) == "the truck is still pumping"
  expect complaint(:meter_fault(42)) == "the meter reports fault 42"
  expect complaint(:timed_out) == "the meter didn't answer in time"
  expect complaint(:canceled) == "reading the meter was canceled"
  expect complaint(:malformed) == "the meter's answer was garbled"
}

test "a reading that was cut short isn't used" {
  expect complaint(:cut_short(:ok(sample))) == "the meter didn't answer in time"
}

const huge_delivery = Totalizer {
  before: 0,
  after: 2_000_000_000_000_000,
  range: 3_000_000_000_000_000,
}

test "an impossible reading is refused, with its figures" {
  expect complaint(:ok(Reading {
    ..sample,
    totalizer: Totalizer { before: 5, after: 10, range: 10 },
  })) == "a totalizer with a range of 10.000 L can't go from 5.000 L to 10.000 L"

  expect complaint(:ok(Reading { ..sample, density: 0 }))
    == "a reading of 0.000 kg/m³ and 25.00 °C is outside the limits of "
      + "600.000 to 1000.000 kg/m³ and -60.00 to 70.00 °C"
  expect complaint(:ok(Reading { ..sample, temperature: 77 }))
    == "a reading of 800.000 kg/m³ and 77.00 °C is outside the limits of "
      + "600.000 to 1000.000 kg/m³ and -60.00 to 70.00 °C"
  expect complaint(:ok(Reading { ..sample, totalizer: huge_delivery }))
    == "the reading comes to more than 1000000000000000.000 kg"
}

test "a reading within the limits is refused if its expansion leaves it no density" {
  _ = sample.uplift(expansion: 80) catch e {
    expect e == :impossible_fuel(sample)
    expect "{e}" == "can't correct a density of 800.000 kg/m³ to 25.00 °C"
    return
  }

  panic("ten degrees take away all 800 kg/m³")
}

test "a bad totalizer is reported ahead of bad fuel" {
  reading = Reading {
    ..sample,
    totalizer: Totalizer { before: -5, after: 7, range: 0 },
    density: 0,
  }

  expect reading.uplift() fails :impossible_totalizer(reading)
}

test "bad fuel is reported ahead of too great a mass" {
  totalizer = each(sample.totalizer, huge_delivery)
  reading = Reading {
    ..sample,
    totalizer,
    density: each<Density>(1_000.001, 1_000_000_000_000_000),
  }

  expect reading.uplift() fails :impossible_fuel(reading)
}

fn check_sample(before: Mass, after: Mass) -> Verdict {
  Meter.read.answer_next(:ok(sample))
  check_uplift("T1", Gauges { before, after }, usual)
}

test "an uplift that's close to the change on the gauges passes" {
  expect check_sample(3_000, 13_000) is :within_tolerance(_)
  expect "{check_sample(3_000, 12_900)}"
    == "within tolerance: meter 9907.500 kg (12500.000 L at 792.600 kg/m³), "
      + "gauges 9900.000 kg, difference 7.500 kg, tolerance 198.000 kg"
}

test "a discrepancy carries its figures" {
  verdict = check_sample(3_000, 13_500)
  expect verdict == :discrepancy(Figures {
    uplift: Uplift { reading: sample, volume: 12_500, density: 792.6, mass: 9_907.5 },
    gauges: Gauges { before: 3_000, after: 13_500 },
    expected: 10_500,
    difference: -592.5,
    tolerance: 210,
  })

  expect "{verdict}"
    == "DISCREPANCY: meter 9907.500 kg (12500.000 L at 792.600 kg/m³), "
      + "gauges 10500.000 kg, difference -592.500 kg, tolerance 210.000 kg"
}

// 2% of the metered 9,907.5 kg is 198.15 kg, which would reverse the second and third of these.
test "the percentage is of the change on the gauges" {
  expect check_sample(0, 9_713.236) is :within_tolerance(_)
  expect check_sample(0, 9_713.235) is :discrepancy(_)
  expect check_sample(0, 10_109.693) is :within_tolerance(_)
  expect check_sample(0, 10_109.694) is :discrepancy(_)
}

test "gauges that fell by the uplift don't match it" {
  expect check_sample(12_907.5, 3_000) is :discrepancy(Figures { difference: 19_815, .. })
}

// Expects a verdict on the link's answer if that's a possible reading, and none otherwise.
fn expect_verdict_on_answer(gauges: Gauges, tolerance: Tolerance) {
  judged = some(check_uplift("T1", gauges, tolerance).figures().uplift) catch _ { none }
  measured = match Meter.read.calls[0].result {
    :ok(reading) => some(reading.uplift()) catch _ { none }
    else => none
  }

  expect judged == measured
}

test "whatever the link answers, a verdict needs a reading" (gauges: Gauges, tolerance: Tolerance) {
  expect_verdict_on_answer(gauges, tolerance)
}

// The answers that are generated for the last test are hardly ever within the limits.
test "a verdict is on the reading that the link gave" (
  totalizer: Totalizer,
  gauges: Gauges,
  tolerance: Tolerance,
) {
  Meter.read.answer_next(:ok(Reading { ..sample, totalizer }))
  expect_verdict_on_answer(gauges, tolerance)
}
