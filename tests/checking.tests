// These check a flight in a log, as a dispatch program would.
import fuel_uplift {
  CheckError, Direction, FlightFigures, FuelLog, Gauges, HoldReason, Kilograms, Litres, Mass, Meter,
  Percent, Percentage, Reading, Tolerance, Totalizer, Volume, max_mass,
}
import ./helpers { check_xy1, deliver, usual, wide_body_log }

with fuel_uplift

// Returns a log in which T1 moved some fuel of density 800 for XY1.
fn log_of(litres: Litres, direction: Direction = :into_aircraft) -> FuelLog {
  var log = FuelLog.new()
  deliver(edit log, "XY1", "T1", 0, litres, direction)
  log
}

test "a flight that two trucks fuelled is cleared, with all its figures" {
  log = wide_body_log()
  expect log.deliveries.map(it => "{it.truck} {it.uplift.mass}") == ["T1 48000.000", "T2 39630.000"]
  expect check_xy1(log, 8_000, 96_000, required: 96_000) == :cleared(FlightFigures {
    flight: "XY1",
    deliveries: log.deliveries,
    total_in: 87_630,
    total_out: 0,
    metered: 87_630,
    gauges: Gauges { before: 8_000, after: 96_000 },
    burned: 0,
    expected: 88_000,
    difference: -370,
    tolerance: 1_760,
    required: 96_000,
  })

  // Those were the two reads that recorded it.
  expect Meter.read.calls.size == 2
}

test "a flight may be over by the tolerance, but not short by a gram" {
  log = log_of(10_000)
  expect check_xy1(log, 2_000, 10_000, required: each<Mass>(10_000, 9_840))
    is :cleared(FlightFigures { tolerance: 160, .. })
  expect check_xy1(log, 2_000, 10_000, required: 10_000.001) is :held(_, [:short(0.001)])
  expect check_xy1(log, 2_000, 10_000, required: 9_839.999) is :held(_, [:over(160.001)])
}

test "a flight is held for every reason that applies" {
  expect check_xy1(log_of(10_000), 2_000, 9_000, required: 10_000)
    is :held(FlightFigures { difference: 1_000, tolerance: 140, .. }, [:discrepancy, :short(1_000)])
}

test "fuel that was burned adds to the expected uplift, and to the tolerance" {
  log = log_of(10_000)
  expect check_xy1(log, 2_000, 9_700, required: 9_700)
    is :held(FlightFigures { difference: 300, tolerance: 154, .. }, [:discrepancy])
  expect check_xy1(log, 2_000, 9_700, required: 9_700, burned: 143.138)
    is :cleared(FlightFigures { difference: 156.862, tolerance: 156.862, .. })
  expect check_xy1(log, 2_000, 9_700, required: 9_700, burned: 143.137) is :held(_, [:discrepancy])
}

test "a defuel's percentage is of the expected fall" {
  var log = log_of(12_500, :out_of_aircraft)
  expect check_xy1(log, 30_000, 20_150, required: 20_000)
    is :cleared(FlightFigures { metered: -10_000, difference: -150, tolerance: 197, .. })

  log.record("XY1", "T1", :into_aircraft)
  expect check_xy1(log, 30_000, 20_150, required: 20_000)
    is :held(FlightFigures { difference: 19_850, tolerance: 100, .. }, [:discrepancy, :over(150)])
}

test "a defuel with no expected fall gets the fixed minimum" {
  expect check_xy1(log_of(12_500, :out_of_aircraft), 20_000, 30_000, required: 30_000)
    is :held(FlightFigures { difference: -20_000, tolerance: 100, .. }, [:discrepancy])
}

test "a metered total of exactly zero isn't a defuel" {
  var log = log_of(10_000)
  deliver(edit log, "XY1", "T2", 0, 10_000, :out_of_aircraft)
  expect check_xy1(log, 30_000, 20_000, required: 20_000).figures()
    is FlightFigures { total_in: 8_000, total_out: 8_000, metered: 0, tolerance: 100, .. }

  deliver(edit log, "XY1", "T2", 0, 10_000.001, :out_of_aircraft)
  expect check_xy1(log, 30_000, 20_000, required: 20_000).figures()
    is FlightFigures { metered: -0.001, tolerance: 200, .. }
}

test "a flight's total has its resumed delivery once, its top-up, and no other flight's fuel" {
  var log = log_of(10_000)
  deliver(edit log, "XY2", "T2", 0, 5_000)
  for (before, after) in [(Litres(0), Litres(10_500)), (10_500, 11_000)] {
    deliver(edit log, "XY1", "T1", before, after)
  }

  figures = check_xy1(log, 0, 8_800, required: 8_800).figures()
  expect figures.metered == 8_800
  expect figures.deliveries.map(it => it.uplift.mass) == [8_400, 400]
}

test "a flight with no delivery can't be checked, even if it has the fuel that's required" {
  var log = log_of(10_000)
  expect log.record("XY2", "T1", :into_aircraft) fails :already_recorded("XY1")

  gauges = Gauges { before: 5_000, after: 5_000 }
  expect log.check_flight(each("XY2", "xy1", "XY1 ", ""), gauges, usual, 5_000) fails :no_delivery
}

test "no delivery is reported ahead of too great a mass" {
  expect check_xy1(FuelLog.new(), 0, max_mass, required: 0, burned: max_mass) fails :no_delivery
}

test "the expected uplift can be 10^15 kg, and no more" {
  var log = FuelLog.new()
  deliver(edit log, "XY2", "T1", 0, 5_000)

  gauges = Gauges { before: 0, after: 1_000_000_000_000_000 }
  expect log.check_flight("XY2", gauges, usual, gauges.after) is :held(_, [:discrepancy])
  expect log.check_flight("XY2", gauges, usual, gauges.after, burned: 0.001) fails :too_heavy
}

// Records a delivery for XY1 that weighs a kilogram for each litre.
fn record_heavy(edit log: FuelLog, truck: Str, litres: Litres, direction: Direction) {
  totalizer = Totalizer { before: 0, after: litres, range: litres + 1 }
  Meter.set_reading(truck, Reading { totalizer, density: 1_000, temperature: 15 })
  log.record("XY1", truck, direction)
}

test "the total in and the total out can each be 10^15 kg, and no more" {
  var log = FuelLog.new()
  record_heavy(edit log, "T1", 1_000_000_000_000_000, :into_aircraft)
  record_heavy(edit log, "T2", 1_000_000_000_000_000, :out_of_aircraft)
  expect check_xy1(log, 0, 0, required: 0) is :cleared(_)

  record_heavy(edit log, "T3", 0.001, each(Direction.all))
  expect check_xy1(log, 0, 0, required: 0) fails :too_heavy
}

test "a total that wouldn't fit in 64 bits is refused" {
  var log = FuelLog.new()
  direction = each(Direction.all)
  for n in 0..20 {
    record_heavy(edit log, "T{n}", 1_000_000_000_000_000, direction)
  }

  expect check_xy1(log, 0, 0, required: 0) fails :too_heavy
}

test "the largest difference can be reported" {
  var log = FuelLog.new()
  record_heavy(edit log, "T1", 1_000_000_000_000_000, :out_of_aircraft)
  expect check_xy1(log, 0, max_mass, required: 0).figures().difference == -2_000_000_000_000_000
}

test "a check that fails says why" {
  expect "{CheckError.no_delivery}" == "the log has no delivery for that flight"
  expect "{CheckError.too_heavy}"
    == "the total in, the total out or the expected uplift is more than 1000000000000000.000 kg"
}

test "a cleared flight prints its figures and its deliveries" {
  expect "{check_xy1(wide_body_log(), 8_000, 96_000, required: 95_000, burned: 50)}" == """
    XY1 cleared
    gauges 8000.000 kg to 96000.000 kg, required 95000.000 kg, burned 50.000 kg
    metered 87630.000 kg (87630.000 kg in, 0.000 kg out), expected 88050.000 kg
    difference -420.000 kg, tolerance 1761.000 kg
    T1 in: 48000.000 kg (60000.000 L at 800.000 kg/m³)
    T2 in: 39630.000 kg (50000.000 L at 792.600 kg/m³)
    """
}

test "a held flight prints every reason first" {
  log = log_of(12_500, :out_of_aircraft)
  expect "{check_xy1(log, 30_000, 19_000, required: 20_500)}" == """
    XY1 HELD: discrepancy between the meters and the gauges, and 1500.000 kg short of the required fuel
    gauges 30000.000 kg to 19000.000 kg, required 20500.000 kg, burned 0.000 kg
    metered -10000.000 kg (0.000 kg in, 10000.000 kg out), expected -11000.000 kg
    difference 1000.000 kg, tolerance 220.000 kg
    T1 out: 10000.000 kg (12500.000 L at 800.000 kg/m³)
    """

  expect "{check_xy1(log, 30_000, 20_000, required: 19_000)}".lines()[0]
    == "XY1 HELD: 1000.000 kg over the required fuel"
}

fn grams(count: Int) -> Mass { Mass(Kilograms.units(count)) }

// Each figure is a few grams, so that this can try every one, and reaches every tie.
test "a check agrees with plain arithmetic on all small figures" {
  pumped = each(1, 3)
  drained = each(0, 1, 3, 5)
  percent = each(0, 50, 100)
  minimum = each(0, 1)

  // A millilitre of this fuel weighs a gram.
  var log = FuelLog.new()
  for (truck, count, direction) in [
    ("T1", pumped, Direction.into_aircraft),
    ("T2", drained, Direction.out_of_aircraft),
  ] {
    Meter.add_truck(truck, density: 1_000)
    Meter.pump(truck, Volume(Litres.units(count)))
    if count > 0 { log.record("XY1", truck, direction) }
  }

  tolerance = Tolerance { percent: Percent(Percentage(percent)), minimum: grams(minimum) }
  for after in 0..10 {
    for required in 0..10 {
      for burned in 0..3 {
        metered = pumped - drained
        expected = after - 5 + burned
        base = if metered < 0 { -expected } else { expected }
        allowed = max((base * percent).floor_div(100), minimum)

        var reasons = List<HoldReason>()
        if (metered - expected).abs() > allowed { reasons.push(:discrepancy) }
        if after < required { reasons.push(:short(grams(required - after))) }
        if after > required + allowed { reasons.push(:over(grams(after - required))) }

        gauges = Gauges { before: grams(5), after: grams(after) }
        clearance = log.check_flight("XY1", gauges, tolerance, grams(required), grams(burned))
        figures = clearance.figures()
        expect figures.difference.units == metered - expected and figures.tolerance.units == allowed
        expect clearance
          == if reasons.is_empty() { :cleared(figures) } else { :held(figures, reasons) }
      }
    }
  }
}
