// Helpers that several test files share. There are no tests here.
import fuel_uplift {
  Celsius, Clearance, Delivery, Direction, FuelLog, Gauges, Litres, Mass, Meter, Reading, Tolerance,
  Totalizer,
}

with fuel_uplift

pub const usual = Tolerance { percent: 2, minimum: 100 }

// Has a truck's six-digit totalizer show these readings, for fuel of density 800.
pub fn set_meter(truck: Str, before: Litres, after: Litres, temperature: Celsius = 15) {
  totalizer = Totalizer { before, after, range: 1_000_000 }
  Meter.set_reading(truck, Reading { totalizer, density: 800, temperature })
}

// Returns a log in which two trucks put 87,630 kg into XY1.
pub fn wide_body_log() -> FuelLog {
  var log = FuelLog.new()
  set_meter("T1", 995_000, 55_000)
  set_meter("T2", 0, 50_000, temperature: 25)
  for truck in ["T1", "T2"] { log.record("XY1", truck, :into_aircraft) }
  log
}

// Checks XY1 with the usual tolerance.
pub fn check_xy1(
  log: FuelLog,
  before: Mass,
  after: Mass,
  required: Mass,
  burned: Mass = 0,
) -> Clearance {
  log.check_flight("XY1", Gauges { before, after }, usual, required, burned)
}

// Has a truck's totalizer show these readings, and records them for a flight.
pub fn deliver(
  edit log: FuelLog,
  flight: Str,
  truck: Str,
  before: Litres,
  after: Litres,
  direction: Direction = :into_aircraft,
) {
  set_meter(truck, before, after)
  log.record(flight, truck, direction)
}

// Records deliveries of 1,000 L, each from where the last one ended.
pub fn deliver_thousands(edit log: FuelLog, flight: Str, truck: Str, from: Int, count: Int) {
  for n in 0..count {
    before = Litres(from + 1_000 * n)
    deliver(edit log, flight, truck, before, before + 1_000)
  }
}

// Returns a log in which XY2's delivery lies between XY1's two.
pub fn two_flight_log() -> FuelLog {
  var log = FuelLog.new()
  deliver(edit log, "XY1", "T1", 0, 10_000)
  deliver(edit log, "XY2", "T2", 0, 5_000)
  deliver(edit log, "XY1", "T3", 0, 1_250, :out_of_aircraft)
  log
}

// Checks XY2 against gauges that agree with that log.
pub fn check_xy2(log: FuelLog) -> Clearance {
  log.check_flight("XY2", Gauges { before: 1_000, after: 5_000 }, usual, required: 5_000)
}

pub fn summary(deliveries: [Delivery]) -> List<Text> {
  deliveries.map(it => "{it.flight} {it.truck} {it.direction} {it.uplift.mass}")
}
