// Records 100,000 deliveries, checks every flight, and reads the log back. Each of those takes well
// under a second, and would take far longer than the limit if every call searched the log.
import bytes
import fuel_uplift {
  FuelLog, Gauges, Kilograms, Litres, Mass, Meter, Reading, Tolerance, Totalizer,
}
import json

const delivery_count = 100_000
const time_limit = 10s

type Link { totalizer: Totalizer }

Link is Meter {
  fn read(self, _truck: Str) -> Meter.read {
    :ok(Reading { totalizer: @totalizer, density: 800, temperature: 15 })
  }
}

fn timed(what: Str, work: fn() -> Bool) {
  start = Clock.monotonic()
  if not work() { panic("{what} gave a wrong answer") }

  taken = Clock.monotonic() - start
  Console.print("  {what}: {taken}")
  if taken > time_limit { panic("{what} took {taken}") }
}

// Offers every delivery to its flight, and returns how many were accepted. Each is of 800 kg.
fn record_all(edit log: FuelLog, flights: Int, trucks: Int) -> Int {
  var accepted = 0
  for n in 0..delivery_count {
    before = Litres(1_000 * n)
    totalizer = Totalizer { before, after: before + 1_000, range: 1_000_000_000 }
    with Meter = Link { totalizer } {
      log.record("XY{n % flights}", "T{n % trucks}", :into_aircraft) catch _ { continue }
    }

    accepted += 1
  }

  accepted
}

fn clears_all(log: FuelLog, flights: Int) -> Bool {
  fuel = Mass(Kilograms(800 * (delivery_count / flights)))
  exact = Tolerance { percent: 0, minimum: 0 }
  for n in 0..flights {
    clearance = log.check_flight("XY{n}", Gauges { before: 0, after: fuel }, exact, fuel) catch _ {
      return false
    }

    if not "{clearance}".starts_with("XY{n} cleared") { return false }
  }

  true
}

fn main() {
  for (flights, trucks) in [(1, 1), (1, delivery_count), (50_000, 20), (delivery_count, 1)] {
    Console.print("{flights} flights and {trucks} trucks")
    var log = FuelLog.new()
    timed("recording", () => record_all(edit log, flights, trucks) == delivery_count)

    // Only each truck's latest delivery can be recorded again.
    timed("recording again", () => record_all(edit log, flights, trucks) == trucks)
    timed("checking and printing", () => clears_all(log, flights))
    timed("JSON", () => json.try_decode<FuelLog>(json.encode(log)) == log)
    timed("bytes", () => bytes.try_decode<FuelLog>(bytes.encode(log)) == log)
  }
}
