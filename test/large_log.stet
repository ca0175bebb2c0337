// Records 100,000 deliveries, checks every flight, reads the log back, and closes flights. Each of
// those takes well under a second, and would take far longer than its limit if it searched the log
// for every delivery.
import bytes
import fuel_uplift {
  Delivery, FuelLog, Gauges, Kilograms, Litres, Mass, Meter, Reading, RecordError, Tolerance,
  Totalizer,
}
import json

const delivery_count = 100_000
const time_limit = 10s
const closing_time_limit = 1s

type Link { totalizer: Totalizer }

Link is Meter {
  fn read(self, _truck: Str) -> Meter.read {
    :ok(Reading { totalizer: @totalizer, density: 800, temperature: 15 })
  }
}

fn timed(what: Str, work: fn() -> Bool, limit: Duration = time_limit) {
  start = Clock.monotonic()
  if not work() { panic("{what} gave a wrong answer") }

  taken = Clock.monotonic() - start
  Console.print("  {what}: {taken}")
  if taken > limit { panic("{what} took {taken}") }
}

// Records the delivery with this number. Each is of 800 kg.
fn record(edit log: FuelLog, n: Int, flight: Str, trucks: Int) {
  before = Litres(1_000 * n)
  totalizer = Totalizer { before, after: before + 1_000, range: 1_000_000_000 }
  with Meter = Link { totalizer } { log.record(flight, "T{n % trucks}", :into_aircraft) }
}

// Offers every delivery to its flight, and returns how many were accepted.
fn record_all(edit log: FuelLog, flights: Int, trucks: Int) -> Int {
  var accepted = 0
  for n in 0..delivery_count {
    record(edit log, n, "XY{n % flights}", trucks) catch _ { continue }
    accepted += 1
  }

  accepted
}

fn clears_all(log: FuelLog, flights: Int) -> Bool {
  fuel = Mass(Kilograms(800 * (delivery_count / flights)))
  exact = Tolerance { percent: 0, minimum: 0 }
  for n in 0..flights {
    clearance = log.check_flight("XY{n}", Gauges { before: 0, after: fuel }, exact, fuel) catch _ {
      return false
    }

    if not "{clearance}".starts_with("XY{n} cleared") { return false }
  }

  true
}

fn closes_first_flight(edit log: FuelLog, flights: Int) -> Bool {
  archive = log.close_flight("XY0") catch _ { return false }
  archive.size == delivery_count / flights and log.deliveries.size == delivery_count - archive.size
}

// Closes the flights after the first, in their order or in the reverse.
fn closes_the_rest(take log: FuelLog, flights: Int, is_reversed: Bool) -> Bool {
  var names = List.filled_by(flights - 1, n => "XY{n + 1}")
  if is_reversed { names.reverse() }

  archives = log.close_flights(names) catch _ { return false }
  archives.all(archive => archive.size == delivery_count / flights) and log.deliveries.is_empty()
}

// However many closed deliveries the log has to forget, it then keeps up with new ones.
fn goes_on_after_closing(take log: FuelLog, flights: Int, trucks: Int) -> Bool {
  {
    _ = log.close_flights(List.filled_by(flights - 1, n => "XY{n + 1}"))
    for n in delivery_count..2 * delivery_count {
      record(edit log, n, "XY0", trucks)
      if log.close_flight("XY0").size != 1 { return false }
    }
  } catch _ {
    return false
  }

  true
}

fn closes_in_pairs(edit log: FuelLog) -> Bool {
  pairs = log.deliveries.chunks(2).map(pair => copy pair)
  archives = log.close_flights(List.filled_by(pairs.size, n => "XY{n}")) catch _ { return false }
  archives == pairs and log.deliveries.is_empty()
}

fn close_a_backlog() {
  Console.print("a backlog of 50000 flights")
  var log = FuelLog.new()
  for n in 0..delivery_count { record(edit log, n, "XY{n / 2}", trucks: 20) }
  if log.deliveries.any(it => it.uplift.mass != 800)
      or log.deliveries.last_items(2).map(it => "{it.flight} {it.truck}").join(", ")
        != "XY49999 T18, XY49999 T19" {
    panic("the backlog isn't as it was recorded")
  }

  timed("closing them all", () => closes_in_pairs(edit log))
  record(edit log, delivery_count - 1, "XY0", trucks: 20) catch e {
    if e is RecordError.already_recorded("XY49999") { return }
  }

  panic("the last delivery wasn't refused as XY49999's")
}

fn main() {
  for (flights, trucks) in [
    (1, 1),
    (1, delivery_count),
    (50_000, 20),
    (delivery_count, 1),
    (delivery_count, delivery_count),
  ] {
    Console.print("{flights} flights and {trucks} trucks")
    var log = FuelLog.new()
    timed("recording", () => record_all(edit log, flights, trucks) == delivery_count)

    // Only each truck's latest delivery can be recorded again.
    timed("recording again", () => record_all(edit log, flights, trucks) == trucks)
    timed("checking and printing", () => clears_all(log, flights))
    timed("JSON", () => json.try_decode<FuelLog>(json.encode(log)) == log)
    timed("bytes", () => bytes.try_decode<FuelLog>(bytes.encode(log)) == log)

    timed("closing", () => closes_first_flight(edit log, flights), limit: closing_time_limit)

    // The last deliveries are the trucks' latest, and those for XY0 are now closed.
    latest = List.filled_by(trucks, n => delivery_count - 1 - n)
    still_open = latest.count(n => n % flights != 0)
    timed("recording after closing", () => record_all(edit log, flights, trucks) == still_open)
    timed("JSON after closing", () => json.try_decode<FuelLog>(json.encode(log)) == log)
    timed("bytes after closing", () => bytes.try_decode<FuelLog>(bytes.encode(log)) == log)

    timed("closing the rest", () => closes_the_rest(log, flights, is_reversed: false))
    timed("closing the rest in reverse", () => closes_the_rest(log, flights, is_reversed: true))
    timed("going on after closing", () => goes_on_after_closing(log, flights, trucks))
  }

  close_a_backlog()
}
