// Records 100,000 deliveries, checks every flight, reads the log back, and closes flights. Each of
// those takes well under a second, and would take far longer than its limit if it searched the log
// for every delivery.
import bytes
import fuel_uplift {
  FuelLog, Gauges, Kilograms, Litres, Mass, Meter, Reading, RecordError, Tolerance, Totalizer,
}
import json

const delivery_count = 100_000
const time_limit = 10s
const closing_time_limit = 1s

// How the deliveries are shared out. Trucks take turns, and so do flights, each of which gets
// `in_a_row` deliveries on its turn.
data Shape { flights: Int, trucks: Int, in_a_row: Int = 1 }

const shapes = [
  Shape { flights: 1, trucks: 1 },
  Shape { flights: 1, trucks: delivery_count },
  Shape { flights: 50_000, trucks: 20 },
  Shape { flights: 50_000, trucks: 20, in_a_row: 2 },  // This is a backlog of flights that left.
  Shape { flights: delivery_count, trucks: 1 },
  Shape { flights: delivery_count, trucks: delivery_count },
]

fn Shape.flight_for(self, n: Int) -> Text { "XY{n / @in_a_row % @flights}" }
fn Shape.truck_for(self, n: Int) -> Text { "T{n % @trucks}" }

type Link { totalizer: Totalizer }

Link is Meter {
  fn read(self, _truck: Str) -> Meter.read {
    :ok(Reading { totalizer: @totalizer, density: 800, temperature: 15 })
  }
}

fn timed(what: Str, work: fn() -> Bool, limit: Duration = time_limit) {
  start = Clock.monotonic()
  if not work() { panic("{what} gave a wrong answer") }

  taken = Clock.monotonic() - start
  Console.print("  {what}: {taken}")
  if taken > limit { panic("{what} took {taken}") }
}

// Records the delivery with this number. Each is of 800 kg.
fn record(edit log: FuelLog, shape: Shape, n: Int, flight: Str) {
  before = Litres(1_000 * n)
  totalizer = Totalizer { before, after: before + 1_000, range: 1_000_000_000 }
  with Meter = Link { totalizer } { log.record(flight, shape.truck_for(n), :into_aircraft) }
}

// Offers every delivery to its flight, and returns how many were accepted.
fn record_all(edit log: FuelLog, shape: Shape) -> Int {
  var accepted = 0
  for n in 0..delivery_count {
    record(edit log, shape, n, shape.flight_for(n)) catch _ { continue }
    accepted += 1
  }

  accepted
}

fn lists_all(log: FuelLog, shape: Shape) -> Bool {
  log.deliveries.map(it => "{it.flight} {it.truck} {it.uplift.mass}")
    == List.filled_by(delivery_count, n => "{shape.flight_for(n)} {shape.truck_for(n)} 800.000")
}

fn clears_all(log: FuelLog, flights: Int) -> Bool {
  fuel = Mass(Kilograms(800 * (delivery_count / flights)))
  exact = Tolerance { percent: 0, minimum: 0 }
  for n in 0..flights {
    clearance = log.check_flight("XY{n}", Gauges { before: 0, after: fuel }, exact, fuel) catch _ {
      return false
    }

    if not "{clearance}".starts_with("XY{n} cleared") { return false }
  }

  true
}

// Closes every flight at once, after which the last delivery has to be refused as its flight's.
fn closes_all(take log: FuelLog, shape: Shape) -> Bool {
  expected = log.deliveries.group_by(it => it.flight).values()
  archives = log.close_flights(List.filled_by(shape.flights, n => "XY{n}")) catch _ { return false }
  if archives != expected or not log.deliveries.is_empty() { return false }

  last = delivery_count - 1
  record(edit log, shape, last, "XY0") catch e {
    return e is RecordError.already_recorded(holder) and holder == shape.flight_for(last)
  }

  false
}

fn closes_first_flight(edit log: FuelLog, flights: Int) -> Bool {
  archive = log.close_flight("XY0") catch _ { return false }
  archive.size == delivery_count / flights and log.deliveries.size == delivery_count - archive.size
}

// Closes the flights after the first, in their order or in the reverse.
fn closes_the_rest(take log: FuelLog, flights: Int, is_reversed: Bool) -> Bool {
  var names = List.filled_by(flights - 1, n => "XY{n + 1}")
  if is_reversed { names.reverse() }

  archives = log.close_flights(names) catch _ { return false }
  archives.all(archive => archive.size == delivery_count / flights) and log.deliveries.is_empty()
}

// However many closed deliveries the log has to forget, it then keeps up with new ones.
fn goes_on_after_closing(take log: FuelLog, shape: Shape) -> Bool {
  {
    _ = log.close_flights(List.filled_by(shape.flights - 1, n => "XY{n + 1}"))
    for n in delivery_count..2 * delivery_count {
      record(edit log, shape, n, "XY0")
      if log.close_flight("XY0").size != 1 { return false }
    }
  } catch _ {
    return false
  }

  true
}

fn main() {
  for shape in shapes {
    Shape { flights, trucks, in_a_row } = shape
    Console.print("{flights} flights and {trucks} trucks, {in_a_row} in a row")
    var log = FuelLog.new()
    timed("recording", () => record_all(edit log, shape) == delivery_count)
    timed("listing", () => lists_all(log, shape))

    // Only each truck's latest delivery can be recorded again.
    timed("recording again", () => record_all(edit log, shape) == trucks)
    timed("checking and printing", () => clears_all(log, flights))
    timed("JSON", () => json.try_decode<FuelLog>(json.encode(log)) == log)
    timed("bytes", () => bytes.try_decode<FuelLog>(bytes.encode(log)) == log)

    timed("closing them all", () => closes_all(log, shape))
    timed("closing", () => closes_first_flight(edit log, flights), limit: closing_time_limit)

    // The last deliveries are the trucks' latest, and those for XY0 are now closed.
    latest = List.filled_by(trucks, n => delivery_count - 1 - n)
    still_open = latest.count(n => shape.flight_for(n) != "XY0")
    timed("recording after closing", () => record_all(edit log, shape) == still_open)
    timed("JSON after closing", () => json.try_decode<FuelLog>(json.encode(log)) == log)
    timed("bytes after closing", () => bytes.try_decode<FuelLog>(bytes.encode(log)) == log)

    timed("closing the rest", () => closes_the_rest(log, flights, is_reversed: false))
    timed("closing the rest in reverse", () => closes_the_rest(log, flights, is_reversed: true))
    timed("going on after closing", () => goes_on_after_closing(log, shape))
  }
}
