// Runs generated steps on a log and on a plain list that follows README.md's rules, and compares
// them. The model counts in grams, and shares no code with the package.
import bytes
import fuel_uplift { Delivery, Direction, FuelLog, Gauges, Litres, Meter, RecordError, Tolerance }
import json { Json }
import ./helpers { set_meter }
import ./saving_helpers { read_back }

with fuel_uplift

// There are so few of each that steps often name the same delivery.
type Flight = xy1 | xy2
type Truck = t1 | t2
type Start = Int where 0 <= it <= 2
type Thousands = Int where 0 <= it <= 3
type RunLength = Int where 1 <= it <= 5

data Entry {
  flight: Flight,
  truck: Truck,
  start: Start,
  thousands: Thousands,
  direction: Direction,
}

// The first start is near the range, so that its deliveries wrap.
fn Entry.before(self) -> Int { (999_000 + 5_000 * @start) % 1_000_000 }

// The model never drops a delivery. When its flight is closed, it notes how many rows there are.
data Row { entry: Entry, before: Int, closed_at: Size? = none }

fn Row.is_forgotten(self, model: [Row]) -> Bool {
  @closed_at is some(at) and model[at..].count(it => it.entry.truck == @entry.truck) >= 5
}

type Step =
  | record(Entry)
  | record_unseen(Entry, RunLength)  // These start where no other delivery has.
  | lose_link(Entry)
  | close(Flight)
  | close_many(List<Flight>)
  | save_as_json
  | save_as_bytes

// Returns the log's answer, in the words that `model_record` uses.
fn real_record(edit log: FuelLog, entry: Entry, before: Int) -> Text {
  set_meter(
    entry.truck.name,
    Litres(before),
    Litres((before + 1_000 * entry.thousands) % 1_000_000),
  )

  log.record(entry.flight.name, entry.truck.name, entry.direction) catch e {
    return match e {
      RecordError.no_litres => "no litres"
      RecordError.already_recorded(flight) => "held by {flight}"
      else => "{e}"
    }
  }

  "recorded"
}

fn model_record(edit model: List<Row>, entry: Entry, before: Int) -> Text {
  if entry.thousands == 0 { return "no litres" }

  known = model.find_where(it => {
    it.entry.truck == entry.truck and it.before == before and not it.is_forgotten(model)
  })

  if known is some(at) {
    is_latest = not model[at + 1..].any(it => it.entry.truck == entry.truck)
    is_own = model[at].closed_at is none and model[at].entry.flight == entry.flight
    if not is_own or not is_latest or entry.thousands < model[at].entry.thousands {
      return "held by {model[at].entry.flight.name}"
    }

    model[at].entry = entry
  } else {
    model.push(Row { entry, before })
  }

  "recorded"
}

fn open_entries(model: [Row]) -> List<Entry> {
  model.filter(it => it.closed_at is none).map(it => it.entry)
}

fn Entry.grams(self) -> Int { 800_000 * @thousands }

fn expect_same_list(deliveries: [Delivery], entries: [Entry]) {
  expect deliveries.map(it => "{it.flight} {it.truck} {it.direction} {it.uplift.mass.units}")
    == entries.map(it => "{it.flight.name} {it.truck.name} {it.direction} {it.grams()}")
}

fn expect_same_closing(edit log: FuelLog, edit model: List<Row>, flight: Flight) {
  own = open_entries(model).filter(it => it.flight == flight)
  if own.is_empty() {
    expect log.close_flight(flight.name) fails :no_delivery
    return
  }

  earlier = copy log
  expect_same_list(log.close_flight(flight.name), own)
  expect json.encode(log).size < json.encode(earlier).size
  expect bytes.encode(log).size < bytes.encode(earlier).size
  model_close(edit model, flight)
}

fn model_close(edit model: List<Row>, flight: Flight) {
  now = model.size
  for edit row in model {
    if row.entry.flight == flight and row.closed_at is none { row.closed_at = now }
  }
}

// Closing many flights has to do what closing each in turn does to a copy, or else nothing.
fn expect_same_closings(edit log: FuelLog, edit model: List<Row>, flights: [Flight]) {
  names = flights.map(flight => "{flight.name}")
  var in_turn = copy log
  earlier = copy log
  archives = names.map(name => in_turn.close_flight(name)) catch _ {
    expect log.close_flights(names) fails :no_delivery
    expect log == earlier
    return
  }

  expect log.close_flights(names) == archives and log == in_turn
  for flight in flights { model_close(edit model, flight) }
}

// This is the part of a saved log that names the closed deliveries.
data SavedClosed { flight_by_start: Map<Litres, Text> }
data Saved is Json { closed: Map<Text, SavedClosed> }

fn expect_same_closed(log: FuelLog, model: [Row]) {
  var saved = Set<Text>()
  for truck, closed in json.decode<Saved>(json.encode(log)).closed {
    for start, flight in closed.flight_by_start { saved.add("{flight} {truck} {start}") }
  }

  kept = model.filter(it => it.closed_at is not none and not it.is_forgotten(model))
  expect saved
    == Set.of(kept.map(it => "{it.entry.flight.name} {it.entry.truck.name} {Litres(it.before)}"))
}

fn expect_same_recording(edit log: FuelLog, edit model: List<Row>, entry: Entry, before: Int) {
  expect real_record(edit log, entry, before) == model_record(edit model, entry, before)
}

fn expect_same_deliveries(log: FuelLog, model: [Row], flight: Flight) {
  own = open_entries(model).filter(it => it.flight == flight)
  gauges = Gauges { before: 0, after: 0 }
  strict = Tolerance { percent: 0, minimum: 0 }
  if own.is_empty() {
    expect log.check_flight(flight.name, gauges, strict, 0) fails :no_delivery
    return
  }

  figures = log.check_flight(flight.name, gauges, strict, 0).figures()
  expect_same_list(figures.deliveries, own)
  expect figures.metered.units
    == own.sum(it => if it.direction is :into_aircraft { it.grams() } else { -it.grams() })
}

test "a log agrees with a plain list, however often it's saved" (steps: List<Step>) {
  var log = FuelLog.new(), model = List<Row>()
  for step in steps {
    match step {
      :record(entry) => expect_same_recording(edit log, edit model, entry, entry.before())
      :record_unseen(entry, count) => for _ in 0..count {
        expect_same_recording(edit log, edit model, entry, before: 20_000 + model.size)
      }
      :lose_link(entry) => {
        Meter.fail_next(entry.truck.name, :unreachable)
        expect real_record(edit log, entry, entry.before()) == "the meter can't be reached"
      }
      :close(flight) => expect_same_closing(edit log, edit model, flight)
      :close_many(flights) => expect_same_closings(edit log, edit model, flights)
      :save_as_json => log = read_back(log, :as_json)
      :save_as_bytes => log = read_back(log, :as_bytes)
    }

    expect_same_list(log.deliveries, open_entries(model))
    expect_same_closed(log, model)
    for flight in Flight.all { expect_same_deliveries(log, model, flight) }
  }
}
