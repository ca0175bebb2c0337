// A log of many flights' deliveries, in which each delivery counts once.

part of fuel_uplift

pub type Direction = into_aircraft | out_of_aircraft

Direction is Shown {
  fn text(self) -> Text {
    match self {
      :into_aircraft => "in"
      :out_of_aircraft => "out"
    }
  }
}

// Returns a flight's or a truck's name as it's printed. Control characters, and the line and
// paragraph separators, are shown by their codes, as in <U+000A>, so that a name can't end its
// line.
pub fn printed_name(name: Str) -> Text {
  claim every byte in result.bytes { byte >= ' ' }

  var text = ""
  for char in name.chars {
    if Int(char) is 0..=0x1F | 0x7F..=0x9F | 0x2028 | 0x2029 {
      text.add("<U+{Int(char).hex(4).upper_ascii()}>")
    } else {
      text.push_char(char)
    }
  }

  text
}

// The fuel that one truck moved for one flight. Other modules can't build or edit one.
pub type Delivery {
  pub readonly flight: Text,
  pub readonly truck: Text,
  pub readonly direction: Direction,
  pub readonly uplift: Uplift,
} where uplift.volume > 0, "must have some litres"

Delivery is Shown {
  fn text(self) -> Text { "{printed_name(@truck)} {@direction}: {@uplift}" }
}

// A delivery is known by its truck and its totalizer's before reading.
data DeliveryId { truck: Text, start: Litres }

fn Delivery.id(self) -> DeliveryId {
  DeliveryId { truck: @truck, start: @uplift.reading.totalizer.before }
}

// A totalizer comes round, and a reading can't say which turn it's from. So a closed delivery is
// forgotten once this many new ones have been recorded from its truck.
const forget_after = 5

type DeliveriesSince = Int where 0 <= it < forget_after

// What a log keeps of one truck's deliveries to flights that were closed. The truck's meter may
// still show one of them, and it mustn't count for another flight.
data ClosedDeliveries {
  flight_by_start: Map<Litres, Text>,
  // How many new deliveries the truck has made since each was closed. One that's left out has had
  // none, which is also how a log that was saved without these is read.
  count_by_start: Map<Litres, DeliveriesSince> = Map(),
  // Whether the truck's latest delivery is among them. If so, none of its others can be replaced.
  has_latest: Bool,
}

fn ClosedDeliveries.count_for(self, start: Litres) -> DeliveriesSince {
  @count_by_start.get(start) else 0
}

// Adds one to each count, and forgets the deliveries that reach `forget_after`.
fn ClosedDeliveries.count_new_delivery(edit self) {
  claim not @has_latest
  claim every start: Litres { @has_counted(old self, start) }

  @has_latest = false
  starts = @flight_by_start.keys()
  for at, start in starts {
    invariant every other: Litres {
      if starts[..at].has(other) {
        @has_counted(old self, other)
      } else {
        @flight_by_start.get(other) == (old self).flight_by_start.get(other)
          and @count_for(other) == (old self).count_for(other)
      }
    }

    if DeliveriesSince.of(@count_for(start) + 1) is some(count) {
      @count_by_start[start] = count
    } else {
      @count_by_start.swap_remove(start)
      @flight_by_start.swap_remove(start)
    }
  }
}

// The deliveries are those of the flights that aren't closed, in the order that they were first
// recorded. The last three fields hold positions in that list, so that no call has to search it.
pub type FuelLog {
  pub readonly deliveries: List<Delivery>,
  closed: Map<Text, ClosedDeliveries>,
  by_id: Map<DeliveryId, Size>,
  by_flight: Map<Text, List<Size>>,
  latest_by_truck: Map<Text, Size>,
}
  claim every at, delivery in @deliveries { @by_id.get(delivery.id()) == at }
  claim every id, at in @by_id { at < @deliveries.size and @deliveries[at].id() == id }
  claim every flight: Text {
    (@by_flight.get(flight) else []) == flight_positions(@deliveries, flight)
  }
  claim every at, delivery in @deliveries {
    @latest_by_truck.get(delivery.truck) is some(latest) and at <= latest
  }
  claim every truck, at in @latest_by_truck {
    at < @deliveries.size and @deliveries[at].truck == truck
  }
  claim every id, _ in @by_id {
    not (@closed.get(id.truck) is some(closed) and closed.flight_by_start.has(id.start))
  }
  claim every pub method { loses_no_litres(old @deliveries, @deliveries) }

pub FuelLog is Equal

pub fn FuelLog.new() -> FuelLog {
  claim result.deliveries.is_empty()
  claim every truck: Text {
    every start: Litres { result.closed_under(truck, start) is none }
  }

  claim every truck: Text { not result.has_closed_latest(truck) }

  FuelLog { deliveries: [], closed: Map(), by_id: Map(), by_flight: Map(), latest_by_truck: Map() }
}

// Returns a flight's deliveries, in the order that they were first recorded.
fn FuelLog.deliveries_for(self, flight: Str) -> List<Delivery> {
  claim result == @deliveries.filter(delivery => delivery.flight == flight)

  proof positions_find_the_flight(@deliveries, flight)
  positions = @by_flight.get(flight) else return []
  positions.map(at => @deliveries[at])
}

// Returns the closed flight that had this delivery, if any did.
fn FuelLog.closed_flight(self, id: DeliveryId) -> Text? {
  (try @closed.get(id.truck)).flight_by_start.get(id.start)
}

fn FuelLog.is_latest_closed(self, truck: Str) -> Bool {
  @closed.get(truck) is some(closed) and closed.has_latest
}

// Why a delivery that was measured wasn't recorded.
pub type RecordError =
  | no_litres
  | already_recorded(Text)  // This holds the flight that has the delivery, which may be closed.

RecordError is Shown {
  fn text(self) -> Text {
    match self {
      :no_litres => "the truck's latest delivery has no litres"
      :already_recorded(flight) =>
        "that delivery is already recorded for flight {printed_name(flight)}"
    }
  }
}

// Reads a truck's meter once, and records its latest delivery for a flight. If the flight already
// has that delivery, with no more litres, and the log has no later one by the truck, it's replaced.
// So a delivery that's asked for twice, or was resumed, counts once. One whose flight was closed is
// refused, until it's forgotten. A failure leaves the log as it was.
pub fn FuelLog.record(
  edit self,
  flight: Str,
  truck: Str,
  direction: Direction,
  expansion: Expansion = jet_expansion,
) fails MeterError | RecordError uses Meter {
  spec earlier = old @deliveries

  claim Meter.read.calls.size == 1
  claim before Meter.read(asked) { asked == truck }
  claim if fails { identical(self, old self) }
  claim every Meter.read(_) returned answer {
    if answer is :ok(reading) and reading.is_possible(expansion) {
      known = earlier.find_where(it => it.is_known_by(truck, reading))
      at = known else earlier.size
      if reading.totalizer.after == reading.totalizer.before {
        fails RecordError.no_litres
      } else if (old self).closed_under(truck, reading.totalizer.before) is some(closed) {
        fails RecordError.already_recorded(holder) and holder == closed
      } else if known is none
          or (can_replace(earlier, at, flight)
            and not (old self).has_closed_latest(truck)
            and reading.totalizer.volume() is some(volume)
            and volume >= earlier[at].uplift.volume) {
        succeeds
          and changes_only(earlier, @deliveries, at)
          and @deliveries[at].flight == flight
          and @deliveries[at].truck == truck
          and @deliveries[at].direction == direction
          and @deliveries[at].uplift.is_measured_from(reading, expansion)
      } else {
        fails RecordError.already_recorded(holder) and holder == earlier[at].flight
      }
    } else {
      fails MeterError(error) and error.explains(answer, expansion)
    }
  }

  // Only a new delivery from its own truck counts towards forgetting a closed one.
  claim every other: Text {
    is_added_to = other == truck and @deliveries.size > earlier.size
    every start: Litres {
      count = (old self).recorded_since(other, start) + if is_added_to { 1 } else { 0 }
      if (old self).closed_under(other, start) is some(closed) and count < 5 {
        @closed_under(other, start) == some(closed) and @recorded_since(other, start) == count
      } else {
        @closed_under(other, start) is none
      }
    }
  }

  // A closed delivery stops being its truck's latest if another is added.
  claim every other: Text {
    is_added_to = other == truck and @deliveries.size > earlier.size
    @has_closed_latest(other) == ((old self).has_closed_latest(other) and not is_added_to)
  }

  uplift = read_uplift(truck, expansion)
  if uplift.volume == 0 { fail RecordError.no_litres }

  delivery = Delivery { flight, truck, direction, uplift }
  id = delivery.id()
  if @closed_flight(id) is some(holder) { fail RecordError.already_recorded(holder) }

  at = @by_id.get(id) else {
    @count_new_delivery(truck)
    return @append(delivery)
  }

  holder = @deliveries[at].flight
  if holder != flight or @latest_by_truck.get(truck) != at or @is_latest_closed(truck) {
    fail RecordError.already_recorded(holder)
  }

  // A delivery only grows, so fewer litres mean a stale reading, or a meter that has restarted.
  if uplift.volume < @deliveries[at].uplift.volume { fail RecordError.already_recorded(holder) }

  @deliveries[at] = delivery
}

fn FuelLog.count_new_delivery(edit self, truck: Str) {
  edit closed = @closed.get(truck) else return
  closed.count_new_delivery()
  if closed.flight_by_start.is_empty() { @closed.swap_remove(truck) }
}

// Takes a flight's deliveries out of the log, and returns them in the order that they were first
// recorded. The name is then free for a later flight, but each of those deliveries is refused until
// five new ones have been recorded from its truck. This fails only with `:no_delivery`, and then
// leaves the log as it was.
pub fn FuelLog.close_flight(edit self, flight: Str) -> List<Delivery> fails CheckError
    uses nothing {
  spec earlier = old @deliveries
  spec own = earlier.filter(delivery => delivery.flight == flight)

  claim if own.is_empty() { fails :no_delivery } else { succeeds and result == own }
  claim if fails { identical(self, old self) }
  claim if succeeds {
    @deliveries == earlier.filter(delivery => delivery.flight != flight)
  }

  claim if succeeds { @adds_closed(old self, earlier, name => name == flight) }
  claim if succeeds {
    every truck: Text {
      @has_closed_latest(truck)
        == ((old self).has_closed_latest(truck)
          or ends_with(earlier, truck, name => name == flight))
    }
  }

  archive = @deliveries_for(flight)
  if archive.is_empty() { fail :no_delivery }

  @close_where(name => name == flight)
  archive
}

// Acts as closing each flight in turn, and returns an archive for each, but goes through the log
// only once. If any of those closings would fail, as when a flight is named twice, this fails with
// `:no_delivery` and closes none.
pub fn FuelLog.close_flights(edit self, flights: [Text]) -> List<List<Delivery>> fails CheckError
    uses nothing {
  spec earlier = old @deliveries

  claim if can_close(earlier, flights) { succeeds } else { fails :no_delivery }
  claim if fails { identical(self, old self) }
  claim if succeeds {
    result.size == flights.size
      and every at, flight in flights { result[at] == earlier.filter(it => it.flight == flight) }
  }

  claim if succeeds {
    @deliveries == earlier.filter(delivery => not flights.has(delivery.flight))
  }

  claim if succeeds { @adds_closed(old self, earlier, name => flights.has(name)) }
  claim if succeeds {
    every truck: Text {
      @has_closed_latest(truck)
        == ((old self).has_closed_latest(truck)
          or ends_with(earlier, truck, name => flights.has(name)))
    }
  }

  var archives = List<List<Delivery>>(), names = Set<Text>()
  for at, flight in flights {
    invariant can_close(@deliveries, flights[..at])
    invariant every name: Text { names.has(name) == flights[..at].has(name) }
    invariant archives.size == at
    invariant every done in 0..at {
      archives[done] == @deliveries.filter(it => it.flight == flights[done])
    }

    archive = @deliveries_for(flight)
    if archive.is_empty() or names.has(flight) { fail :no_delivery }
    names.add(flight)
    archives.push(archive)
  }

  @close_where(name => names.has(name))
  archives
}

fn FuelLog.close_where(edit self, is_closing: pure fn(Str) -> Bool) {
  spec earlier = old @deliveries

  claim @deliveries == earlier.filter(delivery => not is_closing(delivery.flight))
  claim @adds_closed(old self, earlier, is_closing)
  claim every truck: Text {
    @has_closed_latest(truck)
      == ((old self).has_closed_latest(truck) or ends_with(earlier, truck, is_closing))
  }

  // The deliveries that stay move up the list, so their positions are worked out again.
  var rest = FuelLog { ..FuelLog.new(), closed: @closed }
  for at, delivery in @deliveries {
    invariant rest.deliveries == @deliveries[..at].filter(it => not is_closing(it.flight))
    invariant every id, _ in rest.by_id { @by_id.get(id) is some(was_at) and was_at < at }
    invariant rest.adds_closed(self, @deliveries[..at], is_closing)
    invariant every truck: Text {
      rest.has_closed_latest(truck)
        == (@has_closed_latest(truck)
          or (@latest_by_truck.get(truck) is some(latest)
            and latest < at
            and is_closing(@deliveries[latest].flight)))
    }

    if is_closing(delivery.flight) {
      rest.remember_closed(delivery, is_latest: @latest_by_truck.get(delivery.truck) == at)
    } else {
      rest.append(delivery)
    }
  }

  self = rest
}

fn FuelLog.remember_closed(edit self, delivery: Delivery, is_latest: Bool) {
  proved require not @by_id.has(delivery.id())
  claim every truck: Text {
    every start: Litres {
      is_this = truck == delivery.truck and start == delivery.uplift.reading.totalizer.before
      @closed_under(truck, start)
          == if is_this { some(delivery.flight) } else { (old self).closed_under(truck, start) }
        and @recorded_since(truck, start)
          == if is_this { 0 } else { (old self).recorded_since(truck, start) }
    }
  }

  nothing_yet = ClosedDeliveries { flight_by_start: Map(), has_latest: false }
  edit closed = @closed.get_or_insert(delivery.truck, nothing_yet)
  closed.flight_by_start[delivery.id().start] = delivery.flight
  closed.count_by_start.swap_remove(delivery.id().start)
  if is_latest { closed.has_latest = true }
}

// Adds a delivery that the log doesn't have yet.
fn FuelLog.append(edit self, take delivery: Delivery) {
  proved require not @by_id.has(delivery.id()) and @closed_flight(delivery.id()) is none
  claim @deliveries == old @deliveries + [old delivery]

  at = @deliveries.size
  @by_id[delivery.id()] = at
  @by_flight.get_or_insert(delivery.flight, []).push(at)
  @latest_by_truck[delivery.truck] = at
  @deliveries.push(delivery)
}

// A log is saved without its positions, which are worked out again as it's read back. Any module
// can call `from_stand_in`, so the fields are private to keep them from making up a log.
type SavedLog { deliveries: List<Delivery>, closed: Map<Text, ClosedDeliveries> = Map() }

pub Direction is Json, Bytes
pub Delivery is Json, Bytes
pub SavedLog is Json, Bytes

pub FuelLog is StandIn {
  rejection = "must hold each delivery once"

  fn stand_in(self) -> SavedLog { SavedLog { deliveries: @deliveries, closed: @closed } }

  fn from_stand_in(take saved: SavedLog) -> FuelLog? {
    claim (result is not none)
      == (has_each_once(old saved.deliveries) and (old saved).lists_none_closed())
    claim if result is some(log) { log.deliveries == old saved.deliveries }
    claim if result is some(log) { identical(log.stand_in(), old saved) }

    var log = FuelLog { ..FuelLog.new(), closed: take saved.closed }
    for at, delivery in take saved.deliveries {
      invariant log.deliveries == (old saved.deliveries)[..at]
      invariant identical(log.closed, old saved.closed)

      id = delivery.id()
      if log.by_id.has(id) or log.closed_flight(id) is not none { return none }
      log.append(delivery)
    }

    log
  }
}

pub FuelLog is Json, Bytes

// The claims above are written in terms of these definitions.

pub spec fn Delivery.is_known_by(self, truck: Str, reading: Reading) -> Bool {
  @truck == truck and @uplift.reading.totalizer.before == reading.totalizer.before
}

pub spec fn has_each_once(deliveries: [Delivery]) -> Bool {
  every later in 0..deliveries.size {
    every earlier in 0..later {
      not deliveries[earlier].is_known_by(deliveries[later].truck, deliveries[later].uplift.reading)
    }
  }
}

// Whether the delivery at this position is the flight's, and is its truck's latest.
pub spec fn can_replace(deliveries: [Delivery], at: Int, flight: Str) -> Bool {
  0 <= at < deliveries.size
    and deliveries[at].flight == flight
    and every later in at + 1..deliveries.size { deliveries[later].truck != deliveries[at].truck }
}

// Whether one position was replaced, or added at the end, and the others were left alone.
pub spec fn changes_only(earlier: [Delivery], later: [Delivery], at: Int) -> Bool {
  later.size == max(earlier.size, at + 1)
    and every other in 0..earlier.size { other == at or later[other] == earlier[other] }
}

// Whether each delivery that's in both lists has at least as many litres in the later one.
pub spec fn loses_no_litres(earlier: [Delivery], later: [Delivery]) -> Bool {
  every was in earlier {
    every now in later {
      if now.is_known_by(was.truck, was.uplift.reading) { now.uplift.volume >= was.uplift.volume }
    }
  }
}

// The closed flight that had the truck's delivery with this before reading, if any did.
pub spec fn FuelLog.closed_under(self, truck: Str, start: Litres) -> Text? {
  if @closed.get(truck) is some(closed) { closed.flight_by_start.get(start) } else { none }
}

// How many new deliveries the log has taken from the truck since this one was closed.
pub spec fn FuelLog.recorded_since(self, truck: Str, start: Litres) -> Int {
  if @closed.get(truck) is some(closed) { closed.count_by_start.get(start) else 0 } else { 0 }
}

spec fn ClosedDeliveries.has_counted(self, earlier: ClosedDeliveries, start: Litres) -> Bool {
  count = earlier.count_for(start) + 1
  if earlier.flight_by_start.get(start) is some(flight) and count < forget_after {
    @flight_by_start.get(start) == some(flight) and @count_for(start) == count
  } else {
    not @flight_by_start.has(start)
  }
}

// Whether the last delivery that the log took from this truck has been closed.
pub spec fn FuelLog.has_closed_latest(self, truck: Str) -> Bool {
  @closed.has(truck) and @closed[truck].has_latest
}

// Whether each flight has a delivery, and none is named twice.
pub spec fn can_close(deliveries: [Delivery], flights: [Text]) -> Bool {
  every at, flight in flights {
    not deliveries.filter(it => it.flight == flight).is_empty() and not flights[..at].has(flight)
  }
}

// Whether the closed deliveries are the earlier log's, with the same counts, and those among
// `deliveries` whose flights are closing, with counts of zero.
pub spec fn FuelLog.adds_closed(
  self,
  earlier: FuelLog,
  deliveries: [Delivery],
  is_closing: pure fn(Str) -> Bool,
) -> Bool {
  has_added = every it in deliveries {
    start = it.uplift.reading.totalizer.before
    if is_closing(it.flight) {
      @closed_under(it.truck, start) == some(it.flight) and @recorded_since(it.truck, start) == 0
    }
  }

  has_added and every truck: Text {
    every start: Litres {
      is_added = any it in deliveries {
        is_closing(it.flight) and it.truck == truck and it.uplift.reading.totalizer.before == start
      }

      is_added
        or (@closed_under(truck, start) == earlier.closed_under(truck, start)
          and @recorded_since(truck, start) == earlier.recorded_since(truck, start))
    }
  }
}

// Whether a truck's last delivery in the list is for a flight that's closing.
pub spec fn ends_with(
  deliveries: [Delivery],
  truck: Str,
  is_closing: pure fn(Str) -> Bool,
) -> Bool {
  any at, it in deliveries {
    it.truck == truck and is_closing(it.flight) and can_replace(deliveries, at, it.flight)
  }
}

pub spec fn SavedLog.lists_none_closed(self) -> Bool {
  every it in @deliveries {
    not (@closed.has(it.truck)
      and @closed[it.truck].flight_by_start.has(it.uplift.reading.totalizer.before))
  }
}

spec fn flight_positions(deliveries: [Delivery], flight: Str) -> [Int] {
  claim every at in result { 0 <= at < deliveries.size }

  last = deliveries.last() else return []
  earlier = flight_positions(deliveries[..deliveries.size - 1], flight)
  if last.flight == flight { earlier + [deliveries.size - 1] } else { earlier }
}

proof fn positions_find_the_flight(deliveries: [Delivery], flight: Str) {
  spec positions = flight_positions(deliveries, flight)
  spec found = deliveries.filter(delivery => delivery.flight == flight)

  claim found.size == positions.size
  claim every n, at in positions { found[n] == deliveries[at] }

  if deliveries.size > 0 {
    positions_find_the_flight(deliveries[..deliveries.size - 1], flight)
  }
}
