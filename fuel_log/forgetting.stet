// What a log remembers of a delivery once its flight is closed, and when it forgets it.

part of fuel_uplift

// A totalizer comes round, and a reading can't say which turn it's from. So a closed delivery is
// forgotten once this many new ones have been recorded from its truck.
const forget_after = 5

type DeliveriesSince = Int where 0 <= it < forget_after

// What a log keeps of one truck's deliveries to flights that were closed. The truck's meter may
// still show one of them, and it mustn't count for another flight. Only the methods below change
// the two maps, and saving.stet says why there are two.
data ClosedDeliveries {
  flight_by_start: Map<Litres, Text>,
  // How many new deliveries the truck has made since each was closed, if it has made any.
  count_by_start: Map<Litres, DeliveriesSince> = Map(),
  // Whether the truck's latest delivery is among them. If so, none of its others can be replaced.
  has_latest: Bool,
}

fn ClosedDeliveries.look_up_recorded_since(self, start: Litres) -> DeliveriesSince {
  @count_by_start.get(start) else 0
}

fn ClosedDeliveries.remember(edit self, start: Litres, flight: Str) {
  @flight_by_start[start] = flight

  // A save that was edited can have a count for a delivery that wasn't closed. Keeping that count
  // would have the delivery forgotten early.
  @count_by_start.swap_remove(start)
}

fn ClosedDeliveries.forget(edit self, start: Litres) {
  @flight_by_start.swap_remove(start)
  @count_by_start.swap_remove(start)
}

// Adds one to each count, and forgets the deliveries that reach `forget_after`.
fn ClosedDeliveries.count_new_delivery(edit self) {
  claim every start: Litres { @has_counted(old self, start) }

  starts = @flight_by_start.keys()
  for at, start in starts {
    invariant every other: Litres {
      if starts[..at].has(other) {
        @has_counted(old self, other)
      } else {
        @flight_by_start.get(other) == (old self).flight_by_start.get(other)
          and @look_up_recorded_since(other) == (old self).look_up_recorded_since(other)
      }
    }

    if DeliveriesSince.of(@look_up_recorded_since(start) + 1) is some(count) {
      @count_by_start[start] = count
    } else {
      @forget(start)
    }
  }
}

// Returns the closed flight that had this delivery, if any did.
fn FuelLog.look_up_closed_under(self, id: DeliveryId) -> Text? {
  claim result == @closed_under(id.truck, id.start)

  (try @closed.get(id.truck)).flight_by_start.get(id.start)
}

fn FuelLog.look_up_has_closed_latest(self, truck: Str) -> Bool {
  claim result == @has_closed_latest(truck)

  @closed.get(truck) is some(closed) and closed.has_latest
}

// Keeps a delivery whose flight is closing. No new deliveries have been counted against it yet.
fn FuelLog.remember_closed(edit self, delivery: Delivery, is_last_listed: Bool) {
  proved require not @by_id.has(delivery.id())
  claim every truck: Text {
    every start: Litres {
      is_this = truck == delivery.truck and start == delivery.uplift.reading.totalizer.before
      @closed_under(truck, start)
          == if is_this { some(delivery.flight) } else { (old self).closed_under(truck, start) }
        and @recorded_since(truck, start)
          == if is_this { 0 } else { (old self).recorded_since(truck, start) }
    }
  }

  nothing_yet = ClosedDeliveries { flight_by_start: Map(), has_latest: false }
  edit closed = @closed.get_or_insert(delivery.truck, nothing_yet)
  closed.remember(delivery.id().start, delivery.flight)
  if is_last_listed { closed.has_latest = true }
}

// A new delivery does two things to its truck's closed ones. None of them is the truck's latest any
// more, and each comes closer to being forgotten.
fn FuelLog.note_new_delivery(edit self, truck: Str) {
  claim not @has_closed_latest(truck)

  edit closed = @closed.get(truck) else return
  closed.has_latest = false
  closed.count_new_delivery()
  if closed.flight_by_start.is_empty() { @closed.swap_remove(truck) }
}

// The claims on a log are written in terms of these definitions. The code asks the first three
// questions through `look_up_` functions of the same names. Those stay apart from these, so that
// one slip can't change both the code and its claims.

// The closed flight that had the truck's delivery with this before reading, if any did.
pub spec fn FuelLog.closed_under(self, truck: Str, start: Litres) -> Text? {
  if @closed.get(truck) is some(closed) { closed.flight_by_start.get(start) } else { none }
}

// How many new deliveries the log has taken from the truck since this one was closed.
pub spec fn FuelLog.recorded_since(self, truck: Str, start: Litres) -> Int {
  if @closed.get(truck) is some(closed) { closed.count_by_start.get(start) else 0 } else { 0 }
}

// Whether the last delivery that the log took from this truck has been closed.
pub spec fn FuelLog.has_closed_latest(self, truck: Str) -> Bool {
  @closed.has(truck) and @closed[truck].has_latest
}

// Whether one more new delivery has been counted against the closed one with this before reading.
spec fn ClosedDeliveries.has_counted(self, earlier: ClosedDeliveries, start: Litres) -> Bool {
  count = earlier.look_up_recorded_since(start) + 1
  if earlier.flight_by_start.get(start) is some(flight) and count < forget_after {
    @flight_by_start.get(start) == some(flight) and @look_up_recorded_since(start) == count
  } else {
    not @flight_by_start.has(start)
  }
}
