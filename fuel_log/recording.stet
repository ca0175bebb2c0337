// Records a truck's latest delivery for a flight, so that it counts once.

part of fuel_uplift

// Why a delivery that was measured wasn't recorded.
pub type RecordError =
  | no_litres
  | already_recorded(Text)  // This holds the flight that has the delivery, which may be closed.

RecordError is Shown {
  fn text(self) -> Text {
    match self {
      :no_litres => "the truck's latest delivery has no litres"
      :already_recorded(flight) =>
        "that delivery is already recorded for flight {printed_name(flight)}"
    }
  }
}

// Reads a truck's meter once, and records its latest delivery for a flight. If the flight already
// has that delivery, with no more litres, and the log has no later one by the truck, it's replaced.
// So a delivery that's asked for twice, or was resumed, counts once. One whose flight was closed is
// refused, until it's forgotten. A failure leaves the log as it was.
pub fn FuelLog.record(
  edit self,
  flight: Str,
  truck: Str,
  direction: Direction,
  expansion: Expansion = jet_expansion,
) fails MeterError | RecordError uses Meter {
  spec earlier = old @deliveries

  claim Meter.read.calls.size == 1
  claim before Meter.read(asked) { asked == truck }
  claim if fails { identical(self, old self) }
  claim every Meter.read(_) returned answer {
    if answer is :ok(reading) and reading.is_possible(expansion) {
      known = earlier.find_where(it => it.is_known_by(truck, reading))
      at = known else earlier.size
      if reading.totalizer.after == reading.totalizer.before {
        fails RecordError.no_litres
      } else if (old self).closed_under(truck, reading.totalizer.before) is some(closed) {
        fails RecordError.already_recorded(holder) and holder == closed
      } else if known is none
          or (can_replace(earlier, at, flight)
            and not (old self).has_closed_latest(truck)
            and reading.totalizer.volume() is some(volume)
            and volume >= earlier[at].uplift.volume) {
        succeeds
          and changes_only(earlier, @deliveries, at)
          and @deliveries[at].flight == flight
          and @deliveries[at].truck == truck
          and @deliveries[at].direction == direction
          and @deliveries[at].uplift.is_measured_from(reading, expansion)
      } else {
        fails RecordError.already_recorded(holder) and holder == earlier[at].flight
      }
    } else {
      fails MeterError(error) and error.explains(answer, expansion)
    }
  }

  // Only a new delivery from its own truck counts towards forgetting a closed one. This says 5, and
  // not `forget_after`, so that a slip in that constant fails the proof.
  claim every other: Text {
    is_added_to = other == truck and @deliveries.size > earlier.size
    every start: Litres {
      count = (old self).recorded_since(other, start) + if is_added_to { 1 } else { 0 }
      if (old self).closed_under(other, start) is some(closed) and count < 5 {
        @closed_under(other, start) == some(closed) and @recorded_since(other, start) == count
      } else {
        @closed_under(other, start) is none
      }
    }
  }

  // A closed delivery stops being its truck's latest if another is added.
  claim every other: Text {
    is_added_to = other == truck and @deliveries.size > earlier.size
    @has_closed_latest(other) == ((old self).has_closed_latest(other) and not is_added_to)
  }

  uplift = read_uplift(truck, expansion)
  if uplift.volume == 0 { fail RecordError.no_litres }

  delivery = Delivery { flight, truck, direction, uplift }
  id = delivery.id()
  if @look_up_closed_under(id) is some(holder) { fail RecordError.already_recorded(holder) }

  at = @by_id.get(id) else {
    @note_new_delivery(truck)
    return @append(delivery)
  }

  holder = @deliveries[at].flight
  if holder != flight or not @is_latest(truck, at) { fail RecordError.already_recorded(holder) }

  // A delivery only grows, so fewer litres mean a stale reading, or a meter that has restarted.
  if uplift.volume < @deliveries[at].uplift.volume { fail RecordError.already_recorded(holder) }

  @deliveries[at] = delivery
}

// The claims above are written in terms of these definitions.

// Whether the delivery at this position is the flight's, and is its truck's latest.
pub spec fn can_replace(deliveries: [Delivery], at: Int, flight: Str) -> Bool {
  0 <= at < deliveries.size
    and deliveries[at].flight == flight
    and every later in at + 1..deliveries.size { deliveries[later].truck != deliveries[at].truck }
}

// Whether one position was replaced, or added at the end, and the others were left alone.
pub spec fn changes_only(earlier: [Delivery], later: [Delivery], at: Int) -> Bool {
  later.size == max(earlier.size, at + 1)
    and every other in 0..earlier.size { other == at or later[other] == earlier[other] }
}
