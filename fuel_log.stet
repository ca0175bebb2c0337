// A log of many flights' deliveries, in which each delivery counts once. This file has the log and
// its indexes. Each thing that's done to a log has a file in fuel_log/, which ends with the
// definitions for its claims.

part of fuel_uplift

// The deliveries are those of the flights that aren't closed, in the order that they were first
// recorded. The last three fields hold positions in that list, so that no call has to search it.
pub type FuelLog {
  pub readonly deliveries: List<Delivery>,
  closed: Map<Text, ClosedDeliveries>,
  by_id: Map<DeliveryId, Size>,
  by_flight: Map<Text, List<Size>>,
  latest_by_truck: Map<Text, Size>,
}
  claim every at, delivery in @deliveries { @by_id.get(delivery.id()) == at }
  claim every id, at in @by_id { at < @deliveries.size and @deliveries[at].id() == id }
  claim every flight: Text {
    (@by_flight.get(flight) else []) == flight_positions(@deliveries, flight)
  }
  claim every at, delivery in @deliveries {
    @latest_by_truck.get(delivery.truck) is some(latest) and at <= latest
  }
  claim every truck, at in @latest_by_truck {
    at < @deliveries.size and @deliveries[at].truck == truck
  }
  claim every id, _ in @by_id {
    not (@closed.get(id.truck) is some(closed) and closed.flight_by_start.has(id.start))
  }
  claim every pub method { loses_no_litres(old @deliveries, @deliveries) }

pub FuelLog is Equal

pub fn FuelLog.new() -> FuelLog {
  claim result.deliveries.is_empty()
  claim every truck: Text {
    every start: Litres { result.closed_under(truck, start) is none }
  }

  claim every truck: Text { not result.has_closed_latest(truck) }

  FuelLog { deliveries: [], closed: Map(), by_id: Map(), by_flight: Map(), latest_by_truck: Map() }
}

// Returns a flight's deliveries, in the order that they were first recorded.
fn FuelLog.deliveries_for(self, flight: Str) -> List<Delivery> {
  claim result == @deliveries.filter(delivery => delivery.flight == flight)

  proof positions_find_the_flight(@deliveries, flight)
  positions = @by_flight.get(flight) else return []
  positions.map(at => @deliveries[at])
}

// Whether the listed delivery at this position is the last that the log took from the truck.
// `latest_by_truck` only knows the truck's last listed one, and a later one may have been closed.
fn FuelLog.is_latest(self, truck: Str, at: Size) -> Bool {
  @latest_by_truck.get(truck) == at and not @look_up_has_closed_latest(truck)
}

// Adds a delivery that the log doesn't have yet.
fn FuelLog.append(edit self, take delivery: Delivery) {
  proved require not @by_id.has(delivery.id()) and @look_up_closed_under(delivery.id()) is none
  claim @deliveries == old @deliveries + [old delivery]

  at = @deliveries.size
  @by_id[delivery.id()] = at
  @by_flight.get_or_insert(delivery.flight, []).push(at)
  @latest_by_truck[delivery.truck] = at
  @deliveries.push(delivery)
}

// The claims above are written in terms of these definitions.

// Whether each delivery that's in both lists has at least as many litres in the later one.
pub spec fn loses_no_litres(earlier: [Delivery], later: [Delivery]) -> Bool {
  every was in earlier {
    every now in later {
      if now.is_known_by(was.truck, was.uplift.reading) { now.uplift.volume >= was.uplift.volume }
    }
  }
}

spec fn flight_positions(deliveries: [Delivery], flight: Str) -> [Int] {
  claim every at in result { 0 <= at < deliveries.size }

  last = deliveries.last() else return []
  earlier = flight_positions(deliveries[..deliveries.size - 1], flight)
  if last.flight == flight { earlier + [deliveries.size - 1] } else { earlier }
}

proof fn positions_find_the_flight(deliveries: [Delivery], flight: Str) {
  spec positions = flight_positions(deliveries, flight)
  spec found = deliveries.filter(delivery => delivery.flight == flight)

  claim found.size == positions.size
  claim every n, at in positions { found[n] == deliveries[at] }

  if deliveries.size > 0 {
    positions_find_the_flight(deliveries[..deliveries.size - 1], flight)
  }
}
