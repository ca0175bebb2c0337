// A log of many flights' deliveries, in which each delivery counts once.

part of fuel_uplift

pub type Direction = into_aircraft | out_of_aircraft

Direction is Shown {
  fn text(self) -> Text {
    match self {
      :into_aircraft => "in"
      :out_of_aircraft => "out"
    }
  }
}

// The fuel that one truck moved for one flight. Other modules can't build or edit one.
pub type Delivery {
  pub readonly flight: Text,
  pub readonly truck: Text,
  pub readonly direction: Direction,
  pub readonly uplift: Uplift,
} where uplift.volume > 0, "must have some litres"

Delivery is Shown {
  fn text(self) -> Text { "{@truck} {@direction}: {@uplift}" }
}

// A delivery is known by its truck and its totalizer's before reading.
data DeliveryId { truck: Text, start: Litres }

fn Delivery.id(self) -> DeliveryId {
  DeliveryId { truck: @truck, start: @uplift.reading.totalizer.before }
}

// The deliveries are in the order that they were first recorded. The other fields hold positions in
// that list, so that no call has to search it.
pub type FuelLog {
  pub readonly deliveries: List<Delivery>,
  by_id: Map<DeliveryId, Size>,
  by_flight: Map<Text, List<Size>>,
  latest_by_truck: Map<Text, Size>,
}

pub FuelLog is Equal

pub fn FuelLog.new() -> FuelLog {
  FuelLog { deliveries: [], by_id: Map(), by_flight: Map(), latest_by_truck: Map() }
}

// Returns a flight's deliveries, in the order that they were first recorded.
fn FuelLog.deliveries_for(self, flight: Str) -> List<Delivery> {
  positions = @by_flight.get(flight) else return []
  positions.map(at => @deliveries[at])
}

// Why a delivery that was measured wasn't recorded.
pub type RecordError =
  | no_litres
  | already_recorded(Text)  // This holds the flight that has the delivery.

RecordError is Shown {
  fn text(self) -> Text {
    match self {
      :no_litres => "the truck's latest delivery has no litres"
      :already_recorded(flight) => "that delivery is already recorded for flight {flight}"
    }
  }
}

// Reads a truck's meter once, and records its latest delivery for a flight. If the flight already
// has that delivery, and the log has no later one by the truck, it's replaced. So asking twice is
// harmless, and a delivery that was resumed counts once. A failure leaves the log as it was.
pub fn FuelLog.record(
  edit self,
  flight: Str,
  truck: Str,
  direction: Direction,
  expansion: Expansion = jet_expansion,
) fails MeterError | RecordError uses Meter {
  uplift = read_uplift(truck, expansion)
  if uplift.volume == 0 { fail RecordError.no_litres }

  delivery = Delivery { flight, truck, direction, uplift }
  at = @by_id.get(delivery.id()) else return @append(delivery)
  holder = @deliveries[at].flight
  if holder != flight or @latest_by_truck.get(truck) != at {
    fail RecordError.already_recorded(holder)
  }

  @deliveries[at] = delivery
}

// Adds a delivery that the log doesn't have yet.
fn FuelLog.append(edit self, take delivery: Delivery) {
  at = @deliveries.size
  @by_id[delivery.id()] = at
  @by_flight.get_or_insert(delivery.flight, []).push(at)
  @latest_by_truck[delivery.truck] = at
  @deliveries.push(delivery)
}

// A log is saved as just its deliveries, and its positions are worked out again as it's read back.
// Any module can call `from_stand_in`, so the field is private to keep them from making up a log.
type SavedLog { deliveries: List<Delivery> }

pub Direction is Json, Bytes
pub Delivery is Json, Bytes
pub SavedLog is Json, Bytes

pub FuelLog is StandIn {
  rejection = "must hold each delivery once"

  fn stand_in(self) -> SavedLog { SavedLog { deliveries: @deliveries } }

  fn from_stand_in(take saved: SavedLog) -> FuelLog? {
    var log = FuelLog.new()
    for delivery in take saved.deliveries {
      if log.by_id.has(delivery.id()) { return none }
      log.append(delivery)
    }

    log
  }
}

pub FuelLog is Json, Bytes
