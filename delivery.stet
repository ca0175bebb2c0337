// A delivery, and what makes two deliveries the same one.

part of fuel_uplift

pub type Direction = into_aircraft | out_of_aircraft

Direction is Shown {
  fn text(self) -> Text {
    match self {
      :into_aircraft => "in"
      :out_of_aircraft => "out"
    }
  }
}

// The fuel that one truck moved for one flight. Other modules can't build or edit one.
pub type Delivery {
  pub readonly flight: Text,
  pub readonly truck: Text,
  pub readonly direction: Direction,
  pub readonly uplift: Uplift,
} where uplift.volume > 0, "must have some litres"

Delivery is Shown {
  fn text(self) -> Text { "{printed_name(@truck)} {@direction}: {@uplift}" }
}

// A delivery is known by its truck and its totalizer's before reading.
data DeliveryId { truck: Text, start: Litres }

fn Delivery.id(self) -> DeliveryId {
  DeliveryId { truck: @truck, start: @uplift.reading.totalizer.before }
}

pub Direction is Json, Bytes
pub Delivery is Json, Bytes

// The claims on a log are written in terms of these definitions.

pub spec fn Delivery.is_known_by(self, truck: Str, reading: Reading) -> Bool {
  @truck == truck and @uplift.reading.totalizer.before == reading.totalizer.before
}

pub spec fn has_each_once(deliveries: [Delivery]) -> Bool {
  every later in 0..deliveries.size {
    every earlier in 0..later {
      not deliveries[earlier].is_known_by(deliveries[later].truck, deliveries[later].uplift.reading)
    }
  }
}
