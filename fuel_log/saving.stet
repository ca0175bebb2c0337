// Saves a log as JSON or bytes, and reads it back.
//
// A log saves its ClosedDeliveries just as it holds them, and saved logs have to keep their form.
// That forces two shapes:
// - A closed delivery is split between `flight_by_start` and `count_by_start`. The counts came
//   later, so a save may have none, and one that's left out is zero.
// - A truck's latest delivery is split between `has_latest` and `latest_by_truck`. Once that
//   delivery is closed the list can't show it, so the flag is saved, while the index is rebuilt.
//
// A log could hold other shapes and convert them here. But that would add a pass to each save and
// load, and any change to FuelLog's fields stops the build of an importer that has run
// `stet accept`, until it vouches for its old data.

part of fuel_uplift

// A log is saved without its positions, which are worked out again as it's read back. Any module
// can call `from_stand_in`, so the fields are private to keep them from making up a log.
type SavedLog { deliveries: List<Delivery>, closed: Map<Text, ClosedDeliveries> = Map() }

pub SavedLog is Json, Bytes

pub FuelLog is StandIn {
  rejection = "must hold each delivery once"

  fn stand_in(self) -> SavedLog { SavedLog { deliveries: @deliveries, closed: @closed } }

  fn from_stand_in(take saved: SavedLog) -> FuelLog? {
    claim (result is not none)
      == (has_each_once(old saved.deliveries) and (old saved).lists_none_closed())
    claim if result is some(log) { log.deliveries == old saved.deliveries }
    claim if result is some(log) { identical(log.stand_in(), old saved) }

    var log = FuelLog { ..FuelLog.new(), closed: take saved.closed }
    for at, delivery in take saved.deliveries {
      invariant log.deliveries == (old saved.deliveries)[..at]
      invariant identical(log.closed, old saved.closed)

      id = delivery.id()
      if log.by_id.has(id) or log.look_up_closed_under(id) is not none { return none }
      log.append(delivery)
    }

    log
  }
}

pub FuelLog is Json, Bytes

// The claims above are written in terms of these definitions.

pub spec fn SavedLog.lists_none_closed(self) -> Bool {
  every it in @deliveries {
    not (@closed.has(it.truck)
      and @closed[it.truck].flight_by_start.has(it.uplift.reading.totalizer.before))
  }
}
