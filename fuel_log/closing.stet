// Closes flights that have left, and hands back their deliveries.

part of fuel_uplift

// Takes a flight's deliveries out of the log, and returns them in the order that they were first
// recorded. The name is then free for a later flight, but each of those deliveries is refused until
// five new ones have been recorded from its truck. This fails only with `:no_delivery`, and then
// leaves the log as it was.
pub fn FuelLog.close_flight(edit self, flight: Str) -> List<Delivery> fails CheckError
    uses nothing {
  spec earlier = old @deliveries
  spec own = earlier.filter(delivery => delivery.flight == flight)

  claim if own.is_empty() { fails :no_delivery } else { succeeds and result == own }
  claim if fails { identical(self, old self) }
  claim if succeeds {
    @deliveries == earlier.filter(delivery => delivery.flight != flight)
  }

  claim if succeeds { @adds_closed(old self, earlier, name => name == flight) }
  claim if succeeds {
    every truck: Text {
      @has_closed_latest(truck)
        == ((old self).has_closed_latest(truck)
          or ends_with(earlier, truck, name => name == flight))
    }
  }

  archive = @deliveries_for(flight)
  if archive.is_empty() { fail :no_delivery }

  @move_to_closed(name => name == flight)
  archive
}

// Acts as closing each flight in turn, and returns an archive for each, but goes through the log
// only once. If any of those closings would fail, as when a flight is named twice, this fails with
// `:no_delivery` and closes none.
pub fn FuelLog.close_flights(edit self, flights: [Text]) -> List<List<Delivery>> fails CheckError
    uses nothing {
  spec earlier = old @deliveries

  claim if can_close(earlier, flights) { succeeds } else { fails :no_delivery }
  claim if fails { identical(self, old self) }
  claim if succeeds {
    result.size == flights.size
      and every at, flight in flights { result[at] == earlier.filter(it => it.flight == flight) }
  }

  claim if succeeds {
    @deliveries == earlier.filter(delivery => not flights.has(delivery.flight))
  }

  claim if succeeds { @adds_closed(old self, earlier, name => flights.has(name)) }
  claim if succeeds {
    every truck: Text {
      @has_closed_latest(truck)
        == ((old self).has_closed_latest(truck)
          or ends_with(earlier, truck, name => flights.has(name)))
    }
  }

  var archives = List<List<Delivery>>(), names = Set<Text>()
  for at, flight in flights {
    invariant can_close(@deliveries, flights[..at])
    invariant every name: Text { names.has(name) == flights[..at].has(name) }
    invariant archives.size == at
    invariant every done in 0..at {
      archives[done] == @deliveries.filter(it => it.flight == flights[done])
    }

    archive = @deliveries_for(flight)
    if archive.is_empty() or names.has(flight) { fail :no_delivery }
    names.add(flight)
    archives.push(archive)
  }

  @move_to_closed(name => names.has(name))
  archives
}

// Does the closing for both calls above. In one pass through the log, it takes the deliveries of
// the flights that are closing out of the list, and remembers each as closed.
fn FuelLog.move_to_closed(edit self, is_closing: pure fn(Str) -> Bool) {
  spec earlier = old @deliveries

  claim @deliveries == earlier.filter(delivery => not is_closing(delivery.flight))
  claim @adds_closed(old self, earlier, is_closing)
  claim every truck: Text {
    @has_closed_latest(truck)
      == ((old self).has_closed_latest(truck) or ends_with(earlier, truck, is_closing))
  }

  // The deliveries that stay move up the list, so their positions are worked out again.
  var rest = FuelLog { ..FuelLog.new(), closed: @closed }
  for at, delivery in @deliveries {
    invariant rest.deliveries == @deliveries[..at].filter(it => not is_closing(it.flight))
    invariant every id, _ in rest.by_id { @by_id.get(id) is some(was_at) and was_at < at }
    invariant rest.adds_closed(self, @deliveries[..at], is_closing)
    invariant every truck: Text {
      rest.has_closed_latest(truck)
        == (@has_closed_latest(truck)
          or (@latest_by_truck.get(truck) is some(latest)
            and latest < at
            and is_closing(@deliveries[latest].flight)))
    }

    if is_closing(delivery.flight) {
      // `is_latest` would read `@closed`, which would then be copied into `rest` and not moved. The
      // index is enough here, since a truck whose latest is already closed stays that way.
      rest.remember_closed(delivery, is_last_listed: @latest_by_truck.get(delivery.truck) == at)
    } else {
      rest.append(delivery)
    }
  }

  self = rest
}

// The claims above are written in terms of these definitions.

// Whether each flight has a delivery, and none is named twice.
pub spec fn can_close(deliveries: [Delivery], flights: [Text]) -> Bool {
  every at, flight in flights {
    not deliveries.filter(it => it.flight == flight).is_empty() and not flights[..at].has(flight)
  }
}

// Whether the closed deliveries are the earlier log's, with the same counts, and those among
// `deliveries` whose flights are closing, with counts of zero.
pub spec fn FuelLog.adds_closed(
  self,
  earlier: FuelLog,
  deliveries: [Delivery],
  is_closing: pure fn(Str) -> Bool,
) -> Bool {
  has_added = every it in deliveries {
    start = it.uplift.reading.totalizer.before
    if is_closing(it.flight) {
      @closed_under(it.truck, start) == some(it.flight) and @recorded_since(it.truck, start) == 0
    }
  }

  has_added and every truck: Text {
    every start: Litres {
      is_added = any it in deliveries {
        is_closing(it.flight) and it.truck == truck and it.uplift.reading.totalizer.before == start
      }

      is_added
        or (@closed_under(truck, start) == earlier.closed_under(truck, start)
          and @recorded_since(truck, start) == earlier.recorded_since(truck, start))
    }
  }
}

// Whether a truck's last delivery in the list is for a flight that's closing.
pub spec fn ends_with(
  deliveries: [Delivery],
  truck: Str,
  is_closing: pure fn(Str) -> Bool,
) -> Bool {
  any at, it in deliveries {
    it.truck == truck and is_closing(it.flight) and can_replace(deliveries, at, it.flight)
  }
}
