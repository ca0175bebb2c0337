// Rules that span more than one call. This file is only here for its proofs, and the package's
// users can't import it.
import ./fuel_uplift {
  CheckError, Clearance, Delivery, Direction, Expansion, FuelLog, Gauges, Litres, Mass, Reading,
  Tolerance, Totalizer, Uplift, Volume,
}

// Wherever the totalizer starts, and whether or not it rolls over, what was pumped is what's read.
pub proof fn a_rollover_loses_no_fuel(totalizer: Totalizer, pumped: Volume) {
  require 0 <= totalizer.before < totalizer.range and pumped < totalizer.range
  require totalizer.after.units == (totalizer.before.units + pumped.units) % totalizer.range.units

  claim totalizer.volume() == some(pumped)
}

fn measured(reading: Reading, expansion: Expansion) -> Uplift? {
  reading.uplift(expansion) catch _ { return none }
}

pub proof fn more_litres_never_weigh_less(a: Reading, b: Reading, expansion: Expansion) {
  require a.density == b.density and a.temperature == b.temperature

  claim if measured(a, expansion) is some(less) and measured(b, expansion) is some(more) {
    if less.volume <= more.volume { less.mass <= more.mass }
  }
}

pub proof fn warmer_fuel_never_weighs_more(a: Reading, b: Reading, expansion: Expansion) {
  require a.density == b.density and a.temperature <= b.temperature

  claim if measured(a, expansion) is some(cooler) and measured(b, expansion) is some(warmer) {
    if cooler.volume == warmer.volume { warmer.mass <= cooler.mass }
  }
}

// Wherever an uplift came from, its verdict is on a possible reading, and on what that comes to.
pub proof fn no_verdict_is_on_made_up_figures(
  uplift: Uplift,
  gauges: Gauges,
  tolerance: Tolerance,
) {
  spec judged = fuel_uplift.compare(uplift, gauges, tolerance).figures().uplift

  claim measured(judged.reading, judged.expansion) == some(judged)
}

// Wherever an uplift came from, and whatever its expansion, its verdict is on figures that an
// aircraft fuel could give.
pub proof fn no_verdict_is_on_figures_outside_the_limits(
  uplift: Uplift,
  gauges: Gauges,
  tolerance: Tolerance,
) {
  spec reading = fuel_uplift.compare(uplift, gauges, tolerance).figures().uplift.reading

  claim 600 <= reading.density <= 1_000 and -60 <= reading.temperature <= 70
}

// Whatever density and temperature a link sends, litres that never showed up on the gauges don't
// pass, beyond two for each kilogram of the fixed minimum. A far greater expansion than jet fuel's
// or avgas's could still make them weigh next to nothing.
pub proof fn missing_litres_never_pass(uplift: Uplift, gauges: Gauges, tolerance: Tolerance) {
  require uplift.expansion <= 1.5 and gauges.after <= gauges.before

  claim if uplift.volume.units > 2 * tolerance.minimum.units {
    fuel_uplift.compare(uplift, gauges, tolerance) is :discrepancy(_)
  }
}

// However a log was made, no two of its deliveries have the same truck and before reading.
pub proof fn no_delivery_is_in_a_log_twice(log: FuelLog) {
  claim fuel_uplift.has_each_once(log.deliveries)
}

// However a log was made, it lists no closed delivery that it still keeps.
pub proof fn no_closed_delivery_is_listed(log: FuelLog) {
  claim every delivery in log.deliveries {
    log.closed_under(delivery.truck, delivery.uplift.reading.totalizer.before) is none
  }
}

// A log's stand-in is what's saved. The claims on recording, checking and closing depend only on
// these four things, so a log that has the same ones acts the same.
pub proof fn a_log_is_rebuilt_from_its_stand_in(log: FuelLog) {
  claim FuelLog.from_stand_in(log.stand_in()) is some(rebuilt)
    and rebuilt.deliveries == log.deliveries
    and every truck: Text {
      rebuilt.has_closed_latest(truck) == log.has_closed_latest(truck) and every start: Litres {
        rebuilt.closed_under(truck, start) == log.closed_under(truck, start)
          and rebuilt.recorded_since(truck, start) == log.recorded_since(truck, start)
      }
    }
}

// A check's result or its error, as a value that claims can match and compare.
type Outcome = result(Clearance) | error(CheckError)

fn outcome(
  log: FuelLog,
  flight: Str,
  gauges: Gauges,
  tolerance: Tolerance,
  required: Mass,
  burned: Mass,
) -> Outcome {
  :result(log.check_flight(flight, gauges, tolerance, required, burned) catch e {
    return :error(e)
  })
}

// Whatever the meters say, however wide the tolerance is, and whatever was burned.
pub proof fn no_flight_is_cleared_without_its_fuel(
  log: FuelLog,
  flight: Str,
  gauges: Gauges,
  tolerance: Tolerance,
  required: Mass,
  burned: Mass,
) {
  claim if outcome(log, flight, gauges, tolerance, required, burned) is :result(:cleared(_)) {
    gauges.after >= required
  }
}

pub proof fn one_delivery_never_clears_two_flights(
  log: FuelLog,
  first: Str,
  second: Str,
  gauges: Gauges,
  tolerance: Tolerance,
  required: Mass,
  burned: Mass,
) {
  require first != second

  claim if outcome(log, first, gauges, tolerance, required, burned) is :result(a)
      and outcome(log, second, gauges, tolerance, required, burned) is :result(b) {
    every delivery in a.figures().deliveries {
      every other in b.figures().deliveries {
        not other.is_known_by(delivery.truck, delivery.uplift.reading)
      }
    }
  }
}

proof fn another_flight_keeps_its_deliveries(deliveries: [Delivery], closed: Str, other: Str) {
  spec rest = deliveries.filter(it => it.flight != closed)

  claim if closed != other {
    identical(rest.filter(it => it.flight == other), deliveries.filter(it => it.flight == other))
  }

  if deliveries.size > 0 {
    another_flight_keeps_its_deliveries(deliveries[..deliveries.size - 1], closed, other)
  }
}

// That covers the other flight's decision, reasons, figures and errors.
pub fn closing_never_changes_another_flights_result(
  edit log: FuelLog,
  closed: Str,
  other: Str,
  gauges: Gauges,
  tolerance: Tolerance,
  required: Mass,
  burned: Mass,
) -> Bool {
  claim if closed != other { result }

  before = outcome(log, other, gauges, tolerance, required, burned)
  proof another_flight_keeps_its_deliveries(log.deliveries, closed, other)
  _ = log.close_flight(closed) catch _ {}
  outcome(log, other, gauges, tolerance, required, burned) == before
}

pub type Call = record(Text, Text, Direction, Expansion) | close(Text) | close_many(List<Text>)

// Whatever is recorded and closed next, even for a flight of the same name, and whatever the meters
// say. The five is written out so that a slip in `forget_after` can't change this too.
pub fn archived_fuel_only_counts_again_after_five_more(
  edit log: FuelLog,
  closed: Str,
  which: Size,
  calls: [Call],
) -> ProofOnly<Bool> {
  claim result

  archive = log.close_flight(closed) catch _ { return proof_only(true) }
  archived = archive.get(which) else return proof_only(true)
  spec start = archived.uplift.reading.totalizer.before
  var added = 0
  for call in calls {
    invariant 0 <= added < 5
    invariant log.closed_under(archived.truck, start) is not none
    invariant log.recorded_since(archived.truck, start) == added

    match call {
      :record(flight, truck, direction, expansion) => {
        size = log.deliveries.size
        log.record(flight, truck, direction, expansion) catch _ {}
        if truck == archived.truck and log.deliveries.size > size { added += 1 }
      }
      :close(flight) => _ = log.close_flight(flight) catch _ {}
      :close_many(flights) => _ = log.close_flights(flights) catch _ {}
    }

    if added == 5 { return proof_only(true) }
  }

  proof_only(
    every listed in log.deliveries {
      not listed.is_known_by(archived.truck, archived.uplift.reading)
    }
  )
}
