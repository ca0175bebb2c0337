// Checks one flight's whole fuelling against its gauges and its flight plan.

part of fuel_uplift

pub data FlightFigures {
  flight: Text,
  // These are in the order that they were first recorded.
  deliveries: List<Delivery>,
  total_in: Mass,
  total_out: Mass,
  // The total in less the total out. It's negative for a defuel.
  metered: MassChange,
  gauges: Gauges,
  burned: Mass,
  // The change on the gauges plus the fuel burned.
  expected: MassChange,
  // The metered total less the expected uplift.
  difference: Kilograms,
  tolerance: Mass,
  // The fuel that the flight plan requires on board.
  required: Mass,
}

// `short` and `over` hold how far the gauges ended from the required fuel.
pub type HoldReason = discrepancy | short(Mass) | over(Mass)

// A held flight has every reason that applies, in the order that HoldReason lists them.
pub type Clearance = cleared(FlightFigures) | held(FlightFigures, List<HoldReason>)

pub fn Clearance.figures(self) -> FlightFigures {
  claim self == :cleared(result) or self is :held(figures, _) and figures == result

  match self {
    :cleared(figures) | :held(figures, _) => figures
  }
}

FlightFigures is Shown {
  fn text(self) -> Text {
    var text = "gauges {@gauges.before} kg to {@gauges.after} kg, required {@required} kg, "
      + "burned {@burned} kg\n"
      + "metered {@metered} kg ({@total_in} kg in, {@total_out} kg out), expected {@expected} kg\n"
      + "difference {@difference} kg, tolerance {@tolerance} kg"
    for delivery in @deliveries { text.add("\n{delivery}") }
    text
  }
}

HoldReason is Shown {
  fn text(self) -> Text {
    match self {
      :discrepancy => "discrepancy between the meters and the gauges"
      :short(mass) => "{mass} kg short of the required fuel"
      :over(mass) => "{mass} kg over the required fuel"
    }
  }
}

// The first line has the decision, and the rest have the figures.
Clearance is Shown {
  fn text(self) -> Text {
    spec decision = if self is :cleared(_) { " cleared\n" } else { " HELD: " }

    claim result.bytes.starts_with(printed_name(@figures().flight).bytes + decision.bytes)

    match self {
      :cleared(figures) => "{printed_name(figures.flight)} cleared\n{figures}"
      :held(figures, reasons) => {
        why = reasons.map(reason => "{reason}").join(", and ")
        "{printed_name(figures.flight)} HELD: {why}\n{figures}"
      }
    }
  }
}

// Why a flight couldn't be checked or closed. Neither of these says whether it has the right fuel.
pub type CheckError = no_delivery | too_heavy

CheckError is Shown {
  fn text(self) -> Text {
    match self {
      :no_delivery => "the log has no delivery for that flight"
      :too_heavy => "the total in, the total out or the expected uplift is more than {max_mass} kg"
    }
  }
}

// Returns the mass of the deliveries in one direction, or none if that's over `max_mass`.
fn total_mass(deliveries: [Delivery], direction: Direction) -> Mass? {
  spec grams = grams_moved(deliveries, direction)

  claim (result is not none) == (grams <= max_mass.units)
  claim if result is some(total) { total.units == grams }

  var total: Mass = 0
  for delivery in deliveries {
    if delivery.direction == direction { total = try Mass.of(total + delivery.uplift.mass) }
  }

  total
}

fn FlightFigures.hold_reasons(self) -> List<HoldReason> {
  var reasons = List<HoldReason>()
  if not (-@tolerance <= @difference <= @tolerance) { reasons.push(:discrepancy) }

  surplus = @gauges.after - @required
  if surplus < 0 { reasons.push(:short(-surplus)) }
  if surplus > @tolerance { reasons.push(:over(surplus)) }
  reasons
}

// Compares a flight's deliveries with its gauges, and the gauges with the fuel that its flight plan
// requires on board. `burned` is what was burned between the two gauge readings, as by the APU.
// A held flight is a result. This fails only if there are no figures to compare.
pub fn FuelLog.check_flight(
  self,
  flight: Str,
  gauges: Gauges,
  tolerance: Tolerance,
  required: Mass,
  burned: Mass = 0,
) -> Clearance fails CheckError uses nothing {
  spec own = @deliveries.filter(delivery => delivery.flight == flight)
  spec grams_in = grams_moved(own, :into_aircraft)
  spec grams_out = grams_moved(own, :out_of_aircraft)
  spec grams_expected = gauges.after.units - gauges.before.units + burned.units
  spec base = if grams_in < grams_out { -grams_expected } else { grams_expected }
  spec allowed = max((base * tolerance.percent.units).floor_div(100_000), tolerance.minimum.units)

  // This is 10^15 kg in grams. It's written out so that a slip in `max_mass` fails the proof.
  claim if own.is_empty() {
    fails :no_delivery
  } else if max(max(grams_in, grams_out), grams_expected) > 1_000_000_000_000_000_000 {
    fails :too_heavy
  } else {
    succeeds
  }

  claim if succeeds {
    figures = result.figures()
    figures.flight == flight
      and figures.deliveries == own
      and figures.total_in.units == grams_in
      and figures.total_out.units == grams_out
      and figures.metered.units == grams_in - grams_out
      and figures.gauges == gauges
      and figures.burned == burned
      and figures.expected.units == grams_expected
      and figures.difference.units == grams_in - grams_out - grams_expected
      and figures.tolerance.units == allowed
      and figures.required == required
  }

  claim if succeeds { result.follows_from_its_figures() }

  deliveries = @deliveries_for(flight)
  if deliveries.is_empty() { fail :no_delivery }

  total_in = total_mass(deliveries, :into_aircraft) else fail :too_heavy
  total_out = total_mass(deliveries, :out_of_aircraft) else fail :too_heavy
  expected = MassChange.of(gauges.after - gauges.before + burned) else fail :too_heavy
  metered: MassChange = total_in - total_out
  figures = FlightFigures {
    flight,
    deliveries,
    total_in,
    total_out,
    metered,
    gauges,
    burned,
    expected,
    difference: metered - expected,
    // In a defuel, the percentage is of the expected fall.
    tolerance: tolerance.allowance(if metered < 0 { -expected } else { expected }),
    required,
  }

  reasons = figures.hold_reasons()
  if reasons.is_empty() { :cleared(figures) } else { :held(figures, reasons) }
}

// The claims above are written in terms of these definitions.

pub spec fn grams_moved(deliveries: [Delivery], direction: Direction) -> Int {
  deliveries.sum(it => if it.direction == direction { it.uplift.mass.units } else { 0 })
}

// Whether a flight is cleared exactly when no reason applies, and otherwise has each that does.
pub spec fn Clearance.follows_from_its_figures(self) -> Bool {
  figures = @figures()
  allowed = figures.tolerance.units
  surplus = figures.gauges.after.units - figures.required.units
  has_discrepancy = max(figures.difference.units, -figures.difference.units) > allowed
  is_short = surplus < 0
  is_over = surplus > allowed

  match self {
    :cleared(_) => not has_discrepancy and not is_short and not is_over
    :held(_, [:discrepancy]) => has_discrepancy and not is_short and not is_over
    :held(_, [:short(mass)]) => not has_discrepancy and is_short and mass.units == -surplus
    :held(_, [:over(mass)]) => not has_discrepancy and is_over and mass.units == surplus
    :held(_, [:discrepancy, :short(mass)]) =>
      has_discrepancy and is_short and mass.units == -surplus
    :held(_, [:discrepancy, :over(mass)]) => has_discrepancy and is_over and mass.units == surplus
    :held(_, _) => false
  }
}
