// A dispatch program that checks three flights before they leave.
import fuel_uplift { Gauges, Mass, Meter, Reading, Tolerance, Totalizer }

const tolerance = Tolerance { percent: 2, minimum: 100 }

data Flight { number: Text, truck: Text, ordered: Mass, gauges: Gauges }

// Anything but a verdict that's within tolerance holds the flight, including a meter that can't be
// read.
fn clearance(flight: Flight) -> Text {
  verdict = fuel_uplift.check_uplift(flight.truck, flight.gauges, tolerance) catch e {
    return "hold, not checked: {e}"
  }

  match verdict {
    :discrepancy(figures) => "hold, discrepancy: {figures}"
    // The meter and the gauges can agree on an amount that isn't the one in the flight plan.
    :within_tolerance(figures) if tolerance.is_exceeded(figures.uplift.mass, flight.ordered) =>
      "hold, {flight.ordered} kg was ordered: {figures}"
    :within_tolerance(figures) => "cleared: {figures}"
  }
}

// A real link would ask the truck, or the fuel supplier's service. This one has fixed answers.
type Apron {}

Apron is Meter {
  fn read(self, truck: Str) -> Meter.read {
    match truck {
      "T1" => :ok(Reading {
        totalizer: Totalizer { before: 995_000, after: 7_500, range: 1_000_000 },
        density: 800,
        temperature: 25,
      })
      "T2" => :ok(Reading {
        totalizer: Totalizer { before: 41_200, after: 46_200, range: 1_000_000 },
        density: 795.5,
        temperature: -5,
      })
      "T3" => :still_pumping
      else => :unknown_truck
    }
  }
}

fn main() {
  flights = [
    Flight {
      number: "XY101",
      truck: "T1",
      ordered: 9_900,
      gauges: Gauges { before: 3_000, after: 12_900 },
    },
    Flight {
      number: "XY202",
      truck: "T2",
      ordered: 4_000,
      gauges: Gauges { before: 2_100, after: 5_800 },
    },
    Flight {
      number: "XY303",
      truck: "T3",
      ordered: 6_000,
      gauges: Gauges { before: 1_800, after: 4_000 },
    },
  ]

  with Meter = Apron {} {
    for flight in flights { Console.print("{flight.number} {clearance(flight)}") }
  }
}
