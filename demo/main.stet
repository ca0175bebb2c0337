// A dispatch program that checks three flights before they leave.
import fuel_uplift { FuelLog, Gauges, Mass, Meter, Reading, Tolerance, Totalizer }

const tolerance = Tolerance { percent: 2, minimum: 100 }

// `required` is the fuel that the flight plan orders on board.
data Flight { number: Text, trucks: List<Text>, required: Mass, gauges: Gauges }

// A truck that can't be recorded holds the flight, since the check would leave its fuel out.
fn clearance(edit log: FuelLog, flight: Flight) -> Text {
  {
    for truck in flight.trucks { log.record(flight.number, truck, :into_aircraft) }
    "{log.check_flight(flight.number, flight.gauges, tolerance, flight.required)}"
  } catch e {
    "{fuel_uplift.printed_name(flight.number)} HELD, not checked: {e}"
  }
}

// A real link would ask the truck, or the fuel supplier's service. This one has fixed answers.
type Apron {}

Apron is Meter {
  fn read(self, truck: Str) -> Meter.read {
    match truck {
      "T1" => :ok(Reading {
        totalizer: Totalizer { before: 995_000, after: 7_500, range: 1_000_000 },
        density: 800,
        temperature: 25,
      })
      "T2" => :ok(Reading {
        totalizer: Totalizer { before: 41_200, after: 46_200, range: 1_000_000 },
        density: 795.5,
        temperature: -5,
      })
      "T3" => :still_pumping
      else => :unknown_truck
    }
  }
}

fn main() {
  flights = [
    Flight {
      number: "XY101",
      trucks: ["T1"],
      required: 12_900,
      gauges: Gauges { before: 3_000, after: 12_900 },
    },
    Flight {
      number: "XY202",
      trucks: ["T2"],
      required: 6_100,
      gauges: Gauges { before: 2_100, after: 5_800 },
    },
    Flight {
      number: "XY303",
      trucks: ["T3"],
      required: 7_800,
      gauges: Gauges { before: 1_800, after: 4_000 },
    },
  ]

  var log = FuelLog.new()
  with Meter = Apron {} {
    for flight in flights { Console.print(clearance(edit log, flight)) }
  }
}
