# fuel_uplift

This Stet package tells an airline's dispatch program whether a flight has the right fuel to leave. It reads each fuel truck's meter, converts the litres to kilograms at the fuel's temperature, and compares the total with the aircraft's gauges and the flight plan. It keeps a log of the deliveries, so that asking a meter twice doesn't count its fuel twice.

Add it to your project with this command. It needs no grants.

    stet add PATH_TO_THIS_FOLDER ramp/fuel_uplift

## Recording, checking and closing a flight
Your program connects the `Meter` port to its trucks, and keeps one `FuelLog`. It records each delivery as its truck finishes, checks the flight, and closes the flight once it has left.

```stet
// src/main.stet
import json
import ramp/fuel_uplift { Clearance, FuelLog, Gauges, Meter, Reading, Tolerance, Totalizer }

// The tolerance is the larger of 2% of the expected uplift and 100 kg.
const tolerance = Tolerance { percent: 2, minimum: 100 }

// If a truck can't be recorded this fails, since the check would leave its fuel out.
fn record_and_check(edit log: FuelLog) -> Clearance {
  log.record("XY1", "T1", :into_aircraft)
  log.record("XY1", "T2", :into_aircraft)

  gauges = Gauges { before: 8_000, after: 95_700 }
  log.check_flight("XY1", gauges, tolerance, required: 95_000, burned: 150)
}

fn main() {
  var log = FuelLog.new()
  with Meter = Link {} {
    clearance = record_and_check(edit log) catch e {
      return Console.print("XY1 HELD, not checked: {e}")
    }

    Console.print("{clearance}")
    if clearance is :held(_, _) { return }

    // XY1 has left. Store these before you save the log, which no longer has their figures.
    for delivery in log.close_flight("XY1") { Console.print("archived {delivery}") }

    // T1's meter still shows that delivery, but even a log that was saved remembers it.
    log = json.decode<FuelLog>(json.encode(log))
    log.record("XY2", "T1", :into_aircraft) catch e { Console.print("XY2: {e}") }
  }
}

// A real link would ask the truck for its latest delivery. A totalizer is the meter's running count
// of litres, which goes back to 0 at its range.
type Link {}

Link is Meter {
  fn read(self, truck: Str) -> Meter.read {
    totalizer = match truck {
      "T1" => Totalizer { before: 995_000, after: 55_000, range: 1_000_000 }
      "T2" => Totalizer { before: 0, after: 50_000, range: 1_000_000 }
      else => return :unknown_truck
    }

    :ok(Reading { totalizer, density: 800, temperature: 15 })
  }
}
```

`stet run src/main.stet` prints this:

```text
XY1 cleared
gauges 8000.000 kg to 95700.000 kg, required 95000.000 kg, burned 150.000 kg
metered 88000.000 kg (88000.000 kg in, 0.000 kg out), expected 87850.000 kg
difference 150.000 kg, tolerance 1757.000 kg
T1 in: 48000.000 kg (60000.000 L at 800.000 kg/m³)
T2 in: 40000.000 kg (50000.000 L at 800.000 kg/m³)
archived T1 in: 48000.000 kg (60000.000 L at 800.000 kg/m³)
archived T2 in: 40000.000 kg (50000.000 L at 800.000 kg/m³)
XY2: that delivery is already recorded for flight XY1
```

[demo/main.stet](demo/main.stet) checks several flights, and holds two of them.

### Recording
`log.record(flight, truck, direction)` reads the truck's meter once, and lists its latest delivery in `log.deliveries`. The direction is `:into_aircraft` or `:out_of_aircraft`. The call fails with a `MeterError` if the meter can't be read or its reading is impossible, and with `:no_litres` if nothing was pumped. Nothing is retried, and a failure leaves the log as it was.

A delivery is known by its truck and its totalizer's before reading. If the log lists it for this flight, and has taken no later one from that truck, a reading with as many litres or more replaces it, with the new direction and expansion. So a delivery that's asked for twice, or was resumed, counts once. Any other reading of a delivery that the log has, such as a stale one with fewer litres, fails with `:already_recorded(flight)`, which names the flight that has it.

### Checking
`log.check_flight(flight, gauges, tolerance, required, burned)` reads no meter, and changes nothing. `required` is the fuel that the flight plan requires on board. `burned` is any that was burned between the two gauge readings, and is 0 if you leave it out.

The metered total is the deliveries in, less the deliveries out. The expected uplift is the change on the gauges plus the fuel burned, and the tolerance's percentage is of that. But a metered total below zero is a defuel, and then the percentage is of the expected fall. The result is `:held(figures, reasons)` with each of these reasons that applies, or `:cleared(figures)` if none does.

| Reason | When it applies |
|-|-|
| `:discrepancy` | The metered total and the expected uplift differ by more than the tolerance. |
| `:short(mass)` | The gauges end below the required fuel, by even a gram. |
| `:over(mass)` | The gauges end above the required fuel by more than the tolerance. |

Each `mass` is how far the gauges are from the required fuel. The figures include the flight's deliveries, in the order first recorded. The check fails with `:no_delivery` if the flight has none, and with `:too_heavy` if its total in, total out or expected uplift is over 10^15 kg.

### Closing
`log.close_flight(flight)` takes the flight's deliveries out of the log, returns them in the order first recorded, and frees its name. It reads no meter, and doesn't ask whether the flight was cleared. `log.close_flights(flights)` does that for many flights, and returns a list for each. If a flight has no delivery or is named twice, the call fails with `:no_delivery` and closes none.

The log goes on refusing a closed delivery, for a flight of any name, until it has recorded five new deliveries from that truck since the closing. Refusals and replacements don't count. Until then it keeps just the truck, the before reading, the flight's name and that count. Then it forgets the delivery, so that the totalizer can come round. A listed delivery is never forgotten.

## What's proved, and what's only tested
These rules are proved for a log:
- Recording, checking and closing give the results and errors that are described above, and a failure changes nothing. Recording reads the named truck's meter once, and leaves the other deliveries alone.
- No log lists a delivery twice, for one flight or for two, and no call lowers a listed delivery's litres.
- A check counts all of the flight's deliveries and no others. Whatever the tolerance, no flight is cleared with its gauges below the required fuel.
- Closing a flight never changes another flight's result, and never lets a truck's earlier delivery be replaced.
- A closed delivery is forgotten exactly at its truck's fifth new delivery, and no recordings or closings list it again before then.
- A saved log whose deliveries are each valid is accepted exactly when it lists none twice, and none that's closed. It then has the same deliveries in the same order, and the same closed ones with the same counts.
- No line feed, or other character below U+0020, comes before a printed result's decision.

These are proved for each reading, and for [one uplift](#checking-one-uplift):
- The volume is the after reading minus the before reading, modulo the totalizer's range. So any delivery smaller than the range is read exactly, through a rollover too.
- The corrected density is on its [straight line](#fuels-and-figures), to the nearest 0.001 kg/m³, and the mass is the volume times that, to the nearest gram. At one density and temperature, more litres never weigh less, and the same litres of one fuel never weigh more when they're warmer.
- Every `Uplift` holds a possible reading that's inside the limits on density and temperature, and the figures that it comes to.
- A reading inside those limits is refused only for its totalizer, a corrected density that isn't positive or is too large to hold, or too great a mass. A bad totalizer is reported ahead of bad fuel, and bad fuel ahead of too great a mass.
- A `MeterError` is the one for the link's answer, and holds the meter's own fault code or the reading that was refused. No answer from the link makes the package panic.
- `check_uplift` reads the named truck's meter once. It gives a verdict exactly when a whole and possible reading comes back, and the verdict is about that reading. Every verdict holds the figures that were compared.
- A discrepancy is raised exactly when the difference, either way, exceeds the larger of the percentage and the fixed minimum. Rounding the tolerance down to a gram never changes a verdict.
- If the gauges didn't rise, an uplift of more than two litres for each kilogram of the fixed minimum never passes, with any expansion up to 1.5.

Some rules are checked at run time instead. Reading a save checks each uplift's reading and figures, each delivery's litres and each count. Making a `Mass`, a `Percent` or an `Expansion` checks its range.

These things are only tested: writing and reading JSON and bytes, that closing makes a save smaller, that a forgotten delivery leaves nothing in it, and a large log's speed. So are the ten-second limit, reads that overlap or are canceled, the largest mass, the default expansion, converting outside input, the wording of messages and results, the rest of how names are printed, the stand-in meter, the demo and the examples on this page.

## Limits
**The package trusts what it's given.**
- The proofs don't cover your link, or show that its reading is the truck's own. Nor do they show that every delivery was recorded, or that the flight, the direction and the fuel burned are true.
- A meter gives its truck's latest delivery, so read it before that truck fuels another aircraft. A recording that's retried after that takes the other aircraft's fuel.
- No call corrects a mistyped flight name or undoes recording the wrong truck. The fuel counts for the flight that you named, and is refused for its own until it's closed and forgotten.
- Names are compared exactly. If a flight number is used every day, close each day's flight before you record the next one's fuel, or put the date in its name.
- A saved log that was edited or damaged is accepted if it keeps the rules, as when a delivery is missing or has another flight's name. A closed delivery that's missing from it can count again.
- `Verdict`, `Clearance` and their figures are plain data, so nothing vouches for one that you build or edit.

**A log knows a delivery only by its truck's name and its before reading.**
- It knows nothing of other logs or copies. Two logs, or a log and an earlier save of it, can each count one delivery. So keep one log, and save it after each recording and closing.
- Fuel also counts twice if one truck has two names, if the link repeats a forgotten delivery, or if readings overlap but start differently. In 0 to 10,500 L and then 10,000 to 11,000 L, 500 L count in both.
- If a totalizer comes round to exactly the start of a delivery that the log still has, the new delivery is taken for that one. It's refused, or replaces it, by the rule for [recording](#recording).
- A totalizer has to count up, in a defuel too, and not restart for each delivery.

**A reading has to be in kg/m³ and °C.**
- The meter's density, at 15 °C, has to be from 600 to 1,000 kg/m³, and its temperature from -60 to 70 °C. Both ends are allowed, for every fuel. Any other reading fails with `:impossible_fuel(reading)`, even if nothing was pumped, and the message gives its figures and the limits.
- Those limits are on the meter's own figures. A corrected density may lie outside them, and `corrected_density` and `to_kilograms` don't apply them.
- A wrong figure that's inside them is accepted, as a temperature of up to 70 °F can be. So 59 °F is taken as 59 °C, and 10,000 L of density 800 come to 7,674.4 kg where they should be 8,000.

**Some calls take time.**
- Your link's waits are interrupted after ten seconds, or when the read is canceled. Have it answer `:canceled` then, since any other answer is dropped and reported as a timeout. Work that can't be interrupted isn't held to the limit, and its answer is used.
- Tasks can't edit a log at once, so have one task own it. A silent meter holds up that task for ten seconds.
- Recording and checking don't search the log, but each closing goes through all of it, so use `close_flights` for a backlog. With 100,000 deliveries listed, closing one flight takes about 30 ms, and closing 50,000 at once takes about 0.1 s.

## Checking one uplift
These calls work without a log. A verdict only says whether the meter and the gauges agree, so it passes an aircraft that got no fuel at all. Don't use one to clear a flight.

| Call | What it does |
|-|-|
| `check_uplift(truck, gauges, tolerance)` | Reads the meter, and returns `:within_tolerance(figures)` or `:discrepancy(figures)`. The percentage is of the change on the gauges. |
| `read_uplift(truck)` | Reads the meter, and returns an `Uplift`, which has the litres, the corrected density and the kilograms. |
| `reading.uplift()` | Does the same for any possible reading that you already have. |
| `compare(uplift, gauges, tolerance)` | Gives the verdict on an uplift. It can't tell which truck or delivery that was for. |
| `tolerance.is_exceeded(mass, expected)` | Tests any mass against any expected one. |

The first three fail with a `MeterError`, as `record` does.

## Fuels and figures
The density is taken to fall by 0.74 kg/m³ for each degree above 15 °C, which is a straight-line approximation for jet fuel. For another fuel, pass its figure, as in `expansion: 0.92`, to `record` or one of the first three calls above. Recording again needs it again, or it takes jet fuel's. An expansion has no upper limit, and nothing checks how well it or the straight line fits your fuel.

All quantities are exact decimals, with two places for °C and three for the rest. Making one of these three types outside its range panics, so convert outside input like this:

| To get | Write |
|-|-|
| A `Mass`, from 0 to 10^15 kg | `Mass.of(try Kilograms.read(text))` |
| A `Percent`, from 0 to 100 | `Percent.of(try Percentage.read(text))` |
| An `Expansion`, from 0 up | `Expansion.of(try DensityPerDegree.read(text))` |

Each is none if the text isn't a number, is out of range, or would have to be rounded. For input that isn't text, use `units`, `from_float` or `from_decimal` in place of `read`.

## Printing names
Wherever a result, a delivery or an error prints a name, each control character (U+0000 to U+001F, and U+007F to U+009F), U+2028 and U+2029 is shown by its code, as in `<U+000A>`. So a result's decision is always on its first line, after the flight's name. `printed_name(name)` does the same for your own messages. Names are still kept and saved exactly.

## Saving
Only the package can make or change a log, a delivery or an uplift. You can save each as JSON or bytes, and once it's read back it acts as it did. A `Verdict` can't be saved, so save its uplift, gauges and tolerance, and `compare` them again.

A saved uplift is refused if its reading is outside the limits, or its figures aren't what that reading comes to, and so is any log, list or record that holds it. A log is also refused if it holds a delivery twice (or both listed and closed), one of no litres, or a closed one's count that isn't from 0 to 4.

## Testing with the stand-in meter
A test that says `with fuel_uplift` gets a stand-in meter with no trucks. Inside `simulate`, it also answers `:unreachable` by itself.

```stet
// src/main.tests
import ramp/fuel_uplift

test "a flight isn't checked until all its meters can be read" with fuel_uplift {
  for truck in ["T1", "T2"] {
    Meter.add_truck(truck, totalizer: 999_000)
    Meter.pump(truck, 55_000)  // This wraps the totalizer round to 54,000.
  }

  Meter.fail_next("T2", :unreachable)
  var log = FuelLog.new()
  expect record_and_check(edit log) fails :unreachable
  expect record_and_check(edit log) is :cleared(_)
}
```

| Call | What it does |
|-|-|
| `Meter.add_truck(truck)` | Adds a truck. You can choose its `totalizer` (0), `range` (1,000,000), `density` (800) and `temperature` (15). It stops the test if the totalizer is below 0, or isn't below the range. Any density and temperature are taken. |
| `Meter.pump(truck, litres)` | Makes a delivery from where the last one ended, wrapping at the range, which has to be positive. |
| `Meter.set_reading(truck, reading)` | Sets the exact reading, even an impossible one. |
| `Meter.fail_next(truck, fault, times: 1)` | Queues `:unreachable`, `:still_pumping`, `:meter_fault(code)`, `:garbled` or `:silent`, which times out. `times` can be as large as you like. |

## Upgrading
- Logs that earlier versions saved still read back. If they have no counts towards forgetting, those start at zero.
- Before you upgrade from a version without the limits on density and temperature, look through your saved uplifts for readings outside them.
- If your program has run `stet accept`, `stet check` may ask you to vouch for its saved data. That takes `saved:same` when the limits arrive, and `:same` for `FuelLog` and your own types that hold one when closing or forgetting does. It vouches for your own types too, so upgrade in a step of its own.
- Once you've closed a flight, don't go back to a version from before forgetting. It may refuse the bytes, and it reads the JSON but drops the counts. One from before closing drops the closed deliveries too, so they could count again.
