# fuel_uplift

A Stet package that checks the fuel a truck pumped into an aircraft. It reads the truck's meter, corrects the density to the fuel's temperature, converts litres to kilograms, and compares the result with the change on the aircraft's gauges. If they differ by more than the tolerance, it raises a discrepancy with the figures. It also keeps a log of many flights' deliveries, checks a flight's whole fuelling against its flight plan, and closes the flight once it has left.

Add it to your project. It needs no grants.

    stet add PATH_TO_THIS_FOLDER ramp/fuel_uplift

## Checking an uplift
Your program connects the `Meter` port to its trucks, and calls `check_uplift`.

```stet
// src/main.stet
import ramp/fuel_uplift { Gauges, Meter, Reading, Tolerance, Totalizer }

// The larger of 2% of the change on the gauges and 100 kg.
const tolerance = Tolerance { percent: 2, minimum: 100 }

fn clearance(truck: Str, gauges: Gauges) -> Text {
  verdict = fuel_uplift.check_uplift(truck, gauges, tolerance) catch e {
    return "hold, not checked: {e}"
  }

  match verdict {
    :within_tolerance(_) => "cleared"
    :discrepancy(figures) => "hold: {figures}"
  }
}

// A real link would ask the truck.
type Link {}

Link is Meter {
  fn read(self, _truck: Str) -> Meter.read {
    totalizer = Totalizer { before: 995_000, after: 7_500, range: 1_000_000 }
    :ok(Reading { totalizer, density: 800, temperature: 25 })
  }
}

fn main() {
  with Meter = Link {} { Console.print(clearance("T1", Gauges { before: 3_000, after: 13_500 })) }
}
```

That prints:

    hold: meter 9907.500 kg (12500.000 L at 792.600 kg/m³), gauges 10500.000 kg, difference -592.500 kg, tolerance 210.000 kg

A verdict only says whether the meter and the gauges agree, so this example clears an aircraft that got no fuel at all. To clear a flight, [check its whole fuelling](#checking-a-flights-whole-fuelling), as [demo/main.stet](demo/main.stet) does.

| Call | What it does |
|-|-|
| `check_uplift(truck, gauges, tolerance)` | Reads the meter, and returns `:within_tolerance(figures)` or `:discrepancy(figures)`. |
| `read_uplift(truck)` | Reads the meter, and returns the litres, the corrected density and the kilograms. |
| `reading.uplift()` | Does the same for a reading that you already have. |
| `compare(uplift, gauges, tolerance)` | Gives the verdict on an uplift that you already have. |
| `tolerance.is_exceeded(mass, expected)` | Tests any mass against any expected one. |

The first three fail with a `MeterError` if the meter can't be read, or its reading is impossible. Nothing is retried. A meter gives its truck's latest delivery, so read it before that truck fuels another aircraft.

The meter's density, at 15 °C, has to be from 600 to 1,000 kg/m³, and its temperature from -60 to 70 °C. Both ends are allowed, for every fuel and expansion. Any other reading fails with `:impossible_fuel(reading)`, even if nothing was pumped, and the message gives its figures and the limits. The limits are on the meter's own figures, so a corrected density may lie outside them, and `corrected_density` and `to_kilograms` don't apply them.

**The limits can't catch every wrong unit.** A temperature of up to 70 °F can lie inside them, and nothing in the reading shows it. The package never guesses at units, so 59 °F is taken as 59 °C, and 10,000 L of density 800 come to 7,674.4 kg where they should be 8,000. Have your link send kg/m³ and °C.

Your link's waits are interrupted after ten seconds, or when the read is canceled. Have it answer `:canceled` then. Any other answer is dropped and reported as a timeout, even if the read was canceled. Work that can't be interrupted isn't held to the limit, and its answer is used.

Only the package can make an `Uplift`, and you can't edit one. You can save it as JSON or bytes, and it's refused when it's read back if its reading is outside the limits, or its figures aren't what that reading comes to. A `Verdict` can't be saved, so save its uplift, gauges and tolerance, and `compare` them again.

A list or record that holds a refused uplift can't be read either. So before you upgrade from a version without the limits, look through your saved uplifts for readings outside them. If your program has run `stet accept`, `stet check` then says that it can't compare the saved types. The limits are the package's only change to them, and `stet accept FILE saved:same` confirms that. It vouches for your own types too, so upgrade in a step of its own.

All quantities are exact decimals: litres, kilograms, kg/m³ and percentages to three places, and °C to two. A `Mass`, a `Percent` or an `Expansion` has a range, and making one that's outside it panics. So read outside input as the type beneath, which has no range, and then convert it with `of`:

| To get | Write |
|-|-|
| A `Mass`, from 0 to 10^15 kg | `Mass.of(try Kilograms.read(text))` |
| A `Percent`, from 0 to 100 | `Percent.of(try Percentage.read(text))` |
| An `Expansion`, from 0 up | `Expansion.of(try DensityPerDegree.read(text))` |

Each is none if the text isn't a number, is out of range, or would have to be rounded. For input that isn't text, use `units`, `from_float` or `from_decimal` in place of `read`, as in `Percent.of(Percentage.units(2_500))` for 2.5%.

The meter's density is taken to be at 15 °C, and to fall by 0.74 kg/m³ for each degree warmer. That's a straight-line approximation for jet fuel. For another fuel, pass its figure to one of the first three calls, as in `expansion: 0.92`. An expansion has no upper limit.

## Checking a flight's whole fuelling
Record each delivery in a `FuelLog` as its truck finishes, and then check the flight. Here two trucks fuel a wide-body, and a third takes some back out.

```stet
// src/fuelling/main.stet
import json
import ramp/fuel_uplift { FuelLog, Gauges, Meter, Reading, Tolerance, Totalizer }

const tolerance = Tolerance { percent: 2, minimum: 100 }

// If a truck can't be recorded this fails, since the check would leave its fuel out.
fn fuel_and_check(edit log: FuelLog) -> Text {
  log.record("XY1", "T1", :into_aircraft)
  log.record("XY1", "T2", :into_aircraft)
  log.record("XY1", "T3", :out_of_aircraft)

  gauges = Gauges { before: 8_000, after: 94_700 }
  clearance = log.check_flight("XY1", gauges, tolerance, required: 95_000, burned: 150)
  match clearance {
    :cleared(_) => "XY1 may leave"
    :held(_, _) => "{clearance}"
  }
}

// A real link would ask the truck.
type Link {}

Link is Meter {
  fn read(self, truck: Str) -> Meter.read {
    totalizer = match truck {
      "T1" => Totalizer { before: 995_000, after: 55_000, range: 1_000_000 }
      "T2" => Totalizer { before: 0, after: 50_000, range: 1_000_000 }
      "T3" => Totalizer { before: 7_000, after: 8_250, range: 1_000_000 }
      else => return :unknown_truck
    }

    :ok(Reading { totalizer, density: 800, temperature: 15 })
  }
}

fn main() {
  var log = FuelLog.new()
  with Meter = Link {} {
    Console.print(fuel_and_check(edit log) catch e { "hold, not checked: {e}" })

    // A log that's read back still knows whose delivery that was.
    log = json.decode<FuelLog>(json.encode(log))
    log.record("XY2", "T1", :into_aircraft) catch e { Console.print("XY2: {e}") }
  }
}
```

That prints:

```text
XY1 HELD: 300.000 kg short of the required fuel
gauges 8000.000 kg to 94700.000 kg, required 95000.000 kg, burned 150.000 kg
metered 87000.000 kg (88000.000 kg in, 1000.000 kg out), expected 86850.000 kg
difference 150.000 kg, tolerance 1737.000 kg
T1 in: 48000.000 kg (60000.000 L at 800.000 kg/m³)
T2 in: 40000.000 kg (50000.000 L at 800.000 kg/m³)
T3 out: 1000.000 kg (1250.000 L at 800.000 kg/m³)
XY2: that delivery is already recorded for flight XY1
```

**`log.record(flight, truck, direction, expansion)`** reads the truck's meter once. The expansion is jet fuel's if you leave it out. It fails with a `MeterError` as `read_uplift` does, or else with a `RecordError`, and a failure leaves the log as it was. A delivery of no litres fails with `:no_litres`.

A delivery is known by its truck and its totalizer's before reading. If the log already lists it for this flight, and has taken no later one from that truck, a reading with as many litres or more replaces it, with the new direction and expansion. So a delivery that's asked for twice, or was resumed, counts once. Otherwise, as for a stale reading with fewer litres, it fails with `:already_recorded(flight)`, which names the flight that has it, even if that flight has been closed, until the log [forgets it](#closing-a-flight).

**`log.check_flight(flight, gauges, tolerance, required, burned)`** reads no meter, and changes nothing. `required` is the fuel that the flight plan requires on board. `burned` is any that was burned between the two gauge readings, as by the APU, and is 0 if you leave it out.

The metered total is the deliveries in, less the deliveries out. The expected uplift is the change on the gauges plus the fuel burned, and the tolerance's percentage is of that. But a metered total below zero is a defuel, and then the percentage is of the expected fall. The result is `:held(figures, reasons)` with each of these reasons that applies, or `:cleared(figures)` if none does.

| Reason | When it applies |
|-|-|
| `:discrepancy` | The metered total and the expected uplift differ by more than the tolerance. |
| `:short(mass)` | The gauges end below the required fuel, by even a gram. |
| `:over(mass)` | The gauges end above the required fuel by more than the tolerance. |

Each `mass` is how far the gauges are from the required fuel. The figures include the flight's deliveries, in the order first recorded. The check fails with `:no_delivery` if the flight has none, and with `:too_heavy` if its total in, total out or expected uplift is over 10^15 kg.

**Printing.** A printed result has its decision on its first line, after the flight's name. Wherever a result, a delivery or an error prints a name, each control character (U+0000 to U+001F, and U+007F to U+009F), U+2028 and U+2029 is shown by its code, as in `<U+000A>`. `printed_name(name)` does the same for your own messages. Names are still kept, saved and compared exactly.

**Saving.** Only the package can make or change a log, though you can read `log.deliveries`. You can save it as JSON or bytes, and once it's read back it acts as it did. It's refused if it holds a delivery twice (or both listed and closed), one of no litres, a closed one's count that isn't from 0 to 4, or an uplift that would be refused alone. Recording and checking don't search the log, so they stay quick with 100,000 deliveries.

A log has these limits:
- **It knows nothing of other logs or copies.** Two logs, or a log and an earlier save of it, can each count one delivery for a different flight. So keep one log, and save it after each recording and closing. Tasks can't edit it at once, so have one task own it.
- **It takes a totalizer that comes round to exactly an earlier start for the same delivery.** The new delivery is then refused, unless the earlier one has been closed and forgotten. Or it replaces the earlier one, if that's still listed for the same flight, is the truck's latest and has no more litres.
- **Readings that overlap but start differently are two deliveries.** If one truck reads 0 to 10,500 L and then 10,000 to 11,000 L, those 500 L count in both.
- **No call corrects a mistyped flight name.** The delivery stays with that name, and is refused for the right one, even after the mistyped flight is closed, until it's forgotten.
- **No call undoes recording the wrong truck.** Its fuel counts for that flight, and is refused for its own.
- **A link that repeats a forgotten delivery gets it counted again.**
- **A recording that's retried after the truck has fuelled another aircraft takes that aircraft's fuel.**
- **Recording again needs the expansion again,** or it takes jet fuel's.
- **A totalizer has to count up,** in a defuel too, and not restart for each delivery.
- **A silent meter holds up the log's task for ten seconds.**
- It compares names exactly. If a flight number is used every day, close each day's flight before you record the next one's fuel, or put the date in its name.

## Closing a flight
Close a flight once it has left. That hands back its deliveries for your archive, and frees its name.

```stet
// src/closing/main.stet
import ramp/fuel_uplift { FuelLog, Meter, Reading, Totalizer }

// A real link would ask the truck.
type Link { totalizer: Totalizer }

Link is Meter {
  fn read(self, _truck: Str) -> Meter.read {
    :ok(Reading { totalizer: @totalizer, density: 800, temperature: 15 })
  }
}

fn main() {
  var log = FuelLog.new()
  with Meter = Link { totalizer: Totalizer { before: 0, after: 10_000, range: 1_000_000 } } {
    log.record("XY1", "T1", :into_aircraft)

    // XY1 has left. Store these before you save the log, which no longer has their figures.
    for delivery in log.close_flight("XY1") { Console.print("archived {delivery}") }

    // The meter still shows that delivery, but the log remembers it.
    log.record("XY1", "T1", :into_aircraft) catch e { Console.print("refused: {e}") }
  }

  // Tomorrow's XY1 has only its own fuel.
  with Meter = Link { totalizer: Totalizer { before: 10_000, after: 18_000, range: 1_000_000 } } {
    log.record("XY1", "T1", :into_aircraft)
    for delivery in log.deliveries { Console.print("listed {delivery}") }
  }
}
```

That prints:

```text
archived T1 in: 8000.000 kg (10000.000 L at 800.000 kg/m³)
refused: that delivery is already recorded for flight XY1
listed T1 in: 6400.000 kg (8000.000 L at 800.000 kg/m³)
```

**`log.close_flight(flight)`** takes the flight's deliveries out of `log.deliveries`, and returns them in the order first recorded. You can save them as JSON or bytes. It reads no meter, and doesn't ask whether the flight was cleared. If the flight has no delivery, as when it's closed twice, it fails with `:no_delivery` and leaves the log as it was.

**`log.close_flights(flights)`** acts as closing each flight in turn, and returns a list of their archives, in the same order. If any of those closings would fail, as when a flight is named twice, it fails with `:no_delivery` and closes none. Use it for a backlog, since each call of either kind goes through the whole log. With 100,000 deliveries listed, closing one flight takes about 30 ms, and closing 50,000 at once takes about 0.1 s.

**A log forgets a closed delivery once it has recorded five new deliveries from that truck since the closing.** Refusals, replacements and other trucks' deliveries don't count. Until then it keeps the truck, the before reading, the flight's name and that count, and refuses the delivery. Afterwards a reading with that start is new, so a totalizer can come round, and a saved log holds nothing of the old one. A listed delivery is never forgotten.

**Upgrading.** Logs that earlier versions saved still read back, and their counts start at zero. If your program has run `stet accept`, `stet check` asks you to vouch for that with `:same`, for `FuelLog` and for your own types that hold one. Don't go back to an earlier version once you've closed a flight. It may refuse the bytes, and it reads the JSON but drops the counts. One from before closing was added drops the closed deliveries too, so they could count again.

## Testing with the stand-in meter
A test that says `with fuel_uplift` gets a stand-in meter with no trucks.

```stet
// src/main.tests
import ramp/fuel_uplift

test "a flight is held until its meter can be read" with fuel_uplift {
  Meter.add_truck("T1", totalizer: 999_000)
  Meter.pump("T1", 10_000)  // This wraps the totalizer round to 9,000.
  Meter.fail_next("T1", :unreachable)

  gauges = Gauges { before: 2_000, after: 10_000 }
  expect clearance("T1", gauges) == "hold, not checked: the meter can't be reached"
  expect clearance("T1", gauges) == "cleared"
}
```

| Call | What it does |
|-|-|
| `Meter.add_truck(truck)` | Adds a truck. You can choose its `totalizer` (0), `range` (1,000,000), `density` (800) and `temperature` (15). It stops the test if the totalizer is below 0, or isn't below the range. Any density and temperature are taken. |
| `Meter.pump(truck, litres)` | Makes a delivery from where the last one ended, wrapping at the range, which has to be positive. |
| `Meter.set_reading(truck, reading)` | Sets the exact reading, even an impossible one. |
| `Meter.fail_next(truck, fault, times: 1)` | Queues `:unreachable`, `:still_pumping`, `:meter_fault(code)`, `:garbled` or `:silent`, which times out. To keep a meter down, make `times` as large as you like. |

Inside `simulate`, the stand-in also answers `:unreachable` by itself.

## What's proved
For one uplift:
- The tolerance is the larger of the fixed minimum and the percentage of the change on the gauges, rounded down to a gram. That rounding never changes a verdict.
- A discrepancy is raised exactly when the difference, either way, exceeds the tolerance. Every verdict holds the figures that were compared.
- The volume is the after reading minus the before reading, modulo the totalizer's range. So any delivery smaller than the range is read exactly, through a rollover too.
- The corrected density is on the straight line, to the nearest 0.001 kg/m³, and the mass is the volume times that, to the nearest gram.
- At one density and temperature, more litres never come to fewer kilograms. The same litres of one fuel never weigh more when they're warmer.
- `check_uplift` reads the named truck's meter once. It gives a verdict exactly when a whole and possible reading comes back, and the verdict is about that reading.
- A reading outside the limits never becomes an uplift, and no verdict is on one. A reading inside them is refused only for its totalizer, a corrected density that isn't positive or is too large to hold, or too great a mass.
- If the gauges didn't rise, an uplift of more than two litres for each kilogram of the fixed minimum never passes, with any expansion up to 1.5.
- Every `Uplift` holds a possible reading, and the volume, density and mass that it comes to. So `compare` never passes or flags any other figures.
- When there's no verdict, the `MeterError` is the one for the link's answer. It holds the meter's own fault code, or the reading that was refused. A bad totalizer is reported ahead of bad fuel, and bad fuel ahead of too great a mass.

For a log and its flights:
- No log holds two deliveries with the same truck name and before reading, so none counts twice, for one flight or for two.
- `record` reads the named truck's meter once. It adds or replaces that one delivery, or gives the error, exactly as described above, and leaves the other deliveries alone. A failure changes nothing.
- No call lowers a listed delivery's litres.
- A flight's check counts all of that flight's deliveries and no others, and its figures, its tolerance and its errors are as described above.
- A flight is cleared exactly when it has no discrepancy, and is neither short nor over. A held one has every reason that applies, and how far short or over it is. Whatever the tolerance, none is cleared with its gauges below the required fuel.
- A printed result has its decision on its first line: nothing before it is a line feed, a carriage return or any other character below U+0020. The rest of how names are printed is only tested.
- Closing hands back all of a flight's deliveries and no others, in their order, and the log lists just the others, in theirs. It fails exactly when the flight has no delivery, and then changes nothing.
- Closing many flights at once does the same for each of them. It fails exactly when one has no delivery or is named twice, and then changes nothing.
- Closing one flight never changes another flight's result: its decision, its reasons, its figures or its error.
- A closed delivery is forgotten exactly when the fifth new delivery from its truck is recorded. Until then no recordings or closings list it again, for a flight of any name. Closing doesn't let a truck's earlier delivery be replaced.
- A saved log whose deliveries are each valid is accepted exactly when it lists none twice, and none that's closed. It then has the same deliveries in the same order, and the same closed ones with the same counts. Writing and reading the JSON or bytes is only tested.

It's also proved that no answer from the link makes the package panic.

The proofs stop at what the package is given:
- They don't cover your link, or show that its reading is the truck's own. `reading.uplift()` takes any possible reading, and `compare` can't tell which truck or delivery an uplift was for.
- They don't show that every delivery was recorded, or that the flight, the direction and the fuel burned that you give are true.
- They know a delivery only by its truck's name and its before reading, in one log. So the same fuel can still count twice: once it's forgotten, in two logs, under two names for one truck, or in readings that overlap. And a new delivery that starts exactly where one that the log still has did is taken for that one.
- A saved log that was edited or damaged is accepted if it keeps the rules, as when a delivery is missing or has another flight's name. A closed delivery that's missing from it can count again.
- They cover the results that the package returns. `Verdict`, `Clearance` and their figures are plain data, so nothing vouches for one that you build or edit.
- A wrong density or temperature that's inside the limits is accepted, as one in °F can be.
- Nothing checks how well the straight line, or the expansion that you pass, fits your fuel.

These are checked at run time: a saved `Uplift`'s reading and figures as it's read back, alone or in a log, that each saved delivery has some litres, the range of each saved count, and the range of each `Mass`, `Percent` or `Expansion` that your code makes.

These are only tested: the ten-second limit, that the largest mass is 10^15 kg, the default expansion, reads that overlap or are canceled, converting outside input, that a saved uplift or log reads back the same, that closing makes a saved log smaller, that a forgotten delivery leaves nothing in it, a large log's speed, the wording of messages and printed results, the stand-in meter, the demo and the four example files above.
