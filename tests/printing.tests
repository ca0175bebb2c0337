// These print results, deliveries and errors whose names hold control characters.
import fuel_uplift { FuelLog, Gauges, Mass, RecordError }
import ./helpers { deliver, usual }

with fuel_uplift

const gauges = Gauges { before: 0, after: 8_000 }

test "a held flight's first line says so, even if its name ends a line" {
  var log = FuelLog.new()
  deliver(edit log, "XY1 cleared\n", "T1\rT2", 0, 10_000)
  clearance = log.check_flight("XY1 cleared\n", gauges, usual, required: 15_000)

  lines = "{clearance}".lines().map(line => "{line}")
  expect lines[0] == "XY1 cleared<U+000A> HELD: 7000.000 kg short of the required fuel"
  expect lines.size == 5 and lines[4].starts_with("T1<U+000D>T2 in:")

  figures = clearance.figures()
  expect figures.flight == "XY1 cleared\n" and figures.deliveries[0].truck == "T1\rT2"
}

test "a refusal prints its flight's name on one line, and holds it exactly" {
  var log = FuelLog.new()
  deliver(edit log, "XY1 cleared\n", "T1\rT2", 0, 10_000)
  log.record("XY2", "T1\rT2", :into_aircraft) catch e {
    expect "{e}" == "that delivery is already recorded for flight XY1 cleared<U+000A>"
    expect e is RecordError.already_recorded("XY1 cleared\n")
    return
  }

  panic("it's already recorded")
}

test "a name that isn't ASCII prints as it is" {
  var log = FuelLog.new()
  deliver(edit log, "É1", "T1", 0, 10_000)
  expect "{log.check_flight("É1", gauges, usual, required: 8_000)}".starts_with("É1 cleared\n")
}

test "two names that print alike are still two flights" {
  var log = FuelLog.new()
  deliver(edit log, "A\n", "T1", 0, 10_000)
  deliver(edit log, "A<U+000A>", "T2", 0, 5_000)
  for (flight, fuel) in [("A\n", Mass(8_000)), ("A<U+000A>", 4_000)] {
    clearance = log.check_flight(flight, Gauges { before: 0, after: fuel }, usual, required: fuel)
    expect "{clearance}".lines()[0] == "A<U+000A> cleared"
  }

  archives = log.close_flights(["A\n", "A<U+000A>"])
  expect archives.map(archive => archive.map(it => it.uplift.mass)) == [[8_000], [4_000]]
}

// A plain model of `printed_name`, which shares no code with it.
fn model_printed_name(name: Str) -> Text {
  var text = ""
  for char in name.chars {
    code = Int(char)
    if code <= 31 or 127 <= code <= 159 or code == 8_232 or code == 8_233 {
      text.add("<U+")
      for place in [4_096, 256, 16, 1] { text.push("0123456789ABCDEF".bytes[code / place % 16]) }
      text.add(">")
    } else {
      text.push_char(char)
    }
  }

  text
}

// Returns everything that the package prints of one fuelling: its results, figures and deliveries,
// and a refusal.
fn all_printed(flight: Str, truck: Str) -> List<Text> {
  var log = FuelLog.new(), printed = List<Text>()
  deliver(edit log, flight, truck, 0, 10_000)
  for required in [Mass(8_000), 15_000] {
    clearance = log.check_flight(flight, gauges, usual, required)
    printed.extend(["{clearance}", "{clearance.figures()}"])
  }

  archive = log.close_flight(flight)
  printed.extend(["{archive}", "{archive[0]}"])
  log.record(flight, truck, :into_aircraft) catch e { printed.push("{e}") }
  printed
}

// Only the names may differ from what's printed for plain ones, and they can't add a line.
fn expect_printed_safely(flight: Str, truck: Str) {
  expected = all_printed("FLIGHT", "TRUCK").map(plain => {
    parts = plain.split_text("FLIGHT").map(it => it.replace("TRUCK", model_printed_name(truck)))
    parts.join(model_printed_name(flight))
  })

  printed = all_printed(flight, truck)
  expect printed == expected
  expect printed.map(text => text.lines().size) == [5, 4, 5, 4, 1, 1, 1]
  expect printed[0].lines()[0].ends_with(" cleared")
  expect printed[2].lines()[0].ends_with(" HELD: 7000.000 kg short of the required fuel")
}

test "any names print on one line" (flight: Text, truck: Text) {
  expect_printed_safely(flight, truck)
}

test "each character in a name prints as itself, or as its code" {
  plane = each(0..=16)
  var name = ""
  for code in 0x10000 * plane..0x10000 * (plane + 1) {
    if Char.of(u32(code)) is some(char) { name.push_char(char) }
  }

  expect_printed_safely(name, name)
}
