// These save an uplift and read it back, as a dispatch program that keeps records would.
import bytes { Bytes }
import fuel_uplift {
  Celsius, Density, Expansion, Kilograms, Litres, Reading, Totalizer, Uplift, corrected_density,
  to_kilograms,
}
import json { Json }
import ./saving_helpers { Format, RawUplift, Save, complaint, from_hex, save, try_load }

const sample = Reading {
  totalizer: Totalizer { before: 995_000, after: 7_500, range: 1_000_000 },
  density: 800,
  temperature: 25,
}

test "an uplift that was saved is read back" {
  uplift = sample.uplift(each<Expansion>(0, 0.74, 0.92))
  for format in Format.all { expect try_load<Uplift>(save(uplift), format) == uplift }
}

test "an uplift that was saved without its expansion is read as jet fuel" {
  saved = json.encode(sample.uplift()).replace(`"expansion":0.740,`, "")
  expect not saved.contains("expansion")
  expect json.try_decode<Uplift>(saved) == sample.uplift()
}

// The package wrote these before an uplift had an expansion. They're the sample at 0.74 and 0.92.
const jet_fuel_from_before_expansions =
  "846f472277c579a6e71a20bcbe1a18180c83c740227761b419c4091a00350c83"
    + "a7667bc70ef61ae070721bc07e4e3b1b00ca9a3b1a2c2d97"

const other_fuel_from_before_expansions =
  "846f472277c579a6e71a20bcbe1a10110c83c740227761b419c4091a00350c83"
    + "a7667bc70ef61ae070721bc07e4e3b1b00ca9a3b1a48d596"

test "bytes that were saved without an expansion are read as jet fuel, or refused" {
  expect bytes.try_decode<Uplift>(from_hex(jet_fuel_from_before_expansions)) == sample.uplift()
  expect bytes.try_decode<Uplift>(from_hex(other_fuel_from_before_expansions)) is none
}

data EarlyUplift is Json, Bytes {
  reading: Reading,
  volume: Litres,
  density: Density,
  mass: Kilograms,
}

test "another fuel's uplift that was saved without its expansion can be worked out again" {
  early = bytes.try_decode<EarlyUplift>(from_hex(other_fuel_from_before_expansions))
    else panic("it has those fields")
  expect early.reading == sample and early.reading.uplift(0.92).mass == early.mass

  saved = json.encode(sample.uplift(0.92)).replace(`"expansion":0.920,`, "")
  expect json.try_decode<Uplift>(saved) is none
  expect json.try_decode<EarlyUplift>(saved) == early
}

// The package wrote these before it had limits on a reading. Each is 10,000 L, of fuel whose
// density was sent as 0.8 at 15 °C, and of avgas.
const light_fuel_from_before_limits = Save {
  json: `{"reading":{"totalizer":{"before":0.000,"after":10000.000,"range":1000000.000},`
    + `"density":0.800,"temperature":15.00},`
    + `"expansion":0.740,"volume":10000.000,"density":0.800,"mass":8.000}`,
  hex: "856f472277c579f2a8a6e71a80969819200383c740227761b419dc0519200383a7667bc70ef61a809698001b"
    + "00ca9a3b19e40219401f",
}

const avgas_from_before_limits = Save {
  json: `{"reading":{"totalizer":{"before":0.000,"after":10000.000,"range":1000000.000},`
    + `"density":720.000,"temperature":25.00},`
    + `"expansion":0.920,"volume":10000.000,"density":710.800,"mass":7108.000}`,
  hex: "856f472277c579f2a8a6e71a8096981a90d80a83c740227761b419c4091a80fc0a83a7667bc70ef61a809698"
    + "001b00ca9a3b1998031aa0756c",
}

test "an uplift that was saved with a reading outside the limits is refused" {
  saved = light_fuel_from_before_limits
  expect complaint<Uplift>(saved.json).contains("the reading must be within the limits")
  expect try_load<Uplift>(saved, :as_bytes) is none
}

test "an uplift that was saved with a reading inside the limits reads back, and saves the same" {
  uplift = json.decode<Uplift>(avgas_from_before_limits.json)
  expect uplift.mass == 7_108
  expect try_load<Uplift>(avgas_from_before_limits, :as_bytes) == uplift
  expect save(uplift) == avgas_from_before_limits
}

type AllowedDensity = Density where 600 <= it <= 1_000
type AllowedTemperature = Celsius where -60 <= it <= 70

test "any uplift that's saved reads back the same" (
  totalizer: Totalizer,
  density: AllowedDensity,
  temperature: AllowedTemperature,
  expansion: Expansion,
) {
  uplift = Reading { totalizer, density, temperature }.uplift(expansion) catch _ { return }
  for format in Format.all { expect try_load<Uplift>(save(uplift), format) == uplift }
}

fn complaint_after_edit(figure: Str, replacement: Str) -> Text {
  complaint<Uplift>(json.encode(sample.uplift()).replace(figure, replacement))
}

test "a saved uplift is refused if one of its figures was changed" {
  expect complaint_after_edit("12500.000", "12500.001").contains("the volume must be the reading's")
  expect complaint_after_edit("792.600", "792.601").contains("the density must be the reading's")
  expect complaint_after_edit("0.740", "0.741").contains("the density must be the reading's")
  expect complaint_after_edit("9907.500", "9907.501").contains("the mass must be the reading's")
}

test "a saved uplift is refused if its reading is impossible" {
  saved = `{"reading":{"totalizer":{"before":-5,"after":7,"range":0},"density":800,`
    + `"temperature":15},"volume":1,"density":800,"mass":8000}`
  expect complaint<Uplift>(saved).contains("the volume must be the reading's")
}

test "bytes are read as an uplift only if its figures are the reading's" {
  honest = RawUplift {
    reading: sample,
    expansion: 0.74,
    volume: 12_500,
    density: 792.6,
    mass: 9_907.5,
  }

  expect bytes.try_decode<Uplift>(bytes.encode(honest)) == sample.uplift()
  expect bytes.try_decode<Uplift>(bytes.encode(RawUplift { ..honest, mass: 8_000 })) is none
}

// Saves the right figures for this fuel, and expects them to read back only if it's within limits.
fn expect_read_back_within_limits(density: Density, temperature: Celsius, expansion: Expansion) {
  reading = Reading { ..sample, density, temperature }
  corrected = corrected_density(density, temperature, expansion) else return
  mass = to_kilograms(12_500, corrected) else return
  saved = RawUplift { reading, expansion, volume: 12_500, density: corrected, mass }

  is_within = 600 <= density <= 1_000 and -60 <= temperature <= 70
  expected = if is_within { some(reading.uplift(expansion)) } else { none }
  for format in Format.all { expect try_load<Uplift>(save(saved), format) == expected }
}

test "the limits on a saved reading include both ends" {
  expect_read_back_within_limits(
    each<Density>(599.999, 600, 1_000, 1_000.001),
    each<Celsius>(-60.01, -60, 70, 70.01),
    each<Expansion>(0, 0.74, 0.92),
  )
}

test "a saved uplift of any fuel reads back only within the limits" (
  density: Density,
  temperature: Celsius,
  expansion: Expansion,
) {
  expect_read_back_within_limits(density, temperature, expansion)

  // Few drawn figures are within a limit, so each is also tried beside one that is.
  expect_read_back_within_limits(density, 15, expansion)
  expect_read_back_within_limits(800, temperature, expansion)
}

test "an uplift can be printed, and used as a key" {
  expect "{sample.uplift()}" == "9907.500 kg (12500.000 L at 792.600 kg/m³)"
  expect Set.of([sample.uplift(), sample.uplift(), sample.uplift(0)]).size == 2
}
