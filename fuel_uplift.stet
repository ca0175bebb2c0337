// Checks the fuel that a truck pumped into an aircraft against the change on the aircraft's gauges.

pub module

import bytes { Bytes }
import json { Json }

part delivery, flight_check, fuel_log, printed_name
part fuel_log/closing, fuel_log/forgetting, fuel_log/recording, fuel_log/saving

must not panic

pub type Litres = Decimal(3)
pub type Volume = Litres where it >= 0

// Three places make every mass a whole number of grams.
pub type Kilograms = Decimal(3)

// The bound is only there so that the differences between masses fit in 64 bits.
pub const max_mass: Kilograms = 1_000_000_000_000_000

// An amount of fuel.
pub type Mass = Kilograms where 0 <= it <= max_mass

// A change in an amount of fuel, which is negative if the amount fell.
pub type MassChange = Kilograms where -max_mass <= it <= max_mass

// In kilograms per cubic metre, so that jet fuel is about 800.
pub type Density = Decimal(3)
pub type PositiveDensity = Density where it > 0

pub type Celsius = Decimal(2)

// Only a Decimal with no range has `read` and the other conversions, so outside input goes through
// this, as in `Percent.of(try Percentage.read(text))`.
pub type Percentage = Decimal(3)
pub type Percent = Percentage where 0 <= it <= 100

// How far an uplift may be from what was expected. Each operator has its own, so there's no
// default.
pub data Tolerance { percent: Percent, minimum: Mass }

// Returns the larger of the percentage of the expected uplift and the fixed minimum.
pub fn Tolerance.allowance(self, expected: MassChange) -> Mass {
  claim result.units == max((expected.units * @percent.units).floor_div(100_000), @minimum.units)

  // Rounding any other way would pass a difference that's just over the exact percentage.
  grams = max(expected.units, 0).mul_div(@percent.units, 100_000, :floor) else never
  max(Kilograms.units(grams), @minimum)
}

// Whether an uplift is too far above or below what was expected.
pub fn Tolerance.is_exceeded(self, uplift: Mass, expected: MassChange) -> Bool {
  spec gap = max(uplift.units - expected.units, expected.units - uplift.units)

  claim result == (gap > @allowance(expected).units)

  // Rounding to grams never hides a discrepancy, and never causes one.
  claim result == (gap > @minimum.units and gap * 100_000 > expected.units * @percent.units)

  (uplift - expected).abs() > @allowance(expected)
}

// A totalizer counts up from 0, and shows 0 again when it reaches its range. One with six digits of
// whole litres has a range of 1_000_000.
pub data Totalizer { before: Litres, after: Litres, range: Litres }

// Returns the litres pumped between the two readings, or none if the totalizer can't show them.
pub fn Totalizer.volume(self) -> Volume? {
  claim (result is not none) == (0 <= @before < @range and 0 <= @after < @range)
  claim if result is some(volume) {
    volume.units == (@after.units - @before.units).floor_mod(@range.units)
  }

  // Taking a reading like this modulo the range would turn a fault into a believable volume.
  if not (0 <= @before < @range and 0 <= @after < @range) { return none }

  if @after >= @before { @after - @before } else { @range - @before + @after }
}

// In kilograms per cubic metre for each degree.
pub type DensityPerDegree = Decimal(3)

// How much a fuel's density falls for each degree that it warms.
pub type Expansion = DensityPerDegree where it >= 0

// A typical figure for kerosene jet fuel of about 800 kilograms per cubic metre.
pub const jet_expansion: Expansion = 0.74

const reference_temperature: Celsius = 15
const absolute_zero: Celsius = -273.15

// Returns the density at `temperature` of a fuel that has `density` at 15 °C, to the nearest gram
// per cubic metre. It's none if no fuel could have those figures.
pub fn corrected_density(
  density: Density,
  temperature: Celsius,
  expansion: Expansion = jet_expansion,
) -> PositiveDensity? {
  // Both of these are in hundredths of a gram per cubic metre.
  spec exact = density.units * 100 - expansion.units * (temperature.units - 1500)
  spec too_large = Int.max_value() * 100 + 50

  claim (result is not none) == (density > 0 and temperature >= -273.15 and 50 <= exact < too_large)
  claim if result is some(corrected) { exact - 50 < corrected.units * 100 <= exact + 50 }

  if density <= 0 or temperature < absolute_zero { return none }

  warming = i128((temperature - reference_temperature).units)
  hundredths = i128(density.units) * 100 - i128(expansion.units) * warming
  PositiveDensity.of(Density.units(try Int.of((hundredths + 50) / 100)))
}

// Returns the mass of some fuel to the nearest gram, or none if that's over `max_mass`.
pub fn to_kilograms(volume: Volume, density: PositiveDensity) -> Mass? {
  spec micrograms = volume.units * density.units

  claim (result is not none) == (micrograms < max_mass.units * 1_000_000 + 500_000)
  claim if result is some(mass) {
    micrograms - 500_000 < mass.units * 1_000_000 <= micrograms + 500_000
  }

  Mass.of(Kilograms.units(try volume.units.mul_div(density.units, 1_000_000, :half_up)))
}

// What a meter reports for one delivery, before anything has checked it. The density is at 15 °C,
// and the temperature is the fuel's as it went through the meter.
pub data Reading { totalizer: Totalizer, density: Density, temperature: Celsius }

// No aircraft fuel gives figures outside these limits, so a link that sends them is at fault, most
// likely in its units. They're for the meter's own figures, and not for a corrected density.
const min_density: Density = 600
const max_density: Density = 1_000
const min_temperature: Celsius = -60
const max_temperature: Celsius = 70

fn Reading.is_within_limits(self) -> Bool {
  claim result == (600 <= @density <= 1_000 and -60 <= @temperature <= 70)

  min_density <= @density <= max_density and min_temperature <= @temperature <= max_temperature
}

// What a reading comes to. The density is at the measured temperature. Other modules can't build or
// edit one, so `compare` can rely on its figures.
pub type Uplift {
  pub readonly reading: Reading,
  pub readonly expansion: Expansion = jet_expansion,
  pub readonly volume: Volume,
  pub readonly density: PositiveDensity,
  pub readonly mass: Mass,
}
  claim @reading.totalizer.volume() == some(@volume), "the volume must be the reading's"
  claim corrected_density(@reading.density, @reading.temperature, @expansion) == some(@density),
    "the density must be the reading's"
  claim to_kilograms(@volume, @density) == some(@mass), "the mass must be the reading's"
  claim @reading.is_within_limits(), "the reading must be within the limits for aircraft fuel"

// A saved uplift is tested against those claims as it's read back.
pub Uplift is Json, Bytes

Uplift is Shown {
  fn text(self) -> Text { "{@mass} kg ({@volume} L at {@density} kg/m³)" }
}

// Why an uplift couldn't be measured. None of these says whether the right amount was pumped.
pub type MeterError =
  | unknown_truck
  | unreachable
  | still_pumping
  | meter_fault(Int)  // This holds the meter's own code for the fault.
  | timed_out
  | canceled
  | garbled
  | impossible_totalizer(Reading)
  | impossible_fuel(Reading)
  | too_heavy(Reading)

MeterError is Shown {
  fn text(self) -> Text {
    match self {
      :unknown_truck => "the link doesn't know that truck"
      :unreachable => "the meter can't be reached"
      :still_pumping => "the truck is still pumping"
      :meter_fault(code) => "the meter reports fault {code}"
      :timed_out => "the meter didn't answer in time"
      :canceled => "reading the meter was canceled"
      :garbled => "the meter's answer was garbled"
      :impossible_totalizer(Reading { totalizer: Totalizer { before, after, range }, .. }) =>
        "a totalizer with a range of {range} L can't go from {before} L to {after} L"
      :impossible_fuel(reading) if not reading.is_within_limits() =>
        "a reading of {reading.density} kg/m³ and {reading.temperature} °C is outside the limits "
          + "of {min_density} to {max_density} kg/m³ and {min_temperature} to {max_temperature} °C"
      :impossible_fuel(reading) =>
        "can't correct a density of {reading.density} kg/m³ to {reading.temperature} °C"
      :too_heavy(_) => "the reading comes to more than {max_mass} kg"
    }
  }
}

pub fn Reading.uplift(self, expansion: Expansion = jet_expansion) -> Uplift fails MeterError {
  claim succeeds == @is_possible(expansion)
  claim if succeeds { result.is_measured_from(self, expansion) }
  claim if fails error { error.explains(:ok(self), expansion) }

  volume = @totalizer.volume() else fail :impossible_totalizer(self)
  if not @is_within_limits() { fail :impossible_fuel(self) }
  density = corrected_density(@density, @temperature, expansion) else fail :impossible_fuel(self)
  mass = to_kilograms(volume, density) else fail :too_heavy(self)
  Uplift { reading: self, expansion, volume, density, mass }
}

// The link to the trucks' meters, which the importing program provides.
pub port Meter {
  // Returns the reading for the truck's latest delivery.
  //
  // A verb here, such as `dials`, would make programs trust the package with all of their own
  // rights, and `readonly` would stop their providers from opening a connection.
  read(truck: Str) within 10s
    -> ok(Reading) | unknown_truck | unreachable | still_pumping | meter_fault(Int)
}

// Reads a truck's meter once, and works out what its latest delivery weighed.
pub fn read_uplift(truck: Str, expansion: Expansion = jet_expansion) -> Uplift fails MeterError
    uses Meter {
  claim Meter.read.calls.size == 1
  claim before Meter.read(asked) { asked == truck }
  claim every Meter.read(_) returned answer {
    if answer is :ok(reading) and reading.is_possible(expansion) {
      succeeds and result.is_measured_from(reading, expansion)
    } else {
      fails error and error.explains(answer, expansion)
    }
  }

  match Meter.read(truck) {
    :ok(reading) => reading.uplift(expansion)
    :unknown_truck => fail :unknown_truck
    :unreachable => fail :unreachable
    :still_pumping => fail :still_pumping
    :meter_fault(code) => fail :meter_fault(code)
    // An answer that was cut short may hold only part of a reading, so it's never used.
    :timed_out | :cut_short(_) => fail :timed_out
    :canceled => fail :canceled
    :malformed => fail :garbled
  }
}

// The fuel on board, as the aircraft's gauges showed it before and after fuelling.
pub data Gauges { before: Mass, after: Mass }

pub data Figures {
  uplift: Uplift,
  gauges: Gauges,
  // The change on the gauges.
  expected: MassChange,
  // This is positive if the truck pumped more than the gauges show.
  difference: Kilograms,
  tolerance: Mass,
}

pub type Verdict = within_tolerance(Figures) | discrepancy(Figures)

pub fn Verdict.figures(self) -> Figures {
  // Other claims see a verdict's figures through this, and importers see them by matching.
  claim self == :within_tolerance(result) or self == :discrepancy(result)

  match self {
    :within_tolerance(figures) | :discrepancy(figures) => figures
  }
}

Figures is Shown {
  fn text(self) -> Text {
    "meter {@uplift}, gauges {@expected} kg, difference {@difference} kg, "
      + "tolerance {@tolerance} kg"
  }
}

Verdict is Shown {
  fn text(self) -> Text {
    match self {
      :within_tolerance(figures) => "within tolerance: {figures}"
      :discrepancy(figures) => "DISCREPANCY: {figures}"
    }
  }
}

// Compares an uplift that has already been measured with the change on the gauges.
pub fn compare(uplift: Uplift, gauges: Gauges, tolerance: Tolerance) -> Verdict {
  claim result.figures().uplift == uplift and result.is_right_for(gauges, tolerance)

  // However the tolerance is set, an aircraft whose gauges agree with the meter isn't held up.
  claim if gauges.before + uplift.mass == gauges.after { result is :within_tolerance(_) }

  // Fuel that never showed up on the gauges doesn't pass, beyond the fixed minimum.
  claim if gauges.after <= gauges.before and uplift.mass > tolerance.minimum {
    result is :discrepancy(_)
  }

  expected: MassChange = gauges.after - gauges.before
  figures = Figures {
    uplift,
    gauges,
    expected,
    difference: uplift.mass - expected,
    tolerance: tolerance.allowance(expected),
  }

  if tolerance.is_exceeded(uplift.mass, expected) {
    :discrepancy(figures)
  } else {
    :within_tolerance(figures)
  }
}

// Reads a truck's meter once, and compares its latest delivery with the change on the gauges.
// A discrepancy is a result. This fails only if there's no uplift to compare.
pub fn check_uplift(
  truck: Str,
  gauges: Gauges,
  tolerance: Tolerance,
  expansion: Expansion = jet_expansion,
) -> Verdict fails MeterError uses Meter {
  claim Meter.read.calls.size == 1
  claim before Meter.read(asked) { asked == truck }
  claim every Meter.read(_) returned answer {
    if answer is :ok(reading) and reading.is_possible(expansion) {
      succeeds
        and result.figures().uplift.is_measured_from(reading, expansion)
        and result.is_right_for(gauges, tolerance)
    } else {
      fails error and error.explains(answer, expansion)
    }
  }

  compare(read_uplift(truck, expansion), gauges, tolerance)
}

// The claims above are written in terms of these definitions.

pub spec fn Reading.is_possible(self, expansion: Expansion) -> Bool {
  @totalizer.volume() is some(volume)
    and @is_within_limits()
    and corrected_density(@density, @temperature, expansion) is some(density)
    and to_kilograms(volume, density) is not none
}

// Whether this is the error to report for an answer that gives no uplift.
pub spec fn MeterError.explains(self, answer: Meter.read, expansion: Expansion) -> Bool {
  match self {
    :unknown_truck => answer is :unknown_truck
    :unreachable => answer is :unreachable
    :still_pumping => answer is :still_pumping
    :meter_fault(code) => answer is :meter_fault(reported) and reported == code
    :timed_out => answer is :timed_out | :cut_short(_)
    :canceled => answer is :canceled
    :garbled => answer is :malformed
    :impossible_totalizer(reading) => answer == :ok(reading) and reading.totalizer.volume() is none
    :impossible_fuel(reading) => answer == :ok(reading)
      and reading.totalizer.volume() is not none
      and (not reading.is_within_limits()
        or corrected_density(reading.density, reading.temperature, expansion) is none)
    :too_heavy(reading) => answer == :ok(reading)
      and reading.totalizer.volume() is some(volume)
      and reading.is_within_limits()
      and corrected_density(reading.density, reading.temperature, expansion) is some(density)
      and to_kilograms(volume, density) is none
  }
}

pub spec fn Uplift.is_measured_from(self, reading: Reading, expansion: Expansion) -> Bool {
  @reading == reading
    and @expansion == expansion
    and reading.totalizer.volume() == some(@volume)
    and corrected_density(reading.density, reading.temperature, expansion) == some(@density)
    and to_kilograms(@volume, @density) == some(@mass)
}

pub spec fn Verdict.is_right_for(self, gauges: Gauges, tolerance: Tolerance) -> Bool {
  figures = @figures()
  expected = gauges.after.units - gauges.before.units
  difference = figures.uplift.mass.units - expected
  allowed = max((expected * tolerance.percent.units).floor_div(100_000), tolerance.minimum.units)

  (self is :discrepancy(_)) == (max(difference, -difference) > allowed)
    and figures.gauges == gauges
    and figures.expected.units == expected
    and figures.difference.units == difference
    and figures.tolerance.units == allowed
}
