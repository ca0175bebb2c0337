// These convert outside input as README.md tells an importer to.
import fuel_uplift {
  DensityPerDegree, Expansion, Kilograms, Mass, Percent, Percentage, Tolerance, corrected_density,
}

fn read_percent(text: Str) -> Percent? { Percent.of(try Percentage.read(text)) }
fn read_mass(text: Str) -> Mass? { Mass.of(try Kilograms.read(text)) }
fn read_expansion(text: Str) -> Expansion? { Expansion.of(try DensityPerDegree.read(text)) }

test read_percent {
  "2.5"     => 2.5
  "0"       => 0
  "0.001"   => 0.001
  "100"     => 100
  "100.001" => none
  "-0.001"  => none
}

test read_mass {
  "100.25"               => 100.25
  "0"                    => 0
  "1000000000000000"     => 1_000_000_000_000_000
  "1000000000000000.001" => none
  "-0.001"               => none
}

test read_expansion {
  "0.92"   => 0.92
  "0"      => 0
  "-0.001" => none
}

test "text that isn't a number, is huge or would have to be rounded is refused" {
  text = each("", "two", "2,5", "2.5%", " 2.5", "NaN", "1e30", "2.5001")
  expect read_percent(text) is none and read_mass(text) is none and read_expansion(text) is none
}

test "figures that were read as text can be used" {
  percent = read_percent("2.5") else panic("that's a percentage")
  minimum = read_mass("100.25") else panic("that's a mass")
  expansion = read_expansion("0.92") else panic("that's an expansion")

  expect Tolerance { percent, minimum }.allowance(10_000) == 250
  expect Tolerance { percent, minimum }.allowance(1_000) == 100.25
  expect corrected_density(715, 25, expansion) == 705.8
}

type Hundredths = Decimal(2)

fn percent_from_float(number: F64) -> Percent? {
  Percent.of(try Percentage.from_float(number, :half_up))
}

fn percent_from_hundredths(number: Hundredths) -> Percent? {
  Percent.of(try Percentage.from_decimal(number, :half_up))
}

test "a percentage can come from any kind of number" {
  expect Percent.of(2) == 2 and Percent.of(each(-1, 101, Int.max_value())) is none
  expect Percent.of(Percentage.units(2_500)) == 2.5
  expect Percent.of(Percentage.units(100_001)) is none
  expect percent_from_float(2.5) == 2.5 and percent_from_float(100.001) is none
  expect percent_from_hundredths(2.5) == 2.5 and percent_from_hundredths(100.01) is none
}

fn if_in_range(number: Int, limit: Int) -> Int? {
  if 0 <= number <= limit { number } else { none }
}

test "any number is read exactly if it's in range, and is none if it isn't" (thousandths: Int) {
  text = Percentage.units(thousandths).text()

  expect read_percent(text)?.units == if_in_range(thousandths, 100_000)
  expect read_mass(text)?.units == if_in_range(thousandths, 1_000_000_000_000_000_000)
  expect read_expansion(text)?.units == if_in_range(thousandths, Int.max_value())
}
