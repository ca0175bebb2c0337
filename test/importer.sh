#!/bin/sh
# Adds the package to an empty project, with no grants, and tries to make up an uplift or a fuel log
# there.
set -eu

package=$PWD
project=$(mktemp -d)
trap 'rm -rf "$project"' EXIT
cd "$project"
mkdir src
cp "$package/package.stet" .
stet add "$package" ramp/fuel_uplift

# Writes a program that measures an uplift, runs the given statement on it, and prints its verdict.
write_program() {
  cat > src/main.stet <<END
import ramp/fuel_uplift { Delivery, FuelLog, Gauges, Reading, Tolerance, Totalizer, Uplift }

fn main() {
  totalizer = Totalizer { before: 5, after: 6, range: 100 }
  reading = Reading { totalizer, density: 800, temperature: 15 }
  var uplift: Uplift = reading.uplift()
  $1
  gauges = Gauges { before: 0, after: 8_000 }
  Console.print("{fuel_uplift.compare(uplift, gauges, Tolerance { percent: 2, minimum: 100 })}")
}
END
}

# Fails unless the compiler refuses the statement for writing one of the package's own fields.
expect_refused() {
  write_program "$1"
  if stet check > report 2>&1 || ! grep -q private-field report; then
    cat report
    echo "this should have been refused: $1"
    exit 1
  fi
}

write_program 'uplift = reading.uplift(expansion: 0.92)'
stet run src/main.stet > printed
diff - printed <<END
DISCREPANCY: meter 0.800 kg (1.000 L at 800.000 kg/m³), gauges 8000.000 kg, difference -7999.200 kg, tolerance 160.000 kg
END

expect_refused 'uplift = Uplift { reading, volume: 1, density: 800, mass: 8_000 }'
expect_refused 'uplift = Uplift { ..uplift, mass: 8_000 }'
expect_refused 'uplift.reading.totalizer.range = 0'
expect_refused 'uplift.expansion = 0'
expect_refused 'uplift.volume = 10_000'
expect_refused 'uplift.density = 8_000_000'
expect_refused 'uplift.mass = 8_000'

expect_refused '_ = Delivery { flight: "XY1", truck: "T1", direction: :into_aircraft, uplift }'
expect_refused '_ = FuelLog { ..FuelLog.new(), deliveries: [] }'
expect_refused 'var log = FuelLog.new(); log.deliveries.clear()'
expect_refused 'var log = FuelLog.new(); log.deliveries[0].flight = "XY2"'
expect_refused 'var log = FuelLog.new(); log.by_id.clear()'
expect_refused 'var log = FuelLog.new(); log.closed.clear()'
expect_refused 'var saved = FuelLog.new().stand_in(); saved.deliveries.clear()'
expect_refused 'var saved = FuelLog.new().stand_in(); saved.closed.clear()'
