#!/bin/sh
# Checks that the stand-in stops an importer's test if it starts a totalizer outside its range.
# A test that's stopped has failed, so this can't be one of the package's own tests.
set -eu

package=$PWD
project=$(mktemp -d)
trap 'rm -rf "$project"' EXIT
cd "$project"
mkdir src
cp "$package/package.stet" .
stet add "$package" ramp/fuel_uplift
echo 'fn main() {}' > src/main.stet

# Writes a test for each list of arguments, which passes if add_truck returns.
write_tests() {
  echo 'import ramp/fuel_uplift { Meter }' > src/main.tests
  for arguments; do
    cat >> src/main.tests <<END

test "$arguments" with fuel_uplift {
  Meter.add_truck("T1", $arguments)
  expect Meter.read("T1") is :ok(_)
}
END
  done
}

# Fails unless each of those tests is stopped by a `require`.
expect_stopped() {
  write_tests "$@"
  if stet test > report 2>&1 || [ "$(grep -c 'it stopped: Requires' report)" -ne $# ]; then
    cat report
    echo "each of these should have stopped its test:"
    printf '  %s\n' "$@"
    exit 1
  fi
}

write_tests 'totalizer: 0' 'totalizer: 999_999.999' 'totalizer: 1_000_000, range: 1_000_000.001'
stet test

expect_stopped 'totalizer: -0.001' 'totalizer: 1_000_000' 'totalizer: 1_000_000.001' \
  'totalizer: 100, range: 100' 'range: 0'
