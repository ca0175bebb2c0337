#!/bin/sh
# Follows README.md in an empty project: adds the package with no grants, and runs the examples.
set -eu

package=$PWD
project=$(mktemp -d)
trap 'rm -rf "$project"' EXIT
cd "$project"
mkdir src
cp "$package/package.stet" .
stet add "$package" ramp/fuel_uplift

# Each example begins with a comment that names its file.
for file in src/main.stet src/main.tests; do
  sed -n "\\|^// $file\$|,/^\`\`\`/p" "$package/README.md" | sed '$d' > "$file"
  test -s "$file"
done

stet run src/main.stet > printed
sed -n '/^```text$/,/^```$/p' "$package/README.md" | sed '/^```/d' | diff - printed
stet test
