#!/bin/sh
# Follows README.md in an empty project: adds the package with no grants, and runs the examples.
set -eu

package=$PWD
project=$(mktemp -d)
trap 'rm -rf "$project"' EXIT
cd "$project"
mkdir -p src/fuelling src/closing
cp "$package/package.stet" .
stet add "$package" ramp/fuel_uplift

# Each example begins with a comment that names its file.
for file in src/main.stet src/fuelling/main.stet src/closing/main.stet src/main.tests; do
  sed -n "\\|^// $file\$|,/^\`\`\`/p" "$package/README.md" | sed '$d' > "$file"
  test -s "$file"
done

stet run src/main.stet > printed
sed -n 's/^    hold: /hold: /p' "$package/README.md" | diff - printed
stet run src/fuelling/main.stet > printed
stet run src/closing/main.stet >> printed
sed -n '/^```text$/,/^```$/p' "$package/README.md" | sed '/^```/d' | diff - printed
stet test
