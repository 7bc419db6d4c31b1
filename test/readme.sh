#!/bin/sh
# Runs README.md's examples as they're shown, and checks that each prints the report below it.
set -eu

project=$(cd "$(dirname "$0")/.." && pwd)
mkdir -p tmp test/photos
ln -s "$PROGRAM" tmp/wideroom
cp -R "$project/test/photos/singles" test/photos

# An example is an indented block whose first line begins with "$ ".
awk '/^    \$ / { count++; inside = 1; gap = 0 }
  /^[^ ]/ { inside = 0 }
  inside && /^$/ { gap = 1; next }
  inside { print (gap ? "\n" : "") substr($0, 5) > ("example-" count); gap = 0 }' "$project/README.md"

for example in example-*; do
  sh -c "$(sed -n '1s/^\$ //p' "$example")" > report
  sed 1d "$example" > expected
  diff expected report || { echo "README.md's $example prints something else"; exit 1; }
done
