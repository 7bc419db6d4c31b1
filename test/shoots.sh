#!/bin/sh
# Runs the built program, $PROGRAM, on the shoots in photos/, which a photographer sent in.
set -eu

photos=$(dirname "$0")/photos

# Prints the photos of each view on one line, and then the unmatched ones, in a fixed order.
groups_in() {
  awk 'BEGIN { RS = ""; FS = "\n" }
    /^room-/ { line = "view"; for (i = 2; i <= NF; i++) line = line $i; print line }
    /^Unmatched/ { for (i = 2; i <= NF; i++) print $i }' "$1" | sed 's/  [0-9]*-/  /g' | sort
}

# Saves each shoot's report, and checks that names which sort the other way give the same groups.
for shoot in two-rooms empty-house hand-held white-balance; do
  mkdir "$shoot-renamed"
  number=99
  for photo in "$photos/$shoot"/*; do
    cp "$photo" "$shoot-renamed/$number-$(basename "$photo")"
    number=$((number - 1))
  done

  "$PROGRAM" "$photos/$shoot" "$shoot-views" > "$shoot.txt"
  "$PROGRAM" "$shoot-renamed" "$shoot-renamed-views" > "$shoot-renamed.txt"
  groups_in "$shoot.txt" > groups
  groups_in "$shoot-renamed.txt" | diff groups - || { echo "renaming changed $shoot"; exit 1; }
done
