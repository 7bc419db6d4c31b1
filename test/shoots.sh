#!/bin/sh
# Runs the built program, $PROGRAM, on four of the drawn shoots in photos/.
set -eu

photos=$(dirname "$0")/photos

# Prints the photos of each view on one line, and then the unmatched ones, in a fixed order.
groups_in() {
  awk 'BEGIN { RS = ""; FS = "\n" }
    /^room-/ { line = "view"; for (i = 2; i <= NF; i++) line = line $i; print line }
    /^Unmatched/ { for (i = 2; i <= NF; i++) print $i }' "$1" | sed 's/  [0-9]*-/  /g' | sort
}

# Saves each shoot's report, and checks that names which sort the other way give the same groups.
for shoot in two-rooms empty-house hand-held white-balance; do
  mkdir "$shoot-renamed"
  number=99
  for photo in "$photos/$shoot"/*; do
    cp "$photo" "$shoot-renamed/$number-$(basename "$photo")"
    number=$((number - 1))
  done

  "$PROGRAM" "$photos/$shoot" "$shoot-views" > "$shoot.txt"
  "$PROGRAM" "$shoot-renamed" "$shoot-renamed-views" > "$shoot-renamed.txt"
  groups_in "$shoot.txt" > groups
  groups_in "$shoot-renamed.txt" | diff groups - || { echo "renaming changed $shoot"; exit 1; }
done

# Compares a shoot's report, without its views' sizes, with standard input.
expect_report() {
  sed 's/, [0-9]* x [0-9]*$//' "$1.txt" > report
  diff - report || { echo "the report on $1 is wrong"; exit 1; }
  [ "$(ls "$1-views")" = "$(grep '^room-' report)" ] || { echo "$1 has the wrong views"; exit 1; }
}

expect_report two-rooms <<END
Unmatched
  a.jpg: no overlap was found
  b.jpg: no overlap was found
END

expect_report empty-house <<END
room-1.jpg
  peach-1.jpg
  peach-2.jpg

Unmatched
  cream.jpg: no overlap was found
  green.jpg: no overlap was found
  lilac.jpg: no overlap was found
END

expect_report white-balance <<END
room-1.jpg
  cool.jpg
  warm.jpg
END

expect_report hand-held <<END
room-1.jpg
  bedroom-1.jpg
  bedroom-2.jpg

room-2.jpg
  lounge-1.jpg
  lounge-2.jpg

room-3.jpg
  study-1.jpg
  study-2.jpg
END

# These are the widths of views that were looked at, and show each painting once. Lining the shots
# up on a near cabinet would change them.
for view in 1:1213 2:1220 3:1232; do
  width=$(sed -n "s/^room-${view%:*}.jpg, \([0-9]*\) x .*/\1/p" hand-held.txt)
  [ $((width - ${view#*:})) -le 8 ] && [ $((${view#*:} - width)) -le 8 ] ||
    { echo "hand-held's view ${view%:*} is $width pixels wide"; exit 1; }
done
