#!/bin/sh
# Tests the output and exit codes of the built program, $PROGRAM. It runs in an empty folder.
set -eu

# Runs a command, saves what it prints in the files out and err, and checks its exit code.
expect_exit() {
  expected_code=$1
  shift
  code=0
  "$@" > out 2> err || code=$?
  if [ "$code" != "$expected_code" ]; then
    echo "$*: expected exit code $expected_code, but got $code: $(cat err)"
    exit 1
  fi
}

expect_text() {
  grep -qF -- "$2" "$1" || { echo "expected '$2' in $1, but got: $(cat "$1")"; exit 1; }
}

samples=$(dirname "$0")/samples

# A pipe would block forever if it were read, and a link mustn't lead out of the folder.
mkdir photos
cp "$samples/420.jpg" "$samples/cmyk.jpg" "$samples/600-megapixels.png" photos
cp "$samples/444.jpg" outside.jpg
mkfifo photos/pipe
ln -s pipe photos/to-pipe
ln -s 420.jpg photos/inside.jpg
ln -s ../outside.jpg photos/outside.jpg
ln -s nothing photos/broken.jpg
cp "$samples/420.jpg" "$(printf 'photos/caf\351.jpg')"

expect_exit 1 timeout 60 "$PROGRAM" photos views
expect_text out '  420.jpg: it has too few corners'
expect_text out '  inside.jpg: it has too few corners'
expect_text out "  cmyk.jpg: it's a CMYK"
expect_text out "  600-megapixels.png: it's over 500 megapixels"
expect_text out '  outside.jpg: photos/outside.jpg: '
expect_text out '  broken.jpg: photos/broken.jpg: no such file'
[ "$(grep -c 'too few corners' out)" = 3 ]

expect_exit 2 "$PROGRAM" missing views
expect_text err 'no such file or folder'

expect_exit 0 "$PROGRAM" --help
expect_text out usage
