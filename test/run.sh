#!/bin/sh
# Tests the output and exit codes of the built program, $PROGRAM. It runs in an empty folder.
set -eu

# Runs a command, saves what it prints in the files out and err, and checks its exit code.
expect_exit() {
  expected_code=$1
  shift
  code=0
  "$@" > out 2> err || code=$?
  if [ "$code" != "$expected_code" ]; then
    echo "$*: expected exit code $expected_code, but got $code: $(cat err)"
    exit 1
  fi
}

expect_text() {
  grep -qF -- "$2" "$1" || { echo "expected '$2' in $1, but got: $(cat "$1")"; exit 1; }
}

project=$(dirname "$0")/..

cat > expected <<'END'
sample,sand,silt,clay,class,refusal
north field,40.0,43.0,17.0,loam,
river bank,71.5,21.1,7.4,sandy loam,
on the line,40.0,33.0,27.0,clay loam,
mixed up,,,,,35% finer than 0.002 mm contradicts 30% finer than 0.05 mm
sieves only,,,,,no measurement at or below the 0.002 mm cutoff
END
expect_exit 1 "$PROGRAM" --scheme "$project/usda.txt" "$project/example.csv"
diff expected out
expect_text err 'refused 2 of 5 samples'

expect_exit 2 "$PROGRAM" --scheme "$project/usda.txt" missing
expect_text err 'no such file or folder'

if [ -c /dev/full ]; then
  to_full_disk() { "$@" > /dev/full; }
  expect_exit 3 to_full_disk "$PROGRAM" --scheme "$project/usda.txt" "$project/example.csv"
  expect_text err 'the output is incomplete'
fi

expect_exit 0 "$PROGRAM" --help
expect_text out usage
