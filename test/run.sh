#!/bin/sh
# Tests the output and exit codes of the built program, $PROGRAM. It runs in an empty folder.
set -eu

# Runs a command, saves what it prints in the files out and err, and checks its exit code.
expect_exit() {
  expected_code=$1
  shift
  code=0
  "$@" > out 2> err || code=$?
  if [ "$code" != "$expected_code" ]; then
    echo "$*: expected exit code $expected_code, but got $code: $(cat err)"
    exit 1
  fi
}

expect_text() {
  grep -qF -- "$2" "$1" || { echo "expected '$2' in $1, but got: $(cat "$1")"; exit 1; }
}

printf '11,9\n' > existing.csv
printf '10,10\n' > proposed.csv
set -- --cell-size 10 --bank 1800 --loose 1440 --compacted 2000

expect_exit 0 "$PROGRAM" existing.csv proposed.csv "$@"
expect_text out 'haul,1,1,1,2,10.00,180000,100.000,125.000,90.000'
expect_text err 'The site is short: bring in 13.889 loose'

expect_exit 2 "$PROGRAM" existing.csv missing.csv "$@"
expect_text err 'no such file or folder'

# The program's limits have to let it write just this file, and give it its own exit code.
expect_exit 0 "$PROGRAM" existing.csv proposed.csv "$@" --max-lower 1 --save-grade grade.csv
expect_text grade.csv '9.947,9.947'
for name in absent/grade.csv existing.csv/grade.csv .; do
  expect_exit 3 "$PROGRAM" existing.csv proposed.csv "$@" --max-lower 1 --save-grade "$name"
  expect_text err "the grade wasn't saved"
  [ ! -s out ] || { echo "moves were printed though $name wasn't saved"; exit 1; }
done

# A full disk mustn't leave part of a plan that looks like all of it.
if [ -w /dev/full ]; then
  expect_exit 3 sh -c '"$@" > /dev/full' sh "$PROGRAM" existing.csv proposed.csv "$@"
  expect_text err 'the moves are incomplete'

  # Only the totals say that cells were left out, so losing them isn't a success either.
  expect_exit 3 sh -c '"$@" 2> /dev/full' sh "$PROGRAM" existing.csv proposed.csv "$@"
fi

expect_exit 0 "$PROGRAM" --help
expect_text out usage
expect_text out '--grade-decimals N'
