#!/bin/sh
# Saves the grade under each kind of name, with the moves and the totals sent to each kind of place.
# A run has to deliver all three, or else be refused and change nothing.
set -eu

printf '11,9\n' > existing.csv
printf '10,10\n' > proposed.csv
plan() {
  "$PROGRAM" existing.csv proposed.csv --cell-size 10 --bank 1800 --loose 1440 --compacted 2000 \
    --max-lower 0.02 --save-grade "$1"
}

plan grade > moves 2> totals
touch out err other
ln -s out link
ln -s "$PWD/link" chain
ln out hard
ln -s /dev/stdout to_stdout
ln -s /dev/fd/2 to_stderr

fail() { echo "--save-grade $name $streams: $1"; cat out err; exit 1; }

# Usage: try NAME STREAMS
try() {
  name=$1 streams=$2 code=0
  : > out; : > err; : > other
  eval "plan $name $streams" || code=$?
  [ "$(cat existing.csv proposed.csv)" = "$(printf '11,9\n10,10')" ] || fail "a grid has changed"
}

expect_delivered() {
  try "$@"
  [ "$code" = 0 ] || fail "it exited with $code"
  [ "$(sort out err other)" = "$(sort grade moves totals)" ] || fail "something was lost"
}

expect_refused() {
  try "$@"
  [ "$code" = 2 ] || fail "it exited with $code"
  [ "$(cat out err other | wc -l)" -eq 1 ] || fail "it wrote more than its message"
  grep -q '^cutfill: --save-grade' out err || fail "the option isn't named"
}

for streams in '> out 2> err' '>> out 2> err' '2> out > err' '2>> out > err' '> out 2>&1'; do
  for name in out ./out "$PWD/out" link chain hard existing.csv; do
    expect_refused "$name" "$streams"
  done

  for name in other /dev/stdout /dev/stderr /dev/fd/1 /dev/fd/2 to_stdout to_stderr; do
    expect_delivered "$name" "$streams"
  done

  expect_delivered /dev/fd/3 "$streams 3>&1"
  expect_delivered /dev/fd/3 "$streams 3> other"
done

# The message says what would have been lost.
expect_refused out '> out 2> err'
grep -qF -- '--save-grade would overwrite the moves' err || fail "the moves aren't named"
expect_refused err '> out 2> err'
grep -qF -- '--save-grade would overwrite the totals' err || fail "the totals aren't named"

# This only looks like the name of a stream.
if [ -d /proc/self/cwd ]; then expect_refused /proc/self/cwd/out '> out 2> err'; fi

# A stream is no way round the rule for grids.
expect_refused /dev/stdout '1<> existing.csv 2> err'
expect_refused /dev/stdin '< proposed.csv > out 2> err'

# A pipe or a device may take the grade and the moves too.
expect_delivered /dev/stdout '2> err | cat > out'
mkfifo pipe
expect_delivered pipe '> pipe 2> err & cat pipe > out; wait $!'
try /dev/null '> /dev/null 2> err'
[ "$code" = 0 ] || fail "it exited with $code"
