#!/bin/sh
# Plans each kind of ground in README.md's table of times, and fails if one takes over three times
# as long as that says. It takes about 10 minutes. Usage: stet build && slow/times.sh tmp/main
set -eu

program=$1
folder=$(mktemp -d)
trap 'rm -r "$folder"' EXIT
exit_code=0

# CUT is an awk expression for a cell's cut in millimetres, which is negative for fill.
# Usage: try_site NAME ROWS COLUMNS SECONDS CUT
try_site() {
  awk -v rows="$2" -v columns="$3" -v folder="$folder" '
    # Each awk has its own rand(), and this gives the same site on all of them.
    function within(most) { seed = (seed * 16807) % 2147483647; return seed % (2 * most + 1) - most }
    BEGIN {
      seed = 1
      for (row = 0; row < rows; row++) for (column = 0; column < columns; column++) {
        end = column == columns - 1 ? "\n" : ","
        printf "%.3f%s", ('"$5"') / 1000, end > (folder "/existing.csv")
        printf "0%s", end > (folder "/proposed.csv")
      }
    }'

  start=$(date +%s)
  if timeout $(($4 * 3)) "$program" "$folder/existing.csv" "$folder/proposed.csv" --cell-size 1 \
    --bank 1000 --loose 800 --compacted 1000 > /dev/null 2> "$folder/totals"; then
    echo "$1, $2 by $3: $(($(date +%s) - start)) s"
  else
    echo "$1, $2 by $3: no plan within $(($4 * 3)) s $(cat "$folder/totals")"
    exit_code=1
  fi
}

try_site slope 1000 1000 10 'row + column - 999 + within(100)'
try_site rolling 1000 1000 20 '1000 * sin(column / 14) * cos(row / 20) + 500 * sin(column / 43 + row / 9)'
try_site terrace 1000 1000 10 'column < 500 ? 100 : -100'
try_site road 100000 10 5 'column < 5 ? 100 : -100'
try_site ditches 1000 1000 240 'row % 20 < 2 ? -540 : 61'
try_site scattered 1000 1000 360 'within(1000)'
try_site furrows 300 300 12 '(column % 2 ? 100 : -100) + within(10)'

# This has a stricter limit of its own.
(
  script=$(realpath "$(dirname "$0")/../test/slopes.sh")
  PROGRAM=$(realpath "$program")
  cd "$folder"
  PROGRAM=$PROGRAM SLOPES=40 "$script"
) || exit_code=1
exit $exit_code
