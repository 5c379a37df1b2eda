#!/bin/sh
# Balances and plans one even slope of a million cells, which may take 30 s whichever way it runs.
# SLOPES says how many directions to draw, and slow/times.sh asks for more.
set -eu
. "$(dirname "$0")/helpers.sh"

# RISE is an awk expression for a cell's height above the level grade, in metres.
# Usage: try_slope RISE
try_slope() {
  site=$1
  write_site 1000 1000 110 "$1"

  # The limit is on processor time, since other scripts run beside this one.
  (
    ulimit -t 30
    exec "$PROGRAM" existing.csv proposed.csv --cell-size 1 --bank 1800 --loose 1440 \
      --compacted 2000 --max-raise 1 --max-lower 1 > /dev/null 2> totals
  ) || { echo "$site: no plan within 30 s"; cat totals; exit 1; }
}

# No plan averages less than the 666.6 m between the centres of the cut and of the fill.
for along in row column '(999 - row)' '(999 - column)'; do
  try_slope "0.02 * $along - 10"
  expect_short_hauls 666.6
done

# A slope that's a little off a row, a column or a diagonal is the hardest, so most are drawn there.
awk -v count="${SLOPES:-3}" "$random_functions"'
  BEGIN {
    while (count--) {
      angle = int(8 * fraction()) * atan2(1, 1) + (fraction() - 0.5) * 10 ^ (-4 * fraction())
      rise = 0.1 * 10 ^ (-3 * fraction())
      printf "%.9f * (row - 499.5) + %.9f * (column - 499.5)\n", rise * cos(angle), rise * sin(angle)
    }
  }' > slopes
while read -r rise; do try_slope "$rise"; done < slopes
