#!/bin/sh
# Balances and plans one even slope of a million cells, which may take 30 s whichever way it runs.
# SLOPES says how many directions to draw, and slow/times.sh asks for more.
set -eu

# RISE is an awk expression for a cell's height above the level grade, in metres.
# Usage: try_slope RISE
try_slope() {
  slope=$1
  awk 'BEGIN {
    for (row = 0; row < 1000; row++) for (column = 0; column < 1000; column++) {
      end = column == 999 ? "\n" : ","
      printf "%.3f%s", 110 + ('"$slope"'), end > "existing.csv"
      printf "110%s", end > "proposed.csv"
    }
  }'

  # The limit is on processor time, since other scripts run beside this one.
  (
    ulimit -t 30
    exec "$PROGRAM" existing.csv proposed.csv --cell-size 1 --bank 1800 --loose 1440 \
      --compacted 2000 --max-raise 1 --max-lower 1 > /dev/null 2> totals
  ) || { echo "$slope: no plan within 30 s"; cat totals; exit 1; }
}

# No plan averages less than the 666.6 m between the centres of the cut and of the fill.
expect_short_hauls() {
  awk '
    /^The average haul/ { is_short = 666.6 <= $(NF - 1) && $(NF - 1) <= 666.6 * 1.03 }
    END { exit !is_short }
  ' totals || { echo "$slope: long hauls"; cat totals; exit 1; }
}

for along in row column '(999 - row)' '(999 - column)'; do
  try_slope "0.02 * $along - 10"
  expect_short_hauls
done

# A slope that's a little off a row, a column or a diagonal is the hardest, so most are drawn there.
awk -v count="${SLOPES:-3}" '
  # Each awk has its own rand(), and this gives the same slopes on all of them.
  function fraction() { seed = (seed * 16807) % 2147483647; return seed / 2147483647 }
  BEGIN {
    seed = 1
    while (count--) {
      angle = int(8 * fraction()) * atan2(1, 1) + (fraction() - 0.5) * 10 ^ (-4 * fraction())
      rise = 0.1 * 10 ^ (-3 * fraction())
      printf "%.9f * (row - 499.5) + %.9f * (column - 499.5)\n", rise * cos(angle), rise * sin(angle)
    }
  }' > slopes
while read -r rise; do try_slope "$rise"; done < slopes
