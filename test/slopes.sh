#!/bin/sh
# Balances and plans one even slope of a million cells, which may take 30 s.
set -eu

# RISE is an awk expression for a cell's height above the level grade, in metres.
# Usage: try_slope RISE
try_slope() {
  slope=$1
  awk 'BEGIN {
    for (row = 0; row < 1000; row++) for (column = 0; column < 1000; column++) {
      end = column == 999 ? "\n" : ","
      printf "%.3f%s", 110 + ('"$slope"'), end > "existing.csv"
      printf "110%s", end > "proposed.csv"
    }
  }'

  # The limit is on processor time, since other scripts run beside this one.
  (
    ulimit -t 30
    exec "$PROGRAM" existing.csv proposed.csv --cell-size 1 --bank 1800 --loose 1440 \
      --compacted 2000 --max-raise 1 --max-lower 1 > /dev/null 2> totals
  ) || { echo "$slope: no plan within 30 s"; cat totals; exit 1; }
}

# No plan averages less than the 666.6 m between the centres of the cut and of the fill.
expect_short_hauls() {
  awk '
    /^The average haul/ { is_short = 666.6 <= $(NF - 1) && $(NF - 1) <= 666.6 * 1.03 }
    END { exit !is_short }
  ' totals || { echo "$slope: long hauls"; cat totals; exit 1; }
}

try_slope '0.02 * row - 10'
expect_short_hauls
