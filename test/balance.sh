#!/bin/sh
# Balances a site of a million cells, with the widest limits, around a road that's fixed.
set -eu

# The road is at grade. The rest is 1234.567 m above it, but for one cell of cut and one of fill
# that weigh the same. So few hauls are left that nearly all of the time is for choosing the shift.
awk 'BEGIN {
  for (row = 0; row < 1000; row++) for (column = 0; column < 1000; column++) {
    end = column == 999 ? "\n" : ","
    is_movable = column >= 10
    proposed = (row + column) / 100
    grade = proposed + is_movable * 1234.567
    bump = row == 500 && column == 500 ? 1 : row == 500 && column == 503 ? -0.9 : 0
    printf "%.3f%s", grade + bump, end > "existing.csv"
    printf "%.3f%s", proposed, end > "proposed.csv"
    printf "%.3f%s", grade, end > "expected.csv"
    printf "%d%s", is_movable, end > "movable.csv"
  }
}'

set -- --cell-size 10 --bank 1800 --loose 1440 --compacted 2000
start=$(date +%s)
"$PROGRAM" existing.csv proposed.csv "$@" --max-raise 9e15 --max-lower 9e15 --movable movable.csv \
  --save-grade grade.csv > moves.csv 2> totals || { cat totals; exit 1; }
balanced=$(date +%s)
"$PROGRAM" existing.csv grade.csv "$@" > plain_moves.csv 2> plain_totals
planned=$(date +%s)

cmp grade.csv expected.csv
cmp moves.csv plain_moves.csv
echo 'Raised the grade by 1234.567 m.' | cat plain_totals - | diff - totals
grep -q 'The site balances' totals || { cat totals; exit 1; }

added=$(((balanced - start) - (planned - balanced)))
[ "$added" -le 10 ] || { echo "balancing added $added s"; exit 1; }
