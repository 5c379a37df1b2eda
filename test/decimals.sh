#!/bin/sh
# Saves a grade of a million cells to the centimetre, and refuses one whose last cell is finer.
set -eu

# The ground is 0.25 m above the proposed grade, and runs from below zero to above it.
awk 'BEGIN {
  for (row = 0; row < 1000; row++) for (column = 0; column < 1000; column++) {
    end = column == 999 ? "\n" : ","
    centimetres = row + column - 1000
    printf "%.2f%s", centimetres / 100, end > "existing.csv"
    printf "%.3f%s", (centimetres - 25) / 100, end > "proposed.csv"
  }
}'

set -- --cell-size 10 --bank 1800 --loose 1440 --compacted 2000 --max-raise 1 \
  --save-grade grade.csv --grade-decimals 2
"$PROGRAM" existing.csv proposed.csv "$@" > moves.csv 2> totals || { cat totals; exit 1; }
cmp grade.csv existing.csv

sed '$ s/0$/1/' proposed.csv > finer.csv
code=0
"$PROGRAM" existing.csv finer.csv "$@" > moves.csv 2> totals || code=$?
[ "$code" = 1 ] || { echo "expected exit code 1, but got $code: $(cat totals)"; exit 1; }
grep -q 'row 1000, column 1000 is 9.731 m' totals || { cat totals; exit 1; }
[ ! -s moves.csv ] || { echo "moves were printed though the run was refused"; exit 1; }
cmp grade.csv existing.csv
