#!/bin/sh
# Plans a rolling site of a million cells, and carries out the moves as they're printed.
set -eu

awk 'BEGIN {
  for (row = 0; row < 1000; row++) for (column = 0; column < 1000; column++) {
    end = column == 999 ? "\n" : ","
    hills = 2 * sin(column / 140) * cos(row / 200) + sin(column / 43 + row / 90) / 2
    printf "%.3f%s", 100 + hills, end > "existing.csv"
    printf "%.3f%s", 100.5 - column / 1000, end > "proposed.csv"
  }
}'

"$PROGRAM" existing.csv proposed.csv --cell-size 10 --bank 1800 --loose 1440 --compacted 2000 \
  > moves.csv

# A millimetre of a cell weighs 180 kg as bank soil and 200 kg compacted, so these sums are exact.
awk -F, '
  function millimetres(metres) { return int(metres * 1000 + 0.5) }
  function at(row, column) { return (row - 1) * 1000 + column }
  FILENAME == "existing.csv" { for (i = 1; i <= NF; i++) cut[at(FNR, i)] = millimetres($i) }
  FILENAME == "proposed.csv" { for (i = 1; i <= NF; i++) cut[at(FNR, i)] -= millimetres($i) }
  FILENAME == "moves.csv" && FNR > 1 {
    kinds[$1]++
    if ($1 != "import") dug[at($2, $3)] += $7
    if ($1 != "export") placed[at($4, $5)] += $7
  }
  END {
    if (kinds["import"] && kinds["export"]) { print "soil is both imported and exported"; exit 1 }
    for (cell = 1; cell <= 1000000; cell++) {
      if (dug[cell] / 180 - placed[cell] / 200 != cut[cell]) { print "off grade:", cell; exit 1 }
    }
  }
' existing.csv proposed.csv moves.csv
