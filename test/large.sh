#!/bin/sh
# Plans a rolling site of a million cells, and carries out the moves as they're printed.
set -eu

awk 'BEGIN {
  for (row = 0; row < 1000; row++) for (column = 0; column < 1000; column++) {
    end = column == 999 ? "\n" : ","
    hills = 2 * sin(column / 140) * cos(row / 200) + sin(column / 43 + row / 90) / 2
    printf "%.3f%s", 100 + hills, end > "existing.csv"
    printf "%.3f%s", 100.5 - column / 1000, end > "proposed.csv"
  }
}'

"$PROGRAM" existing.csv proposed.csv --cell-size 10 --bank 1800 --loose 1440 --compacted 2000 \
  > moves.csv 2> totals || { cat totals; exit 1; }

# A millimetre of a cell weighs 180 kg as bank soil and 200 kg compacted, so these sums are exact.
awk -F, '
  function millimetres(metres) { return int(metres * 1000 + 0.5) }
  function at(row, column) { return (row - 1) * 1000 + column }
  FILENAME == "existing.csv" { for (i = 1; i <= NF; i++) cut[at(FNR, i)] = millimetres($i) }
  FILENAME == "proposed.csv" { for (i = 1; i <= NF; i++) cut[at(FNR, i)] -= millimetres($i) }
  FILENAME == "moves.csv" && FNR > 1 {
    kinds[$1]++
    if ($1 != "import") dug[at($2, $3)] += $7
    if ($1 != "export") placed[at($4, $5)] += $7
  }
  END {
    if (kinds["import"] && kinds["export"]) { print "soil is both imported and exported"; exit 1 }
    for (cell = 1; cell <= 1000000; cell++) {
      if (dug[cell] / 180 - placed[cell] / 200 != cut[cell]) { print "off grade:", cell; exit 1 }
    }
  }
' existing.csv proposed.csv moves.csv

# Each line's volumes are those of its mass, and the totals are those of the lines.
awk '
  function fail(why) { print why ": " $0; has_failed = 1; exit 1 }
  function is_near(a, b, slack) { return a - b <= slack && b - a <= slack }
  function check_volumes(at) {
    if (!is_near($(at + 1), $at / 1800, 0.000501) || !is_near($(at + 2), $at / 1440, 0.000501) \
      || !is_near($(at + 3), $at / 2000, 0.000501)) fail("wrong volume")
  }
  function check_total(kilograms) {
    if ($(NF - 3) != kilograms) fail("wrong total")
    check_volumes(NF - 3)
    totals++
  }
  FILENAME == "moves.csv" && FNR > 1 {
    check_volumes(7)
    mass[$1] += $7
    if ($1 != "haul") next
    metres = 10 * sqrt(($4 - $2) ^ 2 + ($5 - $3) ^ 2)
    if (!is_near($6, metres, 0.00501)) fail("wrong distance")
    haulage += $7 * metres
  }
  /^dug/ { check_total(mass["haul"] + mass["export"]) }
  /^brought in/ { check_total(mass["import"] + 0) }
  /^placed/ { check_total(mass["haul"] + mass["import"]) }
  /^hauled away/ { check_total(mass["export"] + 0) }
  /^The average haul/ {
    if (!is_near($(NF - 1), haulage / mass["haul"], 0.00501)) fail("wrong average")
    # The least for this site is unknown, but a plan that averages 3137.25 m has been found.
    if ($(NF - 1) > 3137.25 * 1.03) fail("long hauls")
    totals++
  }
  END { if (!has_failed && totals != 5) { print "a total is missing"; exit 1 } }
' FS=, moves.csv FS=' ' totals
