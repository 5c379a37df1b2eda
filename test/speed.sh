#!/bin/sh
# Plans long strips of ground that repeats, as a road's does. Each takes a few seconds, but would
# take minutes if the time grew with the square of its length.
set -eu

# CUT is an awk expression for a cell's cut in millimetres, which is negative for fill.
# Usage: try_site NAME ROWS COLUMNS CUT
try_site() {
  awk -v rows="$2" -v columns="$3" '
    # Each awk has its own rand(), and this gives the same site on all of them.
    function within(most) { seed = (seed * 16807) % 2147483647; return seed % (2 * most + 1) - most }
    BEGIN {
      seed = 1
      for (row = 0; row < rows; row++) for (column = 0; column < columns; column++) {
        end = column == columns - 1 ? "\n" : ","
        printf "%.3f%s", ('"$4"') / 1000, end > "existing.csv"
        printf "0%s", end > "proposed.csv"
      }
    }'

  timeout 60 "$PROGRAM" existing.csv proposed.csv --cell-size 1 --bank 1000 --loose 800 \
    --compacted 1000 > moves.csv 2> totals \
    || { echo "$1, $2 by $3: no plan within a minute"; cat totals; exit 1; }
}

# Expects the last plan to average within 3% of this many metres.
expect_least_haul() {
  awk -v least="$1" '
    /^The average haul/ { is_short = least <= $(NF - 1) && $(NF - 1) <= least * 1.03 }
    END { exit !is_short }
  ' totals || { cat totals; exit 1; }
}

seed=1

# Sets $drawn to a number from LEAST to MOST.
# Usage: draw LEAST MOST
draw() {
  seed=$((seed * 16807 % 2147483647))
  drawn=$(($1 + seed / 7 % ($2 - $1 + 1)))
}

# A strip with an odd NUMBER runs down the grid, and the others run across it. CUT can use a cell's
# place along the strip and across it.
# Usage: try_strip NAME NUMBER WIDTH CELLS CUT
try_strip() {
  if [ $(($2 % 2)) = 1 ]; then
    try_site "$1 $2" $(($4 / $3)) "$3" "$(echo "$5" | sed 's/along/row/g; s/across/column/g')"
  else
    try_site "$1 $2" "$3" $(($4 / $3)) "$(echo "$5" | sed 's/along/column/g; s/across/row/g')"
  fi
}

try_site "a road along a hillside" 60000 10 'column < 5 ? 100 : -100'
expect_least_haul 5

try_site "a chequered strip" 36000 10 '(row + column) % 2 ? 1000 : -1000'
expect_least_haul 1

try_site "a track across furrows" 3 100000 '(column % 2 ? 100 : -100) + within(10)'

for number in 1 2 3 4 5 6; do
  draw 1 3; width=$drawn
  draw 1 2; ridge=$drawn
  draw 5 30; roughness=$drawn
  try_strip "rippled strip" $number $width 200000 \
    "(int(along / $ridge) % 2 ? 100 : -100) + within($roughness)"
done

# These repeat a few cross-sections, whose cut on one side of the centre is their fill on the other.
for number in 1 2 3 4 5 6 7 8; do
  draw 4 16; width=$drawn
  draw 1 3; period=$drawn
  draw 1 98; section="($drawn + along % $period)"
  try_strip "balanced strip" $number $width 300000 \
    "($section * (across + 1) ^ 2) % 101 - ($section * ($width - across) ^ 2) % 101"
done
