#!/bin/sh
# Checks the 3% bound on sites that are too large for an exact solver, by building each site around
# a plan that no other can beat.
#
# Imagine a folded roof over the site, which slopes at 1 in 1 up to a flat top. The known plan hauls
# soil only straight down a slope, so each haul is as long as its drop, and it exports only from the
# top. Any other plan has at least as much mass times drop, and no haul is shorter than its drop.
set -eu
. "$(dirname "$0")/helpers.sh"

# A fold is FOLD cells wide, and the roof falls along lines of DOWN rows for ACROSS columns.
# A balance of "shortage" swaps cut and fill, which leaves the hauls as long.
# Usage: try_roof ROWS COLUMNS FOLD DOWN ACROSS balanced|surplus|shortage
try_roof() {
  least=$(awk -v rows="$1" -v columns="$2" -v fold="$3" -v down="$4" -v across="$5" \
    -v balance="$6" "$random_functions"'
    function to_valley(at) { return fold - at % (2 * fold) }
    function abs(x) { return x < 0 ? -x : x }
    BEGIN {
      top = 0.8 * fold * (down + across)
      for (row = 0; row < rows; row++) for (column = 0; column < columns; column++) {
        if (down * abs(to_valley(row)) + across * abs(to_valley(column)) > top) {
          if (balance != "balanced") cut[row * columns + column] += below(1000)
          continue
        }

        strides = 1 + below(1 + below(int(fold / (down + across))))
        if (strides * down > abs(to_valley(row)) || strides * across > abs(to_valley(column))) continue
        to_row = row + strides * (to_valley(row) < 0 ? -down : down)
        to_column = column + strides * (to_valley(column) < 0 ? -across : across)
        if (to_row >= rows || to_column >= columns) continue

        kilograms = below(1000)
        cut[row * columns + column] += kilograms
        cut[to_row * columns + to_column] -= kilograms
        least += kilograms * strides * sqrt(down * down + across * across)
      }

      for (cell = 0; cell < rows * columns; cell++) {
        end = (cell + 1) % columns ? "," : "\n"
        printf "%.3f%s", (balance == "shortage" ? -1 : 1) * cut[cell] / 1000, end > "existing.csv"
        printf "0%s", end > "proposed.csv"
      }

      printf "%.3f\n", least
    }')

  # On these cells, a millimetre of soil weighs a kilogram.
  "$PROGRAM" existing.csv proposed.csv --cell-size 1 --bank 1000 --loose 800 --compacted 1000 \
    > moves.csv 2> totals || { cat totals; exit 1; }

  awk -F, -v least="$least" -v site="$*" '
    $1 == "haul" { found += $7 * sqrt(($4 - $2) ^ 2 + ($5 - $3) ^ 2) }
    END {
      printf "%s: %.0f kg m, where the least is %.0f\n", site, found, least
      exit !(least > 0 && least * 0.999999 <= found && found <= least * 1.03)
    }
  ' moves.csv
}

# Hauls of 1 row for 4 columns are about the furthest from any hop that the search takes.
try_roof 1000 1000 300 1 4 surplus
try_roof 301 299 40 4 1 shortage
try_roof 257 513 100 2 3 balanced

try_roof 1 200000 30000 0 1 surplus
try_roof 200001 1 500 1 0 shortage
try_roof 3 50001 4000 0 1 balanced
try_roof 30000 7 900 1 0 surplus
try_roof 24 8000 12 1 4 shortage
