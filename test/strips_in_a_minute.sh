#!/bin/sh
# Plans long strips of ground that repeats, as a road's does. Each takes a few seconds, but would
# take minutes if the time grew with the square of its length.
set -eu
. "$(dirname "$0")/helpers.sh"

# A strip with an odd NUMBER runs down the grid, and the others run across it. CUT can use a cell's
# place along the strip and across it.
# Usage: try_strip NAME NUMBER WIDTH CELLS CUT
try_strip() {
  if [ $(($2 % 2)) = 1 ]; then
    try_site "$1 $2" $(($4 / $3)) "$3" 60 "$(echo "$5" | sed 's/along/row/g; s/across/column/g')"
  else
    try_site "$1 $2" "$3" $(($4 / $3)) 60 "$(echo "$5" | sed 's/along/column/g; s/across/row/g')"
  fi
}

try_site "a road along a hillside" 60000 10 60 'column < 5 ? 100 : -100'
expect_short_hauls 5

try_site "a chequered strip" 36000 10 60 '(row + column) % 2 ? 1000 : -1000'
expect_short_hauls 1

try_site "a track across furrows" 3 100000 60 '(column % 2 ? 100 : -100) + within(10)'

# Draws the sizes of two kinds of strip.
awk "$random_functions"'
  function draw(least, most) { return least + int(next_random() / 7) % (most - least + 1) }
  BEGIN {
    for (number = 1; number <= 6; number++) {
      width = draw(1, 3); ridge = draw(1, 2); roughness = draw(5, 30)
      print number, width, ridge, roughness > "rippled"
    }

    for (number = 1; number <= 8; number++) {
      width = draw(4, 16); period = draw(1, 3); first = draw(1, 98)
      print number, width, period, first > "balanced"
    }
  }'

while read -r number width ridge roughness; do
  try_strip "rippled strip" $number $width 200000 \
    "(int(along / $ridge) % 2 ? 100 : -100) + within($roughness)"
done < rippled

# These repeat a few cross-sections, whose cut on one side of the centre is their fill on the other.
while read -r number width period first; do
  section="($first + along % $period)"
  try_strip "balanced strip" $number $width 300000 \
    "($section * (across + 1) ^ 2) % 101 - ($section * ($width - across) ^ 2) % 101"
done < balanced
