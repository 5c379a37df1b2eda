# What the scripts here and in slow/ share. They source this, and run in a folder of their own.

# Text for the start of an awk program. Each awk has its own rand(), and these functions give the
# same numbers on all of them.
random_functions='
  BEGIN { seed = 1 }
  function next_random() { return seed = (seed * 16807) % 2147483647 }
  function below(limit) { return next_random() % limit }
  function within(most) { return below(2 * most + 1) - most }
  function fraction() { return next_random() / 2147483647 }
'

# Writes existing.csv and proposed.csv, for a site that's to be level at GRADE metres. RISE is an awk
# expression for the metres that a cell lies above that. It can use row, column and the functions
# above.
# Usage: write_site ROWS COLUMNS GRADE RISE
write_site() {
  awk -v rows="$1" -v columns="$2" -v grade="$3" "$random_functions"'
    BEGIN {
      for (row = 0; row < rows; row++) for (column = 0; column < columns; column++) {
        end = column == columns - 1 ? "\n" : ","
        printf "%.3f%s", grade + ('"$4"'), end > "existing.csv"
        printf "%s%s", grade, end > "proposed.csv"
      }
    }'
}

# Plans a site of 1 m cells, and fails unless that's done in time. CUT is an awk expression for a
# cell's cut in millimetres, which is negative for fill.
# Usage: try_site NAME ROWS COLUMNS SECONDS CUT
try_site() {
  site="$1, $2 by $3"
  write_site "$2" "$3" 0 "($5) / 1000" || exit 1
  start=$(date +%s)
  timeout "$4" "$PROGRAM" existing.csv proposed.csv --cell-size 1 --bank 1000 --loose 800 \
    --compacted 1000 > /dev/null 2> totals \
    || { echo "$site: no plan within $4 s"; cat totals; return 1; }
  echo "$site: $(($(date +%s) - start)) s"
}

# Expects the last plan's average haul to be at least LEAST metres, and within 3% of that.
# Usage: expect_short_hauls LEAST
expect_short_hauls() {
  awk -v least="$1" '
    /^The average haul/ { is_short = least <= $(NF - 1) && $(NF - 1) <= least * 1.03 }
    END { exit !is_short }
  ' totals || { echo "$site: the average haul isn't within 3% of $1 m"; cat totals; exit 1; }
}
