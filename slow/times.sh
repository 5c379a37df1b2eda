#!/bin/sh
# Plans each kind of ground in README.md's table of times, and fails if one takes over three times
# as long as that says. It takes about 10 minutes. Usage: stet build && slow/times.sh tmp/main
set -eu

PROGRAM=$(realpath "$1")
export PROGRAM
scripts=$(realpath "$(dirname "$0")/../test")
. "$scripts/helpers.sh"

folder=$(mktemp -d)
trap 'rm -r "$folder"' EXIT
cd "$folder"
exit_code=0

# SECONDS is the table's time. A site that's too slow doesn't stop the others from being tried.
# Usage: time_site NAME ROWS COLUMNS SECONDS CUT
time_site() { try_site "$1" "$2" "$3" $(($4 * 3)) "$5" || exit_code=1; }

time_site slope 1000 1000 10 'row + column - 999 + within(100)'
time_site rolling 1000 1000 20 '1000 * sin(column / 14) * cos(row / 20) + 500 * sin(column / 43 + row / 9)'
time_site terrace 1000 1000 10 'column < 500 ? 100 : -100'
time_site road 100000 10 5 'column < 5 ? 100 : -100'
time_site ditches 1000 1000 240 'row % 20 < 2 ? -540 : 61'
time_site scattered 1000 1000 360 'within(1000)'
time_site furrows 300 300 12 '(column % 2 ? 100 : -100) + within(10)'

# This has a stricter limit of its own.
SLOPES=40 "$scripts/slopes.sh" || exit_code=1
exit $exit_code
