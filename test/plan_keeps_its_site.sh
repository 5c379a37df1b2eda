#!/bin/sh
# Shows that a program which uses the library can't mix a plan's distances with another site.
set -eu

project=$(cd "$(dirname "$0")/.." && pwd)
stet new . tool empty > log 2>&1 && stet add "$project" local/cutfill > log 2>&1 \
  || { cat log; exit 1; }

compiles() {
  cat > src/main.stet <<END
import local/cutfill { Move, Plan, Site }

pub fn use(edit plan: Plan, edit move: Move, other: Site) {
  _ = (plan, move, other)
  $1
}

fn main() {}
END
  stet check src/main.stet > log 2>&1
}

# Usage: expect_error STATEMENT ERROR_CODE
expect_error() {
  if compiles "$1" || ! grep -q "error: $2:" log; then
    echo "'$1' should be refused with $2:"
    cat log
    exit 1
  fi
}

compiles '_ = (plan.average_haul(), move.distance); plan = Plan.new(other); move = plan.moves[0]' \
  || { cat log; exit 1; }

expect_error '_ = plan.average_haul(other)' arg-count
expect_error '_ = move.distance(other)' unknown-member
expect_error 'plan.moves.extend(Plan.new(other).moves)' private-field
expect_error 'move.distance = Plan.new(other).moves[0].distance' private-field
expect_error 'move.to = Plan.new(other).moves[0].to' private-field
