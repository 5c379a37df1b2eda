#!/bin/sh
# Shows that a program which uses the library can't mix up bank, loose and compacted volumes.
set -eu

project=$(cd "$(dirname "$0")/.." && pwd)
stet new . tool empty > log 2>&1 && stet add "$project" local/cutfill > log 2>&1 \
  || { cat log; exit 1; }

# Checks a function with this result type and body. It has to compile if the kinds $given and
# $wanted are the same, so a typo here can't pass for a refusal. If not, it has to have this error.
try_use() {
  cat > src/main.stet <<END
import local/cutfill

pub fn use(given: cutfill.$given, wanted: cutfill.$wanted, lot: cutfill.Quantity) -> $1 {
  _ = (given, wanted, lot)
  $2
}

fn main() {}
END
  if stet check src/main.stet > log 2>&1; then
    [ "$given" != "$wanted" ] || return 0
  elif [ "$given" != "$wanted" ] && grep -q "error: $3:" log; then
    return 0
  fi

  echo "'$2', with $given given and $wanted wanted:"
  cat log
  exit 1
}

for given in Bank Loose Compacted; do
  field=$(echo "$given" | tr A-Z a-z)
  for wanted in Bank Loose Compacted; do
    try_use "cutfill.$wanted" "given" type-mismatch
    try_use "cutfill.$wanted" "lot.$field" type-mismatch
    try_use "cutfill.$wanted" "wanted + given" distinct-mixed
    try_use "cutfill.$wanted" "cutfill.$wanted(given)" no-conversion
    try_use Bool "given > wanted" not-comparable
    try_use Bool "given == wanted" not-comparable
  done
done
