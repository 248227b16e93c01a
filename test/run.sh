#!/bin/sh
# Runs the built program, $PROGRAM, on many invented machines and on the largest described ones.
set -e

expect_text() {
  grep -qF -- "$1" out || { echo "expected '$1' after: $(head -n 1 out)"; exit 1; }
}

# src/investigator.tests checks these same machines against a reference.
verdict_for() {
  case $1 in
    33 | 43 | 49) echo 'IN DOUBT: 2 layouts' ;;
    30) echo 'IN DOUBT: 36 layouts' ;;
    3 | 7 | 19 | 47) echo 'IN DOUBT: 63 layouts' ;;
    12) echo 'IN DOUBT: 141 layouts' ;;
    8) echo 'IN DOUBT: 810 layouts' ;;
    46) echo 'IN DOUBT: more than 1000 layouts' ;;
    *) echo 'SETTLED' ;;
  esac
}

for seed in $(seq 1 50); do
  "$PROGRAM" --seed "$seed" > out
  expect_text "$(verdict_for "$seed")"
  expect_text '1000 of 1000 fresh'
done

# Describes a machine of this width, with the longest delays and every possible set of units.
describe_largest() {
  echo "width $1"
  echo "startup 1000000000"
  for set in $(seq 1 255); do
    line="op$set $((1000000001 - set))"
    for unit in 0 1 2 3 4 5 6 7; do
      if [ $((set >> unit & 1)) = 1 ]; then line="$line u$unit"; fi
    done
    echo "$line"
  done
}

describe_largest 8 > wide
"$PROGRAM" wide --seed 1 > out
expect_text 'SETTLED'
expect_text '1000 of 1000 fresh'

describe_largest 4 > narrow
"$PROGRAM" narrow --seed 1 > out
expect_text 'IN DOUBT: more than 1000 layouts'
expect_text '1000 of 1000 fresh'
