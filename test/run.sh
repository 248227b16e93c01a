#!/bin/sh
# Runs the built program, $PROGRAM, on many invented machines and on the largest described ones.
# Then it practices, with the longest programs and through pipes.
set -e

expect_text() {
  grep -qF -- "$1" out || { echo "expected '$1' after: $(head -n 1 out)"; exit 1; }
}

# src/investigator.tests checks these same machines against a reference.
verdict_for() {
  case $1 in
    33 | 43 | 49) echo 'IN DOUBT: 2 layouts' ;;
    30) echo 'IN DOUBT: 36 layouts' ;;
    3 | 7 | 19 | 47) echo 'IN DOUBT: 63 layouts' ;;
    12) echo 'IN DOUBT: 141 layouts' ;;
    8) echo 'IN DOUBT: 810 layouts' ;;
    46) echo 'IN DOUBT: more than 1000 layouts' ;;
    *) echo 'SETTLED' ;;
  esac
}

for seed in $(seq 1 50); do
  "$PROGRAM" --seed "$seed" > out
  expect_text "$(verdict_for "$seed")"
  expect_text '1000 of 1000 fresh'
done

# Describes a machine of this width, with the longest delays and every possible set of units.
describe_largest() {
  echo "width $1"
  echo "startup 1000000000"
  for set in $(seq 1 255); do
    line="op$set $((1000000001 - set))"
    for unit in 0 1 2 3 4 5 6 7; do
      if [ $((set >> unit & 1)) = 1 ]; then line="$line u$unit"; fi
    done
    echo "$line"
  done
}

describe_largest 8 > wide
"$PROGRAM" wide --seed 1 > out
expect_text 'SETTLED'
expect_text '1000 of 1000 fresh'

describe_largest 4 > narrow
"$PROGRAM" narrow --seed 1 > out
expect_text 'IN DOUBT: more than 1000 layouts'
expect_text '1000 of 1000 fresh'

# Practice on the largest machine, with the longest programs, spelled out and nested.
{
  echo 'time 1000000 * op1 r1 r1 r1'
  printf 'time nop'; yes '; op255 r1 r1 r1' | head -n 999999 | tr -d '\n'; echo
  printf 'time '; yes '1*(' | head -n 1000000 | tr -d '\n'
  printf '1000000*nop'; yes ')' | head -n 1000000 | tr -d '\n'; echo
  echo guess
} > commands
sed '$s/ u7$//' wide > mine
"$PROGRAM" wide --practice --guess mine < commands > out
expect_text '1000001000000000 cycles'
expect_text '999999746000254 cycles'
expect_text '1000125000 cycles'
expect_text 'Wrong. Try: time op'

# A hint for each of its instructions. Only the first waits for an investigation.
seq 1 255 | sed 's/^/hint op/' > commands
"$PROGRAM" wide --practice < commands > out
expect_text 'op1 has a delay of 1000000000, and can run on 1 unit.'
expect_text "It competes with: $(seq 3 2 255 | sed 's/^/op/' | paste -sd ' ')"
expect_text 'op255 has a delay of 999999746, and can run on 8 units.'
[ "$(grep -c '^It competes with: ' out)" = 255 ] || { echo 'expected 255 hints'; exit 1; }

"$PROGRAM" narrow --practice < commands > out
expect_text 'op255 has a delay of 999999746, and can run on 4 or more units.'
expect_text "It may compete with: $(seq 1 254 | sed 's/^/op/' | paste -sd ' ')"

expect_line() {
  read -r line <&4
  [ "$line" = "$1" ] || { echo "expected '$1', not '$line'"; exit 1; }
}

# Through pipes, each answer comes before the next line is sent. The guess doesn't exist at first,
# and is then saved as editors do it, by a rename.
printf 'width 2\nadd 3 a\n' > small
mkfifo asked answered
timeout 60 "$PROGRAM" --guess later --practice small < asked > answered 2>&1 &
exec 3> asked 4< answered
expect_line 'Practice on a described machine.'
expect_line 'Instructions: add'
echo x >&3
expect_line 'sealed: line 1: expected `time PROGRAM`, `guess` or `hint NAME`'
printf 'time add\nguess\n' >&3
expect_line '3 cycles'
expect_line "sealed: line 3: can't read the guess: \"later\": no such file or folder"
printf 'width 2\nadd 4 a\n' > saved && mv saved later
echo guess >&3
expect_line 'Wrong. Try: time add'
expect_line 'Your guess takes 4, and the machine takes 3.'
cp small saved && mv saved later
echo guess >&3
expect_line 'Right. No other layout fits.'
echo hint add >&3
expect_line 'add has a delay of 3, and can run on 1 unit.'
expect_line 'It competes with nothing.'
exec 3>&-
status=0
wait $! || status=$?
[ "$status" = 2 ] || { echo "expected exit code 2, not $status"; exit 1; }
