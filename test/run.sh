#!/bin/sh
# Tests the output and exit codes of the built program, $PROGRAM. It runs in an empty folder.
set -eu

# Runs a command, saves what it prints in the files out and err, and checks its exit code.
expect_exit() {
  expected_code=$1
  shift
  code=0
  "$@" > out 2> err || code=$?
  if [ "$code" != "$expected_code" ]; then
    echo "$*: expected exit code $expected_code, but got $code: $(cat err)"
    exit 1
  fi
}

expect_text() {
  grep -qF -- "$2" "$1" || { echo "expected '$2' in $1, but got: $(cat "$1")"; exit 1; }
}

cat > table <<'END'
temperatures: 0 20
max concentration: 10
max ionic strength: 5
activity: ideal
components: K+ Cl-
acid: H2O = H+ + OH- | 15 14
solid: sylvite | 100 | K+ + Cl- | 1 0
END
printf 'recipe: Brine\nsylvite: 50 g\nwater to make: 1 L\n' > brine

expect_exit 0 "$PROGRAM" table brine --cold 15
expect_text out 'At 15.0 °C: clear'

expect_exit 1 "$PROGRAM" table brine --cold 0
expect_text out '18.38 g of sylvite'

expect_exit 1 "$PROGRAM" table brine --cold 0 --marks 50
expect_text out 'add 600 mL of water, to make 1600 mL'

expect_exit 1 "$PROGRAM" table brine --cold -1
expect_text out 'At -1.0 °C: uncertain'
expect_text out 'At 0.0 °C: crystals'

expect_exit 3 "$PROGRAM" table brine --cold 15 --room 21
expect_text out 'At 20.1 °C: uncertain'

# The recipe that a swap prints is clear, once it has a title.
{ sed 's/^components:/& Na+/' table; echo 'solid: halite | 58.44 | Na+ + Cl- | -1 -1'; } > salts
{ cat brine; echo 'swap: sylvite | halite'; } > swapped
expect_exit 1 "$PROGRAM" salts swapped --cold 1
expect_text out 'Swap for 1.0 to 20.0 °C: 55% of sylvite'
{ echo 'recipe: New brine'; sed '1,/Swap for/d' out; } > printed
expect_text printed 'halite: 16.071 g'
expect_exit 0 "$PROGRAM" salts printed --cold 1

sed 's/K+ + Cl-/2 K+ + Cl-/' table > unbalanced
expect_exit 2 "$PROGRAM" unbalanced brine
expect_text err "unbalanced:7: the charges don't balance"

expect_exit 0 "$PROGRAM" --help
expect_text out usage
expect_text out "20.0 by default, or --cold if that's warmer"
expect_text out '--marks ML'
