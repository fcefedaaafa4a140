#!/bin/sh
# Runs the built program, $PROGRAM, on far more than a darkroom would give it: a table of 30 ions, 225
# complexes and 225 salts from 0 to 50 °C, with a recipe that uses every ion, and then 100 recipes.
# The first has 15 swaps, and none of its 1,500 tries will do.
set -eu

awk 'BEGIN {
  print "temperatures: 0 25 50\nmax concentration: 10\nmax ionic strength: 8"
  print "activity: debye-huckel\nacid: H2O = H+ + OH- | 14.9 13.3 12.3"
  printf "components:"
  for (i = 0; i < 15; i++) printf " [M%d]+ A%d-2", i, i
  print ""
  for (i = 0; i < 15; i++) {
    printf "acid: [HA%d]- = H+ + A%d-2 | %d %d %d\n", i, i, i % 11, i % 11, i % 11
    for (j = 0; j < 15; j++) {
      pk = (i * 7 + j * 13) % 31 / 10
      printf "complex: [M%dA%d]- = [M%d]+ + A%d-2 | %g %g %g\n", i, j, i, j, pk / 2, pk / 3, pk / 4
      printf "solid: salt %d %d | 100 | 2 [M%d]+ + A%d-2 | %g %g %g\n", i, j, i, j, pk + 5, pk + 3, pk
    }
  }
}' > table

awk 'BEGIN {
  print "recipe: Everything\nwater to make: 1 L"
  for (i = 0; i < 15; i++) printf "salt %d %d: %d g\n", i, i, 5 + i
  for (i = 0; i < 15; i++) printf "swap: salt %d %d | salt %d %d\n", i, i, (i + 1) % 15, i
  for (n = 0; n < 100; n++) {
    printf "recipe: Number %d\nwater to make: 1 L\n", n
    printf "salt %d %d: %d g\nsalt %d %d: 3 g\n", n % 15, n % 14, 1 + n % 40, n % 13, n % 11
  }
}' > recipes

code=0
"$PROGRAM" table recipes > out || code=$?
[ "$code" = 1 ] || { echo "expected exit code 1, but got $code"; exit 1; }

# Every recipe gets a definite answer and a dilution.
[ "$(grep -cE 'At 5.0 °C: (clear|crystals)$' out)" = 101 ]
[ "$(grep -cE 'Dilution .*: (add|none needed)' out)" = 101 ]
[ "$(grep -c 'Swap for 5.0 to 20.0 °C: none found' out)" = 1 ]
