#!/bin/sh
# Counts the maps of square grids with the built program, $PROGRAM. The 7 by 7 one uses every slot.
set -eu

expect_count() {
  side=$1
  { echo "districts $side"; echo "people $side to $side"; } > grid
  for _ in $(seq "$side"); do
    for _ in $(seq "$side"); do printf '|1:0'; done
    echo '|'
  done >> grid

  "$PROGRAM" --kingdom grid count > out
  grep -qx "Legal maps  $2" out || { echo "expected $2 maps, but got:"; cat out; exit 1; }
}

# These are the published numbers, which are A172477 in the OEIS.
expect_count 6 451,206
expect_count 7 158,753,814
