#!/usr/bin/env python3
"""Counts the maps of square grids with the built program, $PROGRAM. The 7 by 7 one uses every slot."""
from harness import grid, legal_maps

# These are the published numbers, which are A172477 in the OEIS.
for side, published in [(6, 451_206), (7, 158_753_814)]:
    counted = legal_maps(grid(side, side, side, f"{side} to {side}"))
    assert counted == published, (side, counted)
