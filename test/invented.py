#!/usr/bin/env python3
"""Runs the built program, $PROGRAM, on invented kingdoms at their full size."""
from harness import attempt, kingdom_file, legal_maps, run


def mirrored(drawing):
    width = max(len(line) for line in drawing.splitlines())
    lines = []
    for line in drawing.splitlines():
        if "|" in line:
            line = "|".join(reversed(line.ljust(width).split("|")))
        lines.append(line)
    return "\n".join(lines)


for seed in [1, 2, 3]:
    total = legal_maps(f"--seed {seed}")
    assert total >= 2_000_000_000, (seed, total)

    # A mirror image is swept from the other end, so its diagram has nothing in common with the first.
    assert legal_maps(kingdom_file(mirrored(run(f"--seed {seed} show").stdout))) == total, seed

refused = attempt("--seed 1 --memory 32 count")
assert refused.exit_code == 1 and "memory budget of 32 MiB" in refused.stderr, refused
