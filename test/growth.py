#!/usr/bin/env python3
"""Checks that the time that the built program, $PROGRAM, takes grows only as a kingdom does.

Each kingdom is long and narrow, in a different way. It's compared with a plain row of as many
parishes, by processor time, so that a slow or busy machine makes no difference.
"""
from harness import kingdom_file, run

N = 40_000
SLACK = 12

ROW = "|0:0" * N + "|\n"
LONG_PARISH = "|0:0".ljust(4 * N) + "|\n"
TEETH = "|0:0|~~~" * (N // 2) + "|\n"
BRICKS = ("|0:0".ljust(4 * 400)) * (N // 400) + "|\n"

# Nobody lives there, so any two connected districts are legal. Each has its number of maps.
KINGDOMS = {
    "row": (ROW, N - 1),
    "column": ("|0:0|\n" * N, N - 1),
    "ladder": ("|0:0|0:0|\n" * (N // 2), N // 2 * (N - 1)),
    "comb": (TEETH + ROW, N + N // 2 - 1),
    "long parish above": (LONG_PARISH + ROW, N * (N + 1) // 2),
    "long parish below": (ROW + LONG_PARISH, N * (N + 1) // 2),
    "long parish with teeth": (TEETH + LONG_PARISH + TEETH, N),
    "long bricks": (BRICKS + ROW, None),
    "islands": (TEETH + "|~|\n" + TEETH, 0),
}


def seconds(rows, maps):
    kingdom, total = kingdom_file(f"districts 2\npeople 0 to 0\n{rows}"), 0
    for command in ["show", "count"] + ["odds", "best"] * (maps != 0):
        ending = run(f"{kingdom} --samples 100 {command}", cores=1, timeout=60)
        assert command != "count" or maps is None or f"Legal maps  {maps:,}\n" in ending.stdout, ending
        total += ending.processor_seconds
    return total


usual = seconds(*KINGDOMS["row"])
for name, kingdom in KINGDOMS.items():
    taken = seconds(*kingdom)
    print(f"{name:24}{taken:6.2f} s")
    assert taken <= SLACK * usual, f"{name} took {taken:.1f} s, and a row {usual:.1f} s"
