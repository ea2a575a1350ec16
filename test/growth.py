#!/usr/bin/env python3
"""Checks that the built program, $PROGRAM, counts a long, narrow kingdom in good time."""
import os
import subprocess

N = 40_000
ROW = "|0:0" * N + "|\n"
LONG_PARISH = "|0:0".ljust(4 * N) + "|\n"

with open("kingdom", "w") as file:
    file.write(f"districts 2\npeople 0 to 0\n{LONG_PARISH}{ROW}")
command = [os.environ["PROGRAM"], "--kingdom", "kingdom", "count"]
printed = subprocess.run(command, capture_output=True, text=True, timeout=30).stdout
assert f"Legal maps  {N * (N + 1) // 2:,}\n" in printed, printed
