#!/usr/bin/env python3
"""Checks that the built program, $PROGRAM, takes a large census wherever it takes its small figures."""
import os
import subprocess


def expect_odds(drawing, budget, maps, seats):
    """Each legal map of these kingdoms wins the same number of seats."""
    with open("kingdom", "w") as file:
        file.write(drawing)
    arguments = f"--kingdom kingdom --memory {budget} --samples 100 odds".split()
    result = subprocess.run([os.environ["PROGRAM"], *arguments], capture_output=True, text=True)
    assert result.returncode == 0, drawing + result.stderr
    assert result.stdout.startswith(f"Your kingdom has {maps:,} legal maps.\n"), result.stdout
    assert f"    {seats}  {'█' * 20}       100  all of 100\n" in result.stdout, result.stdout


def diamond(districts, fewest, most, unit):
    """Draws 60 parishes, each just wide enough for its figures."""
    parish = f"|{unit}:{unit}"
    sizes = [2, 4, 6, 8, 10, 10, 8, 6, 4, 2]
    rows = "".join(" " * (len(parish) * (10 - size) // 2) + parish * size + "|\n" for size in sizes)
    return f"districts {districts}\npeople {fewest * unit} to {most * unit}\n{rows}"


for unit in [1, 1000, 1_000_000]:
    expect_odds(diamond(7, 16, 18, unit), 80, 11_429_299_592, 0)
expect_odds(diamond(5, 20, 28, 1000), 1024, 81_541_758_933, 0)

in_tens = "|20:10|10:0 |30:10|20:0 |20:10|10:0 |30:10|\n"
expect_odds("districts 8\npeople 140 to 200\n" + in_tens * 7, 1024, 13_606_425_742, 8)
in_tens = "|20:10|10:0 |30:10|20:10|10:0 |30:10|20:10|\n"
expect_odds("districts 9\npeople 100 to 150\n" + in_tens * 7, 24, 1_972_047, 9)
