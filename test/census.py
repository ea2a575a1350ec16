#!/usr/bin/env python3
"""Checks that the built program, $PROGRAM, takes a large census wherever it takes its small figures."""
import re

from harness import kingdom_file, legal_maps, run


def run_on(drawing, arguments):
    return run(f"{kingdom_file(drawing)} {arguments}").stdout


def expect_odds(drawing, budget, maps, seats):
    """Each legal map of these kingdoms wins the same number of seats."""
    printed = run_on(drawing, f"--memory {budget} --samples 100 odds")
    assert printed.startswith(f"Your kingdom has {maps:,} legal maps.\n"), printed
    assert f"    {seats}  {'█' * 20}       100  all of 100\n" in printed, printed


def diamond(districts, fewest, most, unit):
    """Draws 60 parishes, each just wide enough for its figures."""
    parish = f"|{unit}:{unit}"
    sizes = [2, 4, 6, 8, 10, 10, 8, 6, 4, 2]
    rows = "".join(" " * (len(parish) * (10 - size) // 2) + parish * size + "|\n" for size in sizes)
    return f"districts {districts}\npeople {fewest * unit} to {most * unit}\n{rows}"


def multiplied(drawing, factor):
    """Multiplies the voters and the law's limits, which leaves the same maps legal."""

    def pair(found):
        text = f"{int(found[1]) * factor}{found[2]}{int(found[3]) * factor}"
        return text.ljust(len(found[0]))

    return re.sub(r"(\d+)(:| to )(\d+) *", pair, drawing)


def with_one_defector(drawing):
    """Moves one voter to the Rose, so that no larger unit fits, and each parish keeps its people."""

    def pair(found):
        return f"{int(found[1]) + 1}:{int(found[2]) - 1}".ljust(len(found[0]))

    return re.sub(r"(\d+):([1-9]\d*) *", pair, drawing, count=1)


def twice_as_wide(drawing):
    drawing = re.sub(r"(?m)^ +", lambda margin: margin[0] * 2, drawing)
    return re.sub(r"\|[\d: ]+", lambda cell: cell[0].ljust(2 * len(cell[0])), drawing)


for unit in [1, 1000, 1_000_000]:
    expect_odds(diamond(7, 16, 18, unit), 80, 11_429_299_592, 0)
expect_odds(diamond(5, 20, 28, 1000), 1024, 81_541_758_933, 0)

in_tens = "|20:10|10:0 |30:10|20:0 |20:10|10:0 |30:10|\n"
expect_odds("districts 8\npeople 140 to 200\n" + in_tens * 7, 1024, 13_606_425_742, 8)
in_tens = "|20:10|10:0 |30:10|20:10|10:0 |30:10|20:10|\n"
expect_odds("districts 9\npeople 100 to 150\n" + in_tens * 7, 24, 1_972_047, 9)

# In thousands, a kingdom has the same answers, and `count` reports the same nodes and memory.
small = twice_as_wide(run("--seed 13 show").stdout)
census = multiplied(small, 1000)
count, best = run_on(census, "count"), run_on(census, "--memory 128 best")
assert "Legal maps  110,755,202,931\n" in count and "Most seats  5 of 7\n" in best, (count, best)
assert count == run_on(small, "count").replace("13 to 17", "13000 to 17000"), count
assert best.replace("000", "") == run_on(small, "best"), best
assert run_on(census, "--seed 1 odds") == run_on(small, "--seed 1 odds")

# The sieve can tell less about figures that aren't round, and 15 times as many people just fill a counter.
for seed in [1, 2, 3]:
    drawing, total = run(f"--seed {seed} show").stdout, legal_maps(f"--seed {seed}")
    for factor in [2, 15]:
        crowded = with_one_defector(multiplied(drawing, factor))
        assert legal_maps(kingdom_file(crowded)) == total, (seed, factor)
