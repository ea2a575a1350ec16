#!/usr/bin/env python3
"""Runs the built program, $PROGRAM, on invented kingdoms at their full size."""
import os
import re
import subprocess


def run(*arguments):
    return subprocess.run([os.environ["PROGRAM"], *arguments], capture_output=True, text=True)


def legal_maps(*arguments):
    result = run(*arguments, "count")
    assert result.returncode == 0, result.stderr
    return int(re.search(r"Legal maps +([\d,]+)", result.stdout)[1].replace(",", ""))


def mirrored(drawing):
    width = max(len(line) for line in drawing.splitlines())
    lines = []
    for line in drawing.splitlines():
        if "|" in line:
            line = "|".join(reversed(line.ljust(width).split("|")))
        lines.append(line)
    return "\n".join(lines)


def multiplied(drawing, factor):
    """Multiplies the voters and the law's limits, which leaves the same maps legal."""

    def pair(found):
        text = f"{int(found[1]) * factor}{found[2]}{int(found[3]) * factor}"
        return text.ljust(len(found[0]))

    return re.sub(r"(\d+)(:| to )(\d+) *", pair, drawing)


def with_one_defector(drawing):
    """Moves one voter to the Rose, so that no larger unit fits, and each parish keeps its people."""

    def pair(found):
        return f"{int(found[1]) + 1}:{int(found[2]) - 1}".ljust(len(found[0]))

    return re.sub(r"(\d+):([1-9]\d*) *", pair, drawing, count=1)


def twice_as_wide(drawing):
    drawing = re.sub(r"(?m)^ +", lambda margin: margin[0] * 2, drawing)
    return re.sub(r"\|[\d: ]+", lambda cell: cell[0].ljust(2 * len(cell[0])), drawing)


def run_on(drawing, *arguments):
    with open("drawing", "w") as file:
        file.write(drawing)
    result = run("--kingdom", "drawing", *arguments)
    assert result.returncode == 0, result.stderr
    return result.stdout


for seed in ["1", "2", "3"]:
    total = legal_maps("--seed", seed)
    assert total >= 2_000_000_000, (seed, total)

    # A mirror image is swept from the other end, so its diagram has nothing in common with the first.
    with open("mirror", "w") as file:
        file.write(mirrored(run("--seed", seed, "show").stdout))
    assert legal_maps("--kingdom", "mirror") == total, seed

    # The sieve can tell less about larger numbers, and 15 times as many people just fill a counter.
    for factor in [2, 15]:
        with open("crowded", "w") as file:
            file.write(with_one_defector(multiplied(run("--seed", seed, "show").stdout, factor)))
        assert legal_maps("--kingdom", "crowded") == total, (seed, factor)

# In thousands, a kingdom has the same answers, and `count` reports the same nodes and memory.
small = twice_as_wide(run("--seed", "13", "show").stdout)
census = multiplied(small, 1000)
count, best = run_on(census, "count"), run_on(census, "--memory", "128", "best")
assert "Legal maps  110,755,202,931\n" in count and "Most seats  5 of 7\n" in best, (count, best)
assert count == run_on(small, "count").replace("13 to 17", "13000 to 17000"), count
assert best.replace("000", "") == run_on(small, "best"), best
assert run_on(census, "--seed", "1", "odds") == run_on(small, "--seed", "1", "odds")

refused = run("--seed", "1", "--memory", "32", "count")
assert refused.returncode == 1 and "memory budget of 32 MiB" in refused.stderr, refused
