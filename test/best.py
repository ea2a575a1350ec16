#!/usr/bin/env python3
"""Checks the best maps that the built program, $PROGRAM, finds for invented kingdoms."""
import re
from concurrent.futures import ThreadPoolExecutor

from harness import kingdom_file, run


def cells(printed):
    """Returns what each parish says, by its row and the columns of its walls."""
    rows = [line for line in printed.splitlines() if "|" in line]
    return {
        (row, *cell.span()): cell[1]
        for row, line in enumerate(rows)
        for cell in re.finditer(r"\|([\d:]+) *", line)
    }


def touch(a, b):
    if a[0] == b[0]:
        return a[2] == b[1] or b[2] == a[1]
    return abs(a[0] - b[0]) == 1 and a[1] < b[2] and b[1] < a[2]


def is_connected(parishes):
    reached = parishes[:1]
    for parish in reached:
        reached += [other for other in parishes if touch(parish, other) and other not in reached]
    return len(reached) == len(parishes)


def check(seed):
    expected = 4 if seed in (10, 31, 38) else 5
    printed = run(f"--seed {seed} best", cores=1).stdout
    assert printed.startswith(f"Kingdom {seed}\nMost seats  {expected} of 7\n"), printed

    voters, plan = cells(run(f"--seed {seed} show").stdout), cells(printed)
    assert plan.keys() == voters.keys(), printed
    assert "".join(dict.fromkeys(plan.values())) == "1234567", printed
    for district in "1234567":
        members = [parish for parish in plan if plan[parish] == district]
        roses, thistles = (sum(int(voters[p].split(":")[side]) for p in members) for side in (0, 1))
        winner = "Rose" if roses > thistles else "tied" if roses == thistles else "Thistle"
        assert is_connected(members) and 13 <= roses + thistles <= 17, printed
        assert f"District {district}  {roses}:{thistles}  {winner}\n" in printed, printed
    assert printed.count("Rose") == expected, printed
    return printed


with ThreadPoolExecutor(4) as pool:
    bests = dict(zip(range(1, 41), pool.map(check, range(1, 41))))

# A kingdom always gives the same one of its best maps.
kingdom = kingdom_file(run("--seed 5 show").stdout)
for options, cores in [("--seed 1 --samples 1", 2), ("--seed 2 --memory 200", 4)]:
    assert cells(run(f"{kingdom} {options} best", cores).stdout) == cells(bests[5]), options
