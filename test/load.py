#!/usr/bin/env python3
"""Times the built program, $PROGRAM, on its heaviest work, and checks that its answers haven't moved.

A seed fixes the random maps, so all that the program prints can be compared. The digests are of the
counts and samples of the first, plain version of the program. An argument says how many times to run each load.
"""
import hashlib
import re
import sys
import time

from harness import Game, run

# A legal map of kingdom 5, so that some maps keep its borders after every stroke.
PLAN = "12233344411222233341125556644611557666661555777777"


def run_all(*commands):
    """Returns all that these commands print, and their peak memory in MiB."""
    endings = [run(command) for command in commands]
    printed = "".join(ending.stdout for ending in endings)

    # What a diagram is charged depends on how it's built.
    return re.sub(r"Memory .*\n", "", printed), max(ending.peak_mib for ending in endings)


def places():
    """Returns the line and the column at which to click on each parish of kingdom 5."""
    rows = [line for line in run("--seed 5 show").stdout.splitlines() if "|" in line]
    return [
        (4 + 3 * row, voters.end())
        for row, line in enumerate(rows)
        for voters in re.finditer(r"\d:\d", line)
    ]


def paint(order):
    game, counts = Game("--seed 5"), ""
    for stroke, parish in enumerate(order, 1):
        line, column = PLACES[parish]
        click = f"\x1b[<0;{column};{line}M\x1b[<0;{column};{line}m"
        game.press(f"{PLAN[parish]}{click}")
        game.wait_for(f" {50 - stroke} parish" if stroke < 50 else "A legal map!")
        counts += game.line(21).strip() + "\n"
    peak = game.quit().peak_mib

    # PLAN is a best map, which the first version couldn't tell.
    assert counts.endswith(" No map does better.\n"), counts
    return counts.removesuffix(" No map does better.\n") + "\n", peak


PLACES = places()
SEEDS = range(1, 21)
BY_DISTRICT = sorted(range(50), key=lambda parish: PLAN[parish])
FROM_THE_EAST = sorted(range(50), key=lambda parish: -PLACES[parish][1])
LOADS = [
    ("20 kingdoms' odds", "066628d6ca50", lambda: run_all(*(f"--seed {n} odds" for n in SEEDS))),
    ("2,000,000 samples", "297c153cca21", lambda: run_all("--seed 5 --samples 2000000 odds")),
    ("painting by rows", "34548b7ff947", lambda: paint(range(50))),
    ("painting by districts", "4feeee4503a0", lambda: paint(BY_DISTRICT)),
    ("painting from the east", "56495eb5fd03", lambda: paint(FROM_THE_EAST)),
    ("20 kingdoms' counts", "c35afd0598b3", lambda: run_all(*(f"--seed {n} count" for n in SEEDS))),
]

for name, expected, load in LOADS:
    times = []
    for _ in range(int(sys.argv[1]) if sys.argv[1:] else 1):
        start = time.monotonic()
        printed, peak = load()
        times.append(time.monotonic() - start)
        digest = hashlib.sha256(printed.encode()).hexdigest()[:12]
        assert digest == expected, f"{name} has the digest {digest}, and printed:\n{printed}"
    print(f"{name:24}{1000 * sorted(times)[len(times) // 2]:8.0f} ms{peak:6} MiB")
