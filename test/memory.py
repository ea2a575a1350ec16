#!/usr/bin/env python3
"""Checks that the built program, $PROGRAM, really stays within its memory budget.

Each kingdom spends its budget on something else: links, nodes, the reduced diagram or sheer length.
"""
import itertools
import re

from harness import Game, attempt, grid, kingdom_file

# What the budget doesn't cover, in MiB: the program, and each core's partly used huge pages. The
# cores are fixed so that this is the same on any machine.
ALLOWANCE = 32
CORES = 4

# Finishes a blank map, paints, moves, erases, opens both pages, asks for the best, takes a hint and
# finishes that.
EVERY_KEY = "fu \x1b[C2\x1b[1;2Cxo\r?\rbchf"


def check_peak(ending, arguments, budget):
    print(f"{arguments:64}{ending.peak_mib:6} MiB")
    assert ending.peak_mib <= budget + ALLOWANCE, f"{arguments} took {ending.peak_mib} MiB"


def within(kingdom, budget, command):
    """Returns what the program printed, or None if it refused for lack of memory."""
    arguments = f"{kingdom} --memory {budget} --samples 2000 {command}"
    ending = attempt(arguments, CORES)
    check_peak(ending, arguments, budget)
    if ending.exit_code == 0:
        return ending.stdout
    assert ending.exit_code == 1 and f"budget of {budget} MiB" in ending.stderr, ending
    return None


def play(kingdom, budget, keys):
    """Presses these keys in a game, and then quits."""
    arguments = f"{kingdom} --memory {budget} --samples 2000"
    game = Game(arguments, CORES)
    game.press(keys)
    check_peak(game.quit(), f"{arguments} play", budget)


# A refusal has to come before the memory is taken.
for kingdom in [grid(6, 12, 8, "7 to 11"), grid(7, 8, 4, "0 to 56")]:
    for budget in [64, 256, 512]:
        assert within(kingdom, budget, "count") is None

# The least budget that a kingdom is counted in leaves the least slack.
for kingdom in [
    "--seed 5",
    grid(7, 7, 7, "6 to 8"),
    grid(1, 100_000, 2, "0 to 0", "0:0"),
    grid(2, 40_000, 2, "0 to 0", "0:0"),
]:
    least = int(re.search(r"Memory +(\d+)", within(kingdom, 1024, "count"))[1])
    assert within(kingdom, least, "count") is not None
    assert within(kingdom, least - 1, "count") is None
    assert within(kingdom, least, "odds") is not None
    play(kingdom, least, EVERY_KEY)

# The search for a best map gets what the diagram leaves. Each `b` here may need a search of its own.
for kingdom in ["--seed 5", grid(7, 7, 7, "7 to 7")]:
    least = next(budget for budget in range(64, 256, 16) if within(kingdom, budget, "best"))
    assert least > 64
    play(kingdom, least, " \x1b[C b2 bhfbh")

# It's refused in any case, but reading it mustn't take the memory first.
assert within(grid(1, 2_000_000, 2, "0 to 0", "0:0"), 1, "count") is None

# Whatever a file is made of, and however long it is, it's either read within the budget or refused.
for name, piece in {
    "parishes": "|0:0" * 1000 + "|\n",
    "bricks": "|0:0" * 1000 + "|\n  " + "|0:0" * 1000 + "|\n",
    "rows": "|0:0|\n",
    "water": "||\n",
    "padding": "|0:0".ljust(4000) + "|\n",
    "blanks": "\n",
}.items():
    block = piece * (8192 // len(piece))
    for megabytes in [1, 2, 3, 4, 6, 24]:
        blocks = itertools.repeat(block, megabytes * 1_000_000 // len(block))
        drawing = itertools.chain(["districts 2\npeople 0 to 0\n|0:0|\n"], blocks)
        shown = within(kingdom_file(drawing, name), 256, "show")
        assert megabytes > 1 or shown is not None
