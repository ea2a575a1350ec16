#!/usr/bin/env python3
"""Holds `b` down in the built program, $PROGRAM, where each answer would take a long search."""
from harness import Game


def seconds_for(keys):
    """Presses these keys in kingdom 5, and returns the processor time that the whole game took."""
    game = Game("--seed 5 --samples 100")
    game.press(keys)
    game.wait_for("With these borders")
    return game.quit().processor_seconds


# The first two parishes are painted as 1 and 2.
once, held = (seconds_for(" \x1b[C2 " + "b" * presses) for presses in [1, 30])
print(f"one press takes {once:.1f} s, and thirty take {held:.1f} s")
assert held < 2 * once
