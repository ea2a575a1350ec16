#!/usr/bin/env python3
"""Checks that the built program, $PROGRAM, really stays within its memory budget.

Each kingdom spends its budget on something else: links, nodes, the reduced diagram or sheer length.
"""
import fcntl
import os
import pty
import re
import struct
import subprocess
import termios

# What the budget doesn't cover, in MiB: the program, and each core's partly used huge pages. The
# cores are fixed so that this is the same on any machine.
ALLOWANCE = 32
ENVIRONMENT = {**os.environ, "STET_CORES": "4"}

# Finishes a blank map, paints, moves, erases, opens both pages, asks for the best, takes a hint and
# finishes that.
EVERY_KEY = "fu \x1b[C2\x1b[1;2Cxo\r?\rbchf"


def check_peak(child, arguments, budget):
    """Waits for the program to end."""
    _, child.returncode, usage = os.wait4(child.pid, 0)
    peak = usage.ru_maxrss // 1024
    print(f"{' '.join(arguments):64}{peak:6} MiB")
    assert peak <= budget + ALLOWANCE, f"{arguments} took {peak} MiB"


def run(kingdom, budget, command):
    """Returns what the program printed, or None if it refused for lack of memory."""
    arguments = [*kingdom, "--memory", str(budget), "--samples", "2000", command]
    child = subprocess.Popen(
        [os.environ["PROGRAM"], *arguments],
        stdout=subprocess.PIPE,
        stderr=subprocess.STDOUT,
        text=True,
        env=ENVIRONMENT,
    )
    printed = child.stdout.read()
    check_peak(child, arguments, budget)
    if child.returncode == 0:
        return printed
    assert os.WEXITSTATUS(child.returncode) == 1 and f"budget of {budget} MiB" in printed, printed
    return None


def play(kingdom, budget, keys):
    """Presses these keys in a game, and then quits."""
    arguments = [*kingdom, "--memory", str(budget), "--samples", "2000"]
    terminal, tty = pty.openpty()
    fcntl.ioctl(tty, termios.TIOCSWINSZ, struct.pack("4H", 24, 80, 0, 0))
    child = subprocess.Popen(
        [os.environ["PROGRAM"], *arguments],
        stdin=tty,
        stdout=tty,
        env=ENVIRONMENT,
        start_new_session=True,
    )
    os.close(tty)
    shown = b""
    while b"Mapmaker!" not in shown:
        shown += os.read(terminal, 1 << 16)
    os.write(terminal, f"\r{keys}q".encode())
    try:
        while os.read(terminal, 1 << 16):
            pass
    except OSError:  # This is how Linux says that the program has closed the terminal.
        pass
    os.close(terminal)
    check_peak(child, [*arguments, "play"], budget)
    assert child.returncode == 0, arguments


def grid(rows, columns, districts, people, voters="1:0"):
    name = f"{rows}x{columns}"
    with open(name, "w") as file:
        file.write(f"districts {districts}\npeople {people}\n")
        for _ in range(rows):
            # A child's peak starts at this script's own, so the script builds no long text.
            file.writelines(f"|{voters}" for _ in range(columns))
            file.write("|\n")
    return ["--kingdom", name]


# A refusal has to come before the memory is taken.
for kingdom in [grid(6, 12, 8, "7 to 11"), grid(7, 8, 4, "0 to 56")]:
    for budget in [64, 256, 512]:
        assert run(kingdom, budget, "count") is None

# The least budget that a kingdom is counted in leaves the least slack.
for kingdom in [
    ["--seed", "5"],
    grid(7, 7, 7, "6 to 8"),
    grid(1, 100_000, 2, "0 to 0", "0:0"),
    grid(2, 40_000, 2, "0 to 0", "0:0"),
]:
    least = int(re.search(r"Memory +(\d+)", run(kingdom, 1024, "count"))[1])
    assert run(kingdom, least, "count") is not None
    assert run(kingdom, least - 1, "count") is None
    assert run(kingdom, least, "odds") is not None
    play(kingdom, least, EVERY_KEY)

# The search for a best map gets what the diagram leaves. Each `b` here may need a search of its own.
for kingdom in [["--seed", "5"], grid(7, 7, 7, "7 to 7")]:
    least = next(budget for budget in range(64, 256, 16) if run(kingdom, budget, "best"))
    assert least > 64
    play(kingdom, least, " \x1b[C b2 bhfbh")

# It's refused in any case, but reading it mustn't take the memory first.
assert run(grid(1, 2_000_000, 2, "0 to 0", "0:0"), 1, "count") is None

# Whatever a file is made of, and however long it is, it's either read within the budget or refused.
for name, piece in {
    "parishes": "|0:0" * 1000 + "|\n",
    "bricks": "|0:0" * 1000 + "|\n  " + "|0:0" * 1000 + "|\n",
    "rows": "|0:0|\n",
    "water": "||\n",
    "padding": "|0:0".ljust(4000) + "|\n",
    "blanks": "\n",
}.items():
    block = piece * (8192 // len(piece))
    for megabytes in [1, 2, 3, 4, 6, 24]:
        with open(name, "w") as file:
            file.write("districts 2\npeople 0 to 0\n|0:0|\n")
            file.writelines(block for _ in range(megabytes * 1_000_000 // len(block)))
        shown = run(["--kingdom", name], 256, "show")
        assert megabytes > 1 or shown is not None
