#!/usr/bin/env python3
"""Times the built program, $PROGRAM, on its heaviest work, and checks that its answers haven't moved.

A seed fixes the random maps, so all that the program prints can be compared. The digests are of the
counts and samples of the first, plain version of the program. An argument says how many times to run each load.
"""
import fcntl
import hashlib
import os
import pty
import re
import struct
import subprocess
import sys
import termios
import time

PROGRAM = os.environ["PROGRAM"]

# A legal map of kingdom 5, so that some maps keep its borders after every stroke.
PLAN = "12233344411222233341125556644611557666661555777777"


def finish(child):
    """Waits for the program to end, and returns its peak memory in MiB."""
    _, status, usage = os.wait4(child.pid, 0)
    child.returncode = status
    assert status == 0, status
    return usage.ru_maxrss // 1024


def run(*commands):
    printed, peak = "", 0
    for command in commands:
        child = subprocess.Popen([PROGRAM, *command.split()], stdout=subprocess.PIPE, text=True)
        printed += child.stdout.read()
        peak = max(peak, finish(child))

    # What a diagram is charged depends on how it's built.
    return re.sub(r"Memory .*\n", "", printed), peak


class Screen:
    """Just enough of a terminal to follow the game's text."""

    def __init__(self, terminal):
        self.terminal, self.lines = terminal, [[" "] * 80 for _ in range(24)]
        self.row = self.column = 0

    def wait_for(self, text):
        while not any(text in "".join(line) for line in self.lines):
            self.read_frame()

    def read_frame(self):
        frame = b""
        while not frame.endswith(b"\x1b[?2026l"):
            frame += os.read(self.terminal, 1 << 16)
        for numbers, code, text in re.findall(r"\x1b\[([^a-zA-Z]*)(.)|([^\x1b]+)", frame.decode()):
            if code == "H":
                self.row, self.column = (int(number) - 1 for number in numbers.split(";"))
            self.lines[self.row][self.column : self.column + len(text)] = text
            self.column += len(text)


def places():
    """Returns the line and the column at which to click on each parish of kingdom 5."""
    rows = [line for line in run("--seed 5 show")[0].splitlines() if "|" in line]
    return [
        (4 + 3 * row, voters.end())
        for row, line in enumerate(rows)
        for voters in re.finditer(r"\d:\d", line)
    ]


def paint(order):
    terminal, tty = pty.openpty()
    fcntl.ioctl(tty, termios.TIOCSWINSZ, struct.pack("4H", 24, 80, 0, 0))
    child = subprocess.Popen([PROGRAM, "--seed", "5"], stdin=tty, stdout=tty, start_new_session=True)
    os.close(tty)
    screen, counts = Screen(terminal), ""
    screen.wait_for("Mapmaker!")
    os.write(terminal, b"\r")
    for stroke, parish in enumerate(order, 1):
        line, column = PLACES[parish]
        click = f"\x1b[<0;{column};{line}M\x1b[<0;{column};{line}m"
        os.write(terminal, f"{PLAN[parish]}{click}".encode())
        screen.wait_for(f" {50 - stroke} parish" if stroke < 50 else "A legal map!")
        counts += "".join(screen.lines[21]).strip() + "\n"
    os.write(terminal, b"q")
    try:
        while os.read(terminal, 1 << 16):
            pass
    except OSError:  # This is how Linux says that the program has closed the terminal.
        pass
    os.close(terminal)

    # PLAN is a best map, which the first version couldn't tell.
    assert counts.endswith(" No map does better.\n"), counts
    return counts.removesuffix(" No map does better.\n") + "\n", finish(child)


PLACES = places()
SEEDS = range(1, 21)
BY_DISTRICT = sorted(range(50), key=lambda parish: PLAN[parish])
FROM_THE_EAST = sorted(range(50), key=lambda parish: -PLACES[parish][1])
LOADS = [
    ("20 kingdoms' odds", "066628d6ca50", lambda: run(*(f"--seed {n} odds" for n in SEEDS))),
    ("2,000,000 samples", "297c153cca21", lambda: run("--seed 5 --samples 2000000 odds")),
    ("painting by rows", "34548b7ff947", lambda: paint(range(50))),
    ("painting by districts", "4feeee4503a0", lambda: paint(BY_DISTRICT)),
    ("painting from the east", "56495eb5fd03", lambda: paint(FROM_THE_EAST)),
    ("20 kingdoms' counts", "c35afd0598b3", lambda: run(*(f"--seed {n} count" for n in SEEDS))),
]

for name, expected, load in LOADS:
    times = []
    for _ in range(int(sys.argv[1]) if sys.argv[1:] else 1):
        start = time.monotonic()
        printed, peak = load()
        times.append(time.monotonic() - start)
        digest = hashlib.sha256(printed.encode()).hexdigest()[:12]
        assert digest == expected, f"{name} has the digest {digest}, and printed:\n{printed}"
    print(f"{name:24}{1000 * sorted(times)[len(times) // 2]:8.0f} ms{peak:6} MiB")
