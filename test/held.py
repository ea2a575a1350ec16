#!/usr/bin/env python3
"""Holds `b` down in the built program, $PROGRAM, where each answer would take a long search."""
import fcntl
import os
import pty
import struct
import subprocess
import termios


def seconds_for(keys):
    """Presses these keys in kingdom 5, and returns the processor time that the whole game took."""
    terminal, tty = pty.openpty()
    fcntl.ioctl(tty, termios.TIOCSWINSZ, struct.pack("4H", 24, 80, 0, 0))
    command = [os.environ["PROGRAM"], "--seed", "5", "--samples", "100"]
    child = subprocess.Popen(command, stdin=tty, stdout=tty, start_new_session=True)
    os.close(tty)
    for pressed, awaited in [("", b"Mapmaker!"), (f"\r{keys}", b"With these borders")]:
        os.write(terminal, pressed.encode())
        shown = b""
        while awaited not in shown:
            shown += os.read(terminal, 1 << 16)
    os.write(terminal, b"q")
    try:
        while os.read(terminal, 1 << 16):
            pass
    except OSError:  # This is how Linux says that the program has closed the terminal.
        pass
    os.close(terminal)
    _, child.returncode, usage = os.wait4(child.pid, 0)
    assert child.returncode == 0, keys
    return usage.ru_utime + usage.ru_stime


# The first two parishes are painted as 1 and 2.
once, held = (seconds_for(" \x1b[C2 " + "b" * presses) for presses in [1, 30])
print(f"one press takes {once:.1f} s, and thirty take {held:.1f} s")
assert held < 2 * once
