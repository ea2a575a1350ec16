"""How the scripts write kingdoms, and run and play the built program, $PROGRAM."""
import fcntl
import os
import pty
import re
import struct
import subprocess
import termios
import threading
from dataclasses import dataclass

COLUMNS, LINES = 80, 24


def kingdom_file(drawing, name="kingdom"):
    """Saves a drawing, which is a text or a sequence of its pieces. Returns the option that reads it."""
    with open(name, "w") as file:
        file.writelines([drawing] if isinstance(drawing, str) else drawing)
    return f"--kingdom {name}"


def grid(rows, columns, districts, people, voters="1:0"):
    """Saves a kingdom whose parishes are all alike, and returns the option that reads it."""

    # A child's peak memory starts at the script's own, so this builds no long text.
    def pieces():
        yield f"districts {districts}\npeople {people}\n"
        for _ in range(rows):
            yield from (f"|{voters}" for _ in range(columns))
            yield "|\n"

    return kingdom_file(pieces(), f"{rows}x{columns}")


@dataclass
class Ending:
    exit_code: int
    peak_mib: int
    processor_seconds: float
    stdout: str = ""
    stderr: str = ""


def _start(arguments, cores, **options):
    environment = {**os.environ, "STET_CORES": str(cores)} if cores else None
    return subprocess.Popen([os.environ["PROGRAM"], *arguments.split()], env=environment, **options)


def _wait(child, *printed):
    _, status, usage = os.wait4(child.pid, 0)
    child.returncode = os.waitstatus_to_exitcode(status)
    return Ending(child.returncode, usage.ru_maxrss // 1024, usage.ru_utime + usage.ru_stime, *printed)


def attempt(arguments, cores=None, timeout=None):
    """Runs a command, and returns how it ended. It's killed after `timeout` seconds, if that's given."""
    child = _start(arguments, cores, stdout=subprocess.PIPE, stderr=subprocess.PIPE, text=True)
    timer = threading.Timer(timeout, child.kill)
    if timeout:
        timer.start()
    with child.stdout, child.stderr:
        printed = child.stdout.read(), child.stderr.read()
    timer.cancel()
    return _wait(child, *printed)


def run(arguments, cores=None, timeout=None):
    """The same, for a command that has to succeed."""
    ending = attempt(arguments, cores, timeout)
    assert ending.exit_code == 0, f"{arguments} exited with {ending.exit_code}: {ending.stderr}"
    return ending


def legal_maps(kingdom):
    printed = run(f"{kingdom} count").stdout
    return int(re.search(r"(?m)^Legal maps  (\d{1,3}(,\d{3})*)$", printed)[1].replace(",", ""))


class Game:
    """A game that has been opened as far as its map, on just enough of a terminal to follow its text."""

    def __init__(self, arguments, cores=None):
        self.terminal, tty = pty.openpty()
        fcntl.ioctl(tty, termios.TIOCSWINSZ, struct.pack("4H", LINES, COLUMNS, 0, 0))
        self.child = _start(arguments, cores, stdin=tty, stdout=tty, start_new_session=True)
        os.close(tty)
        self.cells = [[" "] * COLUMNS for _ in range(LINES)]
        self.row = self.column = 0
        self.wait_for("Mapmaker!")
        self.press("\r")

    def press(self, keys):
        os.write(self.terminal, keys.encode())

    def line(self, number):
        return "".join(self.cells[number])

    def wait_for(self, text):
        while not any(text in self.line(number) for number in range(LINES)):
            self._read_frame()

    def _read_frame(self):
        frame = b""
        while not frame.endswith(b"\x1b[?2026l"):
            frame += os.read(self.terminal, 1 << 16)
        for numbers, code, text in re.findall(r"\x1b\[([^a-zA-Z]*)(.)|([^\x1b]+)", frame.decode()):
            if code == "H":
                self.row, self.column = (int(number) - 1 for number in numbers.split(";"))
            self.cells[self.row][self.column : self.column + len(text)] = text
            self.column += len(text)

    def quit(self):
        """Returns how the game ended, which has to be in success."""
        self.press("q")

        # It can't end while the terminal's buffer is full.
        try:
            while os.read(self.terminal, 1 << 16):
                pass
        except OSError:  # This is how Linux says that the program has closed the terminal.
            pass
        os.close(self.terminal)
        ending = _wait(self.child)
        assert ending.exit_code == 0, f"{self.child.args} exited with {ending.exit_code}"
        return ending
