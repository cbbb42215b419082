"""Runs the built program, $PROGRAM, on a pseudo-terminal, for the scripts in this folder."""
import fcntl
import os
import pty
import re
import select
import struct
import subprocess
import termios
import time

ROWS, COLUMNS = 24, 80
UP, RIGHT, HOME, ESCAPE, ERASE_FIELD = "\x1b[A", "\x1b[C", "\x1b[H", "\x1b", "\x15"


class Run:
    """One run of the program, in a window of its own. It writes its sheet to entries.txt."""

    def __init__(self, meet_path, folder="."):
        self.output = b""
        self.window, terminal = pty.openpty()
        fcntl.ioctl(terminal, termios.TIOCSWINSZ, struct.pack("4H", ROWS, COLUMNS, 0, 0))
        self.program = subprocess.Popen(
            [os.path.abspath(os.environ["PROGRAM"]), meet_path, "entries.txt"],
            cwd=folder,
            stdin=terminal,
            stdout=terminal,
            stderr=terminal,
            # It has to be the controlling terminal, so that closing it sends SIGHUP.
            start_new_session=True,
            preexec_fn=lambda: fcntl.ioctl(0, termios.TIOCSCTTY, 0),
        )
        os.close(terminal)

    def press(self, keys):
        os.write(self.window, keys.encode())

    def screen(self):
        """The text in the window. This follows only moves of the cursor, and the erasing of a line."""
        cells, row, column = {}, 1, 1
        output = self.output.decode(errors="ignore")
        for arguments, command, char in re.findall(r"\x1b\[([ -?]*)([@-~])|(.)", output):
            if char:
                cells[row, column] = char
                column += 1
            elif command == "H":
                row, column = map(int, arguments.split(";"))
            elif arguments + command == "2K":
                cells = {place: shown for place, shown in cells.items() if place[0] != row}
        return "\n".join("".join(cells.get((y + 1, x + 1), " ") for x in range(COLUMNS)) for y in range(ROWS))

    def wait_for(self, text, seconds=120):
        deadline = time.monotonic() + seconds
        while text not in self.screen():
            assert self._read(deadline), f"it didn't show {text!r}, and ended with {self.output[-2000:]}"

    def watch(self, seconds):
        """Takes the program's output as a terminal would, for this long or until it ends."""
        deadline = time.monotonic() + seconds
        while self._read(deadline):
            pass

    def wait_for_exit(self, seconds=120):
        """Returns the exit code, or minus the signal that ended the program."""
        self.watch(seconds)  # It can't end while the terminal's buffer is full.
        status = self.program.wait(seconds)
        os.close(self.window)
        return status

    def close_window(self):
        """Returns the same as wait_for_exit, however long the program takes to end."""
        os.close(self.window)
        return self.program.wait()

    def _read(self, deadline):
        """Returns whether any more output came in time."""
        left = deadline - time.monotonic()
        if left <= 0 or not select.select([self.window], [], [], left)[0]:
            return False
        try:
            arrived = os.read(self.window, 4096)
        except OSError:
            return False  # On Linux, this is how a read says that the program has closed the terminal.
        self.output += arrived
        return bool(arrived)
