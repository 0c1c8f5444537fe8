"""Runs the built program on a terminal of its own, for the scripts beside this file."""
import fcntl, os, pty, select, struct, termios


class Editor:
    def __init__(self, folder):
        self.pid, self.terminal = pty.fork()
        if self.pid == 0:
            fcntl.ioctl(0, termios.TIOCSWINSZ, struct.pack("HHHH", 24, 80, 0, 0))
            os.execv(os.environ["PROGRAM"], ["mosaic", folder])
        self.first_screen = self.press("", "quit")

    def press(self, keys, expected):
        """Types the keys, waits for one word to be drawn, and returns the output so far."""
        output = b""
        os.write(self.terminal, keys.encode())
        while expected.encode() not in output:
            assert select.select([self.terminal], [], [], 30)[0], f"{keys!r} didn't show {expected}"
            output += os.read(self.terminal, 1 << 16)
        return output

    def finish(self, keys):
        """Types the keys, and returns the rest of the output and the exit code."""
        output = self.press(keys, "")
        try:
            while piece := os.read(self.terminal, 1 << 16):
                output += piece
        except OSError:  # Linux reports the end of a terminal as an error.
            pass
        status = os.waitpid(self.pid, 0)[1]
        os.close(self.terminal)
        return output, os.waitstatus_to_exitcode(status)
