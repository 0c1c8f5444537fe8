"""Runs the built program on a terminal of its own, for the scripts beside this file."""
import fcntl, os, select, signal, struct, termios

END_OF_FRAME = b"\x1b[?2026l"


def run_program(folder):
    os.execv(os.environ["PROGRAM"], ["mosaic", folder])


def run_as_job(folder):
    """Stands in for a shell, without which Ctrl-Z stops nothing."""
    if os.fork() == 0:
        os.setpgid(0, 0)
        signal.signal(signal.SIGTTOU, signal.SIG_IGN)
        os.tcsetpgrp(0, os.getpid())
        for kind in signal.SIGTTOU, signal.SIGTSTP, signal.SIGHUP, signal.SIGINT:
            signal.signal(kind, signal.SIG_DFL)
        run_program(folder)
    code = os.waitstatus_to_exitcode(os.wait()[1])
    os._exit(code if code >= 0 else 128 - code)


class Editor:
    def __init__(self, folder, columns=80, rows=24, run=run_as_job):
        self.terminal, device = os.openpty()
        self.device_name = os.ttyname(device)
        fcntl.ioctl(device, termios.TIOCSWINSZ, struct.pack("HHHH", rows, columns, 0, 0))
        self.child = os.fork()
        if self.child == 0:
            os.close(self.terminal)
            os.login_tty(device)
            run(folder)
        os.close(device)
        self.first_screen = self.press("", "quit")  # The keys are the last line that's drawn.
        self.pid = os.tcgetpgrp(self.terminal)

    def press(self, keys, expected, whole_frame=False):
        """Types the keys, waits for one word to be drawn, and returns the output so far."""
        output, word, ending = b"", expected.encode(), END_OF_FRAME if whole_frame else b""
        os.write(self.terminal, keys.encode())
        while word not in output or ending not in output[output.index(word):]:
            assert select.select([self.terminal], [], [], 30)[0], f"{keys!r} didn't show {expected}"
            output += os.read(self.terminal, 1 << 16)
        return output

    def finish(self, keys):
        """Types the keys, and returns the rest of the output and the exit code."""
        output = self.press(keys, "")
        try:
            while piece := os.read(self.terminal, 1 << 16):
                output += piece
        except OSError:  # Linux reports the end of a terminal as an error.
            pass
        code = self.wait()
        os.close(self.terminal)
        return output, code

    def wait(self):
        """Waits for the editor to end, and returns its exit code."""
        return os.waitstatus_to_exitcode(os.waitpid(self.child, 0)[1])
