"""Runs the built program on a terminal of its own, for the scripts beside this file."""
import fcntl, os, select, signal, struct, termios


def run_as_job(folder):
    """Stands in for a shell, without which Ctrl-Z stops nothing."""
    fcntl.ioctl(0, termios.TIOCSWINSZ, struct.pack("HHHH", 24, 80, 0, 0))
    if os.fork() == 0:
        os.setpgid(0, 0)
        signal.signal(signal.SIGTTOU, signal.SIG_IGN)
        os.tcsetpgrp(0, os.getpid())
        for kind in signal.SIGTTOU, signal.SIGTSTP, signal.SIGHUP, signal.SIGINT:
            signal.signal(kind, signal.SIG_DFL)
        os.execv(os.environ["PROGRAM"], ["mosaic", folder])
    code = os.waitstatus_to_exitcode(os.wait()[1])
    os._exit(code if code >= 0 else 128 - code)


class Editor:
    def __init__(self, folder):
        self.terminal, device = os.openpty()
        self.device_name = os.ttyname(device)
        self.shell = os.fork()
        if self.shell == 0:
            os.close(self.terminal)
            os.login_tty(device)
            run_as_job(folder)
        os.close(device)
        self.first_screen = self.press("", "quit")
        self.pid = os.tcgetpgrp(self.terminal)

    def press(self, keys, expected):
        """Types the keys, waits for one word to be drawn, and returns the output so far."""
        output = b""
        os.write(self.terminal, keys.encode())
        while expected.encode() not in output:
            assert select.select([self.terminal], [], [], 30)[0], f"{keys!r} didn't show {expected}"
            output += os.read(self.terminal, 1 << 16)
        return output

    def finish(self, keys):
        """Types the keys, and returns the rest of the output and the exit code."""
        output = self.press(keys, "")
        try:
            while piece := os.read(self.terminal, 1 << 16):
                output += piece
        except OSError:  # Linux reports the end of a terminal as an error.
            pass
        status = os.waitpid(self.shell, 0)[1]
        os.close(self.terminal)
        return output, os.waitstatus_to_exitcode(status)
