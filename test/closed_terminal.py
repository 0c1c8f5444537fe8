#!/usr/bin/env python3
"""Closes the terminal under the built program, which must keep the unsaved paint as a draft."""
import fcntl, json, os, pty, select, signal, struct, termios

signal.alarm(60)
child, terminal = pty.fork()
if child == 0:
    fcntl.ioctl(0, termios.TIOCSWINSZ, struct.pack("HHHH", 24, 80, 0, 0))
    os.execv(os.environ["PROGRAM"], ["mosaic", "hall"])


def press(keys, expected):
    """Types the keys, and waits for one word to be drawn."""
    output = b""
    os.write(terminal, keys.encode())
    while expected.encode() not in output:
        assert select.select([terminal], [], [], 20)[0], f"{keys!r} didn't show {expected}"
        output += os.read(terminal, 1 << 16)


press("", "Kaleidoscope")
press("l4 ", "unsaved")
os.close(terminal)
assert os.waitpid(child, 0)[1] != 0

assert os.listdir("hall") == ["draft.json"]
with open("hall/draft.json") as file:
    assert json.load(file)["strokes"] == [{"cell": {"x": 1, "y": 0}, "color": 4}]
