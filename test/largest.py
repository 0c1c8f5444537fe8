#!/usr/bin/env python3
"""Edits and saves the largest wall and block in the built program, checks the chart, and
opens it again with a draft."""
import fcntl, json, os, pty, re, select, struct, termios, time

WALL, BLOCK = 10_000, 1000
NAMES = "Ivory Cobalt Turquoise Terracotta Gold Charcoal Emerald Garnet Sky Plum".split()


def color(x, y):
    return 1 + (x // 8 + y // 8) % 9


# One eighth of the block is painted, so that the kaleidoscope fills all of it.
os.mkdir("hall")
with open("hall/design.json", "w") as file:
    json.dump({
        "wall": {"width": WALL, "height": WALL},
        "block": {"width": BLOCK, "height": BLOCK},
        "symmetry": "kaleidoscope",
        "palette": {"swatches": [{"name": name, "shade": "#808080"} for name in NAMES]},
        "allowance": 10,
        "strokes": [{"cell": {"x": x, "y": y}, "color": color(x, y)}
                    for y in range(BLOCK // 2) for x in range(y + 1)],
    }, file)


def start():
    global child, terminal
    child, terminal = pty.fork()
    if child == 0:
        fcntl.ioctl(0, termios.TIOCSWINSZ, struct.pack("HHHH", 50, 200, 0, 0))
        os.execv(os.environ["PROGRAM"], ["mosaic", "hall"])


def press(keys, expected):
    """Types the keys, and waits for one word to be drawn."""
    started, output = time.monotonic(), b""
    os.write(terminal, keys.encode())
    while expected.encode() not in output:
        assert select.select([terminal], [], [], 60)[0], f"{keys!r} didn't show {expected}"
        output += os.read(terminal, 1 << 16)
    print(f"{keys!r}: {time.monotonic() - started:.3f} s")
    return output


def finish(keys):
    """Types the keys that end the editor, and returns its exit code."""
    os.write(terminal, keys.encode())
    try:
        while os.read(terminal, 1 << 16):
            pass
    except OSError:  # Linux reports the end of a terminal as an error.
        pass
    return os.waitstatus_to_exitcode(os.waitpid(child, 0)[1])


start()
press("", "100,000,000")
press("t", "pinwheels")
press("u", "Kaleidoscope")
press("0 ", "unsaved")
press("s", "Saved")
press("1 ", "unsaved")
assert finish("\x03") == 130

expected = dict.fromkeys(NAMES, 0)
for y in range(BLOCK):
    for x in range(BLOCK):
        folded = (min(x, BLOCK - 1 - x), min(y, BLOCK - 1 - y))
        expected[NAMES[0 if folded == (0, 0) else color(*folded)]] += (WALL // BLOCK) ** 2

with open("hall/setting-chart.txt") as file:
    chart = file.read()
listed = re.findall(r"^(\w+) +([\d,]+) +[\d,]+ +[\d,]+$", chart, re.MULTILINE)
assert {name: int(need.replace(",", "")) for name, need in listed} == {**expected, "Total": WALL**2}
head, first_repeat, later = chart.rsplit("\n\n", 2)
steps = [line.partition(": ")[2] for line in first_repeat.splitlines()]
assert len(steps) == BLOCK
assert later == "".join(f"Rows {top + 1} to {top + BLOCK}: as rows 1 to {BLOCK}\n"
                        for top in range(BLOCK, WALL, BLOCK))

# Earlier versions spelled out every row, and had no instruction for "as".
older = head.rpartition("\n")[0] + "\n" + "".join(
    "\n" * (y % BLOCK == 0) + f"Row {y + 1:5}: {steps[y % BLOCK]}\n" for y in range(WALL))

# The whole chart is checked on opening, down to its last tile. The keys are the last line drawn.
for text, is_stale in [(chart, False), (chart[:-2] + "?\n", True),
                       (older, False), (older[:-2] + "?\n", True)]:
    with open("hall/setting-chart.txt", "w") as file:
        file.write(text)
    start()
    screen = press("", "quit")
    assert b"hadn't" in screen and (b"date" in screen) == is_stale
    assert finish("\x03") == 130
