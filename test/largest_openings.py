#!/usr/bin/env python3
"""Edits the largest wall and block with 100 large, overlapping openings in the built program.
Each key but saving must answer within a second, and the chart must agree with the openings."""
import fcntl, json, os, pty, re, select, struct, termios, time

WALL, BLOCK = 10_000, 1000
END_OF_FRAME = b"\x1b[?2026l"
NAMES = "Ivory Cobalt Turquoise Terracotta Gold Charcoal Emerald Garnet Sky Plum".split()

# Left, top, width and height. No two begin or end in the same row, which is the slowest to count.
OPENINGS = [(10 + 7 * at, 1 + 3 * at, 9000, 9000 + at) for at in range(99)] + [(0, 0, 5, WALL)]


def color(x, y):
    """The kaleidoscope folds the block into one eighth, all of which is painted."""
    return 1 + (min(x, BLOCK - 1 - x) // 8 + min(y, BLOCK - 1 - y) // 8) % 9


os.mkdir("hall")
with open("hall/design.json", "w") as file:
    json.dump({
        "wall": {"width": WALL, "height": WALL},
        "block": {"width": BLOCK, "height": BLOCK},
        "symmetry": "kaleidoscope",
        "palette": {"swatches": [{"name": name, "shade": "#808080"} for name in NAMES]},
        "allowance": 10,
        "strokes": [{"cell": {"x": x, "y": y}, "color": color(x, y)}
                    for y in range(BLOCK // 2) for x in range(y + 1)],
        "openings": [{"top_left": {"x": x, "y": y}, "width": width, "height": height}
                     for x, y, width, height in OPENINGS[:-1]],
    }, file)

child, terminal = pty.fork()
if child == 0:
    fcntl.ioctl(0, termios.TIOCSWINSZ, struct.pack("HHHH", 50, 200, 0, 0))
    os.execv(os.environ["PROGRAM"], ["mosaic", "hall"])


def press(keys, expected, seconds=1):
    """Types the keys, and waits for the end of a frame that draws this word."""
    started, output = time.monotonic(), b""
    os.write(terminal, keys.encode())
    while END_OF_FRAME not in output.partition(expected.encode())[2]:
        assert select.select([terminal], [], [], 60)[0], f"{keys!r} didn't show {expected}"
        output += os.read(terminal, 1 << 16)
    took = time.monotonic() - started
    print(f"{keys!r}: {took:.3f} s")
    assert took < seconds, f"{keys!r} took {took:.3f} s"


press("", "quit", seconds=60)
press("o", "Esc")
press("5 x 10000\r", "unsaved")
press("t", "pinwheels")
press("u", "Kaleidoscope")
press("O", "Cobalt")
press("u", "opening")
press("0 ", "Ivory")
press("u", "Ivory")
press("s", "Saved", seconds=60)
os.write(terminal, b"q")
try:
    while os.read(terminal, 1 << 16):
        pass
except OSError:  # Linux reports the end of a terminal as an error.
    pass
assert os.waitpid(child, 0)[1] == 0

with open("hall/setting-chart.txt") as file:
    chart = file.read()
rows = re.findall(r"^Row +\d+: (.*)$", chart, re.MULTILINE)
assert chart.count("\nOpening: ") == 100 and len(rows) == WALL

# Each row of the wall has a byte for each place, which is its color or GAP.
GAP = bytes([len(NAMES)])
block = [bytes(color(x, y) for x in range(BLOCK)) for y in range(BLOCK)]
expected = [0] * len(NAMES)
for y, steps in enumerate(rows):
    places = bytearray(block[y % BLOCK] * (WALL // BLOCK))
    for left, top, width, height in OPENINGS:
        if top <= y < top + height:
            places[left:left + width] = GAP * width
    gaps = [len(gap) for gap in re.findall(GAP + b"+", places)]
    assert [int(count) for count in re.findall(r"skip (\d+)", steps)] == gaps
    for index in range(len(NAMES)):
        expected[index] += places.count(index)

listed = re.findall(r"^(\w+) +([\d,]+) +[\d,]+ +[\d,]+$", chart, re.MULTILINE)
assert {name: int(need.replace(",", "")) for name, need in listed} == {
    **{name: count for name, count in zip(NAMES, expected) if count}, "Total": sum(expected)}
