#!/usr/bin/env python3
"""Edits the largest wall and block with 100 large, overlapping openings in the built program.
Each key but saving must answer within a second, and the chart must agree with the openings."""
import re
from large_design import BLOCK, CHART, NAMES, WALL, color, make_hall, needs_in, open_hall, time_keys

# Left, top, width and height. No two begin or end in the same row, which is the slowest to count.
OPENINGS = [(10 + 7 * at, 1 + 3 * at, 9000, 9000 + at) for at in range(99)] + [(0, 0, 5, WALL)]

make_hall(OPENINGS[:-1])  # The last is typed in.
editor = open_hall()
for keys, expected in [("o", "Esc"), ("5 x 10000\r", "unsaved"), ("t", "pinwheels"),
                       ("u", "Kaleidoscope"), ("O", "Cobalt"), ("u", "opening"), ("0 ", "Ivory"),
                       ("u", "Ivory")]:
    time_keys(editor, keys, expected, seconds=1)
time_keys(editor, "s", "Saved")
assert editor.finish("q")[1] == 0

chart = CHART.read_text()
rows = re.findall(r"^Row +\d+: (.*)$", chart, re.MULTILINE)
assert chart.count("\nOpening: ") == 100 and len(rows) == WALL

# Each row of the wall has a byte for each place, which is its color or GAP.
GAP = bytes([len(NAMES)])
block = [bytes(color(x, y) for x in range(BLOCK)) for y in range(BLOCK)]
expected = [0] * len(NAMES)
for y, steps in enumerate(rows):
    places = bytearray(block[y % BLOCK] * (WALL // BLOCK))
    for left, top, width, height in OPENINGS:
        if top <= y < top + height:
            places[left:left + width] = GAP * width
    gaps = [len(gap) for gap in re.findall(GAP + b"+", places)]
    assert [int(count) for count in re.findall(r"skip (\d+)", steps)] == gaps
    for index in range(len(NAMES)):
        expected[index] += places.count(index)

assert needs_in(chart) == {
    **{name: count for name, count in zip(NAMES, expected) if count}, "Total": sum(expected)}
