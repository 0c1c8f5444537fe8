#!/usr/bin/env python3
"""Edits and saves the largest wall and block in the built program, checks the chart, and
opens it again with a draft."""
from large_design import (BLOCK, CHART, NAMES, WALL, color, folded, make_hall, needs_in, open_hall,
                          time_keys)

make_hall()
editor = open_hall()
assert b"100,000,000" in editor.first_screen
time_keys(editor, "t", "pinwheels")
time_keys(editor, "u", "Kaleidoscope")
time_keys(editor, "0 ", "unsaved")
time_keys(editor, "s", "Saved")
time_keys(editor, "1 ", "unsaved")
assert editor.finish("\x03")[1] == 130

# The block's corners were painted with the ground before the save.
expected = dict.fromkeys(NAMES, 0)
for y in range(BLOCK):
    for x in range(BLOCK):
        expected[NAMES[0 if folded(x, y) == (0, 0) else color(x, y)]] += (WALL // BLOCK) ** 2

chart = CHART.read_text()
assert needs_in(chart) == {**expected, "Total": WALL**2}
head, first_repeat, later = chart.rsplit("\n\n", 2)
steps = [line.partition(": ")[2] for line in first_repeat.splitlines()]
assert len(steps) == BLOCK
assert later == "".join(f"Rows {top + 1} to {top + BLOCK}: as rows 1 to {BLOCK}\n"
                        for top in range(BLOCK, WALL, BLOCK))

# Earlier versions spelled out every row, and had no instruction for "as".
older = head.rpartition("\n")[0] + "\n" + "".join(
    "\n" * (y % BLOCK == 0) + f"Row {y + 1:5}: {steps[y % BLOCK]}\n" for y in range(WALL))

# The whole chart is checked on opening, down to its last tile.
for text, is_stale in [(chart, False), (chart[:-2] + "?\n", True),
                       (older, False), (older[:-2] + "?\n", True)]:
    CHART.write_text(text)
    editor = open_hall()
    assert b"hadn't" in editor.first_screen and (b"date" in editor.first_screen) == is_stale
    assert editor.finish("\x03")[1] == 130
