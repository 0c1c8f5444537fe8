#!/usr/bin/env python3
"""Moves another design into the folder while the built program writes a large wall's chart."""
import json, os, signal
from pathlib import Path
from editor import Editor

signal.alarm(120)
assert Editor("other").finish("w120 x 48\rjj4 sq")[1] == 0
other = Path("other/design.json").read_bytes()

os.mkdir("hall")
Path("hall/design.json").write_text(json.dumps({
    **json.loads(other),
    "wall": {"width": 10_000, "height": 10_000},
    "block": {"width": 1000, "height": 1000},
    "strokes": [{"cell": {"x": at * 37 % 1000, "y": at // 50}, "color": 1 + at % 9}
                for at in range(50_000)],
    "openings": [{"top_left": {"x": 100 * at, "y": 100 * at}, "width": 3, "height": 3}
                 for at in range(100)],
}))
chart = Path("hall/setting-chart.txt")
assert Editor("hall").finish("sq")[1] == 0

for allowance, name in [(20, "design.json"), (21, "draft.json")]:
    old_chart = chart.read_bytes()
    Path("arriving.json").write_bytes(other)
    editor = Editor("hall")
    editor.press(f"a{allowance}\rs", "")
    while not os.path.exists("hall/.chart.staged"):
        pass
    os.rename("arriving.json", f"hall/{name}")

    assert b"Not saved" in editor.press("", " saved:")
    assert Path("hall", name).read_bytes() == other and chart.read_bytes() == old_chart
    assert set(os.listdir("hall")) == {name, "design.json", chart.name}
    editor.press("q", "changes?")
    os.rename(f"hall/{name}", "kept.json")
    assert editor.finish("s")[1] == 0
    assert json.loads(Path("hall/design.json").read_text())["allowance"] == allowance
