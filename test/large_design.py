"""The largest wall and block, fully painted, for the scripts that time the editor on it."""
import json, os, re, time
from pathlib import Path
from editor import Editor

WALL, BLOCK = 10_000, 1000
NAMES = "Ivory Cobalt Turquoise Terracotta Gold Charcoal Emerald Garnet Sky Plum".split()
CHART = Path("hall/setting-chart.txt")


def folded(x, y):
    """Where the kaleidoscope's mirrors take a cell, in the top left quarter of the block."""
    return min(x, BLOCK - 1 - x), min(y, BLOCK - 1 - y)


def color(x, y):
    x, y = folded(x, y)
    return 1 + (x // 8 + y // 8) % 9


def make_hall(openings=()):
    """Paints one eighth of the block, which the kaleidoscope spreads over all of it. An opening is
    its left, top, width and height."""
    design = {
        "wall": {"width": WALL, "height": WALL},
        "block": {"width": BLOCK, "height": BLOCK},
        "symmetry": "kaleidoscope",
        "palette": {"swatches": [{"name": name, "shade": "#808080"} for name in NAMES]},
        "allowance": 10,
        "strokes": [{"cell": {"x": x, "y": y}, "color": color(x, y)}
                    for y in range(BLOCK // 2) for x in range(y + 1)],
    }
    if openings:
        design["openings"] = [{"top_left": {"x": x, "y": y}, "width": width, "height": height}
                              for x, y, width, height in openings]
    os.mkdir("hall")
    Path("hall/design.json").write_text(json.dumps(design))


def open_hall():
    started = time.monotonic()
    editor = Editor("hall", columns=200, rows=50)
    print(f"opening: {time.monotonic() - started:.3f} s")
    return editor


def time_keys(editor, keys, expected, seconds=60):
    """Types the keys, and waits for the end of a frame that draws this word."""
    started = time.monotonic()
    editor.press(keys, expected, whole_frame=True)
    took = time.monotonic() - started
    print(f"{keys!r}: {took:.3f} s")
    assert took < seconds, f"{keys!r} took {took:.3f} s"


def needs_in(chart):
    """The number under Need on each line of the order, including the total."""
    listed = re.findall(r"^(\w+) +([\d,]+) +[\d,]+ +[\d,]+$", chart, re.MULTILINE)
    return {name: int(need.replace(",", "")) for name, need in listed}
