#!/usr/bin/env python3
"""Lays out the built program's charts with ICU, which follows Unicode's rules for direction."""
import ctypes, ctypes.util, json, os, random, re, signal, sys, unicodedata
from pathlib import Path
from editor import Editor

signal.alarm(120)
library = ctypes.util.find_library("icuuc")
if not library or ".so." not in library:
    Path(os.environ["SKIP_FILE"]).write_text("ICU isn't installed")
    sys.exit()
icu = ctypes.CDLL(library)


def ubidi(name, *arguments, result=ctypes.c_int):
    function = icu[f"ubidi_{name}_{library.partition('.so.')[2]}"]
    function.restype = result
    return function(*arguments)


MARKS = "\u061c\u200e\u200f\u202a\u202b\u202c\u202d\u202e\u2066\u2067\u2068\u2069"
DIRECTION_OF_TEXT = 0xFE  # UBIDI_DEFAULT_LTR


def laid_out(line):
    """What shows of the line, from left to right. Its direction is taken from its own text."""
    text, status = line.encode("utf-16-le"), ctypes.c_int()
    shown = ctypes.create_string_buffer(len(text) + 2)
    layout = ctypes.c_void_p(ubidi("open", result=ctypes.c_void_p))
    ubidi("setPara", layout, text, len(text) // 2, DIRECTION_OF_TEXT, None, ctypes.byref(status))
    size = ubidi("writeReordered", layout, shown, len(shown) // 2, 0, ctypes.byref(status))
    ubidi("close", layout)
    assert status.value == 0
    return "".join(char for char in shown[:2 * size].decode("utf-16-le") if char not in MARKS)


def chart_after(folder, keys):
    assert Editor(folder).finish(f"{keys}sq")[1] == 0
    assert not set(MARKS) & set(Path(folder, "design.json").read_text("utf-8"))
    return Path(folder, "setting-chart.txt").read_text("utf-8")


def warns(folder):
    editor = Editor(folder)
    editor.finish("q")
    return b"chart out of date" in editor.first_screen


WHITE, BLUE, RED, NAME = "לבן", "כחול", "אדום", "أزرق 12"
PAINT = "1 l3 l "

chart = chart_after("hebrew", f"0n{WHITE}\r1n{BLUE}\r3n{RED}\rb12 x 1\rw60 x 1\r{PAINT}")
lines = [laid_out(line) for line in chart.splitlines()]
white, blue, red = WHITE[::-1], BLUE[::-1], RED[::-1]
assert lines[-1] == f"Row 1: 5 times [1 {blue}, 2 {red}, 9 {white}]", lines[-1]
assert lines[9:13] == [
    "Color  Need  Spare  Order",
    f"{white}      45      5     50",
    f"{blue}      5      1      6",
    f"{red}     10      1     11",
]
assert not warns("hebrew")
Path("hebrew/setting-chart.txt").write_text("".join(c for c in chart if c not in MARKS), "utf-8")
assert warns("hebrew")

chart = chart_after("arabic", f"n{NAME}\rb12 x 1\rw30 x 1\r{PAINT}o2 x 1 at 1, 13\r")
lines = [laid_out(line) for line in chart.splitlines()]
name = f'"12 {NAME[3::-1]}"'
assert lines[-1] == (f"Row 1: 1 {name}, 2 Terracotta, 9 Ivory; skip 2; "
                     f"1 Terracotta, 9 Ivory, 1 {name}, 2 Terracotta, 3 Ivory")
assert f"{name}      2      1      3" in lines

# Names are drawn from each class of character that the rules tell apart, in every script.
by_class = {}
for char in map(chr, range(0x20, 0x20000)):
    if unicodedata.category(char)[0] in "LMNPS":
        by_class.setdefault(unicodedata.bidirectional(char), []).append(char)
POOLS = [*by_class.values(), " ", '"()[]', "0123456789"]
PLAIN_NAMES = [f"Plain{letter}" for letter in "ABCDEFGHIJ"]
rng = random.Random(1)


def draw_names():
    names = {}
    while len(names) < len(PLAIN_NAMES):
        name = "".join(rng.choice(rng.choice(POOLS)) for _ in range(rng.randint(1, 6))).strip()
        if name:
            names[unicodedata.normalize("NFKC", name).casefold()] = name
    return list(names.values())


def classes_of(text):
    return set(map(unicodedata.bidirectional, text))


def pattern_of(name):
    """A name with Arabic digits but no direction can pair a bracket with one outside it. That may
    change its own order, and it only has to keep its place."""
    has_bracket = any(unicodedata.category(char) in ("Ps", "Pe") for char in name)
    if has_bracket and classes_of(name) & {"R", "AL", "AN"} == {"AN"}:
        return f"[{re.escape(name)}]{{{len(name)}}}"
    return re.escape(laid_out(name))


def chart_with(names):
    """The lines of a chart that has every color, brackets, a gap and a row of one color."""
    design = json.loads(Path("mixed/design.json").read_text("utf-8"))
    for swatch, name in zip(design["palette"]["swatches"], names):
        swatch["name"] = name
    Path("mixed/design.json").write_text(json.dumps(design))
    return chart_after("mixed", "").split("\n")


chart_after("mixed", "b10 x 2\rw49 x 4\ro2 x 1 at 1, 26\r" + " l".join("0123456789") + " ")
plain_chart = chart_with(PLAIN_NAMES)
for names in [PLAIN_NAMES[:9] + ["\u0660[\u0667"]] + [draw_names() for _ in range(200)]:
    # Each line reads as it does with plain names, and each name as it does by itself.
    for line, plain_line in zip(chart_with(names), plain_chart, strict=True):
        expected = " +".join(map(re.escape, plain_line.split()))
        for plain, name in zip(PLAIN_NAMES, names):
            alone = pattern_of(name.replace('"', '""'))
            expected = expected.replace(plain, f'({alone}|"{alone}")')
        assert re.fullmatch(expected, laid_out(line)), ascii(line)

        for marked in re.findall("\u2068(.*?)\u2069", line):
            assert classes_of(marked) & {"R", "AL"} or "[" in marked, ascii(line)
