#!/usr/bin/env python3
"""Closes the terminal under the built program, which must keep the unsaved paint as a draft."""
import json, os, signal
from editor import Editor, run_program

signal.alarm(60)

# There's no shell, since that would end with the terminal and not wait for the editor.
editor = Editor("hall", run=run_program)
assert b"Kaleidoscope" in editor.first_screen
editor.press("l4 ", "unsaved")
os.close(editor.terminal)
assert editor.wait() != 0

assert os.listdir("hall") == ["draft.json"]
with open("hall/draft.json") as file:
    assert json.load(file)["strokes"] == [{"cell": {"x": 1, "y": 0}, "color": 4}]
