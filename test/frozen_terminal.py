#!/usr/bin/env python3
"""Signals the built program once its terminal has stopped taking output. It must keep the paint."""
import json, os, signal, termios, time
from pathlib import Path
from editor import Editor

signal.alarm(120)


def set_flow(editor, action):
    device = os.open(editor.device_name, os.O_RDWR | os.O_NOCTTY)
    termios.tcflow(device, action)
    os.close(device)


def suspend_output(editor):
    set_flow(editor, termios.TCOOFF)


def fill_buffer(editor):
    for key in "LH" * 50:
        editor.press(key, "")
        time.sleep(0.03)


def wait_until(condition, what):
    deadline = time.monotonic() + 5
    while not condition():
        assert time.monotonic() < deadline, f"{what} took over five seconds"
        time.sleep(0.01)


def start_painted(folder):
    editor = Editor(folder)
    editor.press(" ", "unsaved")
    return editor


def expect_draft(folder):
    draft = Path(folder, "draft.json")
    wait_until(draft.exists, draft)
    assert json.loads(draft.read_text())["strokes"] == [{"cell": {"x": 0, "y": 0}, "color": 1}]


def kill(editor):
    os.kill(editor.pid, signal.SIGKILL)
    editor.finish("")


for freeze in fill_buffer, suspend_output:
    for kind in signal.SIGTERM, signal.SIGHUP:
        folder = f"{freeze.__name__}-{kind.name}"
        editor = start_painted(folder)
        freeze(editor)
        os.kill(editor.pid, kind)
        expect_draft(folder)
        kill(editor)

        reopened = Editor(folder)
        assert b"2,100" in reopened.first_screen
        reopened.press("l", "unsaved")
        assert reopened.finish("q")[1] == 0
