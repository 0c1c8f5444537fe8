#!/usr/bin/env python3
"""Signals the built program once its terminal has stopped taking output. It must keep the paint."""
import json, os, signal, termios, time
from pathlib import Path
from editor import Editor

signal.alarm(120)


def set_flow(editor, action):
    device = os.open(editor.device_name, os.O_RDWR | os.O_NOCTTY)
    termios.tcflow(device, action)
    os.close(device)


def suspend_output(editor):
    set_flow(editor, termios.TCOOFF)


def fill_buffer(editor):
    for key in "LH" * 50:
        editor.press(key, "")
        time.sleep(0.03)


def wait_until(condition, what):
    deadline = time.monotonic() + 5
    while not condition():
        assert time.monotonic() < deadline, f"{what} took over five seconds"
        time.sleep(0.01)


def start_painted(folder):
    editor = Editor(folder)
    editor.press(" ", "unsaved")
    return editor


def expect_draft(folder):
    draft = Path(folder, "draft.json")
    wait_until(draft.exists, draft)
    assert json.loads(draft.read_text())["strokes"] == [{"cell": {"x": 0, "y": 0}, "color": 1}]


def kill(editor):
    os.kill(editor.pid, signal.SIGKILL)
    editor.finish("")


for freeze in fill_buffer, suspend_output:
    for kind in signal.SIGTERM, signal.SIGHUP:
        folder = f"{freeze.__name__}-{kind.name}"
        editor = start_painted(folder)
        freeze(editor)
        os.kill(editor.pid, kind)
        expect_draft(folder)
        kill(editor)

        reopened = Editor(folder)
        assert b"2,100" in reopened.first_screen
        reopened.press("l", "unsaved")
        assert reopened.finish("q")[1] == 0

LEAVE_SCREEN, ENTER_SCREEN = "\x1b[?1049l", "\x1b[?1049h"


def type_frozen(keys):
    def scene(editor):
        suspend_output(editor)
        editor.press(keys, "")
    return scene


def signal_frozen(kind):
    def scene(editor):
        suspend_output(editor)
        os.kill(editor.pid, kind)
    return scene


def stop(editor):
    editor.press("\x1a", LEAVE_SCREEN)
    wait_until(lambda: ") T " in Path(f"/proc/{editor.pid}/stat").read_text(), "stopping")


def resume_frozen(editor):
    stop(editor)
    signal_frozen(signal.SIGCONT)(editor)


# Each thing that makes the editor write to its terminal.
SCENES = {
    "idle": type_frozen(""),
    "key": type_frozen("l"),
    "question": type_frozen("q"),
    "redraw": type_frozen("\x0c"),
    "ctrl-c": type_frozen("\x03"),
    "ctrl-z": type_frozen("\x1a"),
    "resize": signal_frozen(signal.SIGWINCH),
    "resume": resume_frozen,
}

for name, scene in SCENES.items():
    for kind in signal.SIGTERM, signal.SIGHUP, signal.SIGINT, signal.SIGUSR1:
        folder = f"{name}-{kind.name}"
        editor = start_painted(folder)
        scene(editor)
        time.sleep(0.1)
        os.kill(editor.pid, kind)
        expect_draft(folder)

        # A terminal that recovers is still put back.
        set_flow(editor, termios.TCOON)
        output, code = editor.finish("")
        assert code > 128, folder
        assert LEAVE_SCREEN.encode() in output.split(ENTER_SCREEN.encode())[-1], folder

# On a terminal that works, Ctrl-Z leaves the screen once, and resuming draws it again.
editor = start_painted("working")
stop(editor)
os.kill(editor.pid, signal.SIGCONT)
output = editor.press("", "unsaved")
assert ENTER_SCREEN.encode() in output and LEAVE_SCREEN.encode() not in output
assert editor.finish("qD")[1] == 0
