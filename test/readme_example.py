#!/usr/bin/env python3
"""Runs the bash blocks of README.md in one shell, and compares what they print with its text blocks.

The test runner has built the server already, and sets PROGRAM and PORT.
"""
import difflib
import os
import re
import signal
import subprocess
from pathlib import Path

README = (Path(__file__).resolve().parent.parent / "README.md").read_text(encoding="utf-8")


def blocks(language):
    text = "".join(re.findall(rf"^```{language}\n(.*?)^```$", README, re.MULTILINE | re.DOTALL))
    return re.sub(r"\b7400\b", os.environ["PORT"], text)


def without_times(text):
    return re.sub(r" AT \S+", " AT <time>", text).splitlines()


def main():
    commands = blocks("bash").replace("stet build\n", "").replace("tmp/main", '"$PROGRAM"')
    shell = subprocess.Popen(
        ["bash", "-c", commands],
        env={**os.environ, "TMPDIR": os.getcwd()},
        stdout=subprocess.PIPE,
        encoding="utf-8",
        start_new_session=True,
    )
    try:
        printed, _ = shell.communicate(timeout=60)
    except subprocess.TimeoutExpired:
        os.killpg(shell.pid, signal.SIGKILL)
        raise

    assert "\nOK APPROVED 1 " in printed, printed
    changes = list(difflib.unified_diff(without_times(blocks("text")), without_times(printed)))
    assert not changes, "\n".join(changes)


main()
