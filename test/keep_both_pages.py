#!/usr/bin/env python3
"""Sends the story and the key to every pair of places, and checks that neither is lost in silence.

A place can be reached by its name, by a link or through a stream that the shell has redirected,
which the simulated machine of src/command/saving.tests can't show.
"""
import os
import subprocess
import sys
import tempfile
from contextlib import ExitStack
from itertools import product
from pathlib import Path

COMMAND = [os.environ["PROGRAM"], "--text", "--seed", "7"]
FILES = ["a", "b"]

# Each way to name a place, and the place that it leads to.
NAMES = {"a": "a", "./a": "a", "to_a": "a", "b": "b", "/dev/stdout": "stdout", "/dev/fd/1": "stdout"}
LINKS = ["to_a", "/dev/stdout", "/dev/fd/1"]
REFUSAL = "herd: the key wasn't saved, because it would replace the story\n"


def run(out, key, stdout, mode, files_exist):
    """Returns the exit code, the message, and what each place holds afterward."""
    with tempfile.TemporaryDirectory(dir=".") as name, ExitStack() as stack:
        folder = Path(name)
        (folder / "to_a").symlink_to("a")
        for file in FILES if files_exist else []:
            (folder / file).touch()

        stream = subprocess.PIPE if stdout == "pipe" else stack.enter_context(open(folder / stdout, mode))
        options = [*(["--out", out] if out else []), "--key", key]
        done = subprocess.run(
            [*COMMAND, *options], cwd=folder, stdout=stream, stderr=subprocess.PIPE, encoding="utf-8", timeout=60)
        held = {file: (folder / file).read_text("utf-8") for file in FILES if (folder / file).exists()}
        held["pipe"] = done.stdout
        return done.returncode, done.stderr, {place: text for place, text in held.items() if text}


def right_outcome(out, key, stdout, story, answers):
    story_place, key_place = (stdout if NAMES[name] == "stdout" else NAMES[name] for name in [out or "/dev/stdout", key])
    if story_place != key_place:
        return 0, "", {story_place: story, key_place: answers}

    # A link to where the story is printed, as /dev/stdout is, prints the key after it.
    if out is None and key in LINKS:
        return 0, "", {story_place: story + answers}
    return 1, REFUSAL, {story_place: story}


pages = run("a", "b", "pipe", "w", False)[2]
story, answers = pages["a"], pages["b"]
assert "How many" in story and "Undo" not in story and "Undo" in answers

cases = list(product([None, *NAMES], NAMES, ["pipe", *FILES], ["w", "a"], [False, True]))
wrong = [case for case in cases if run(*case) != right_outcome(*case[:3], story, answers)]
for out, key, stdout, mode, files_exist in wrong:
    print(f"--out {out} --key {key}, printing to {stdout} ({mode}), {files_exist=}", file=sys.stderr)
assert not wrong, f"{len(wrong)} of {len(cases)} cases went wrong"
