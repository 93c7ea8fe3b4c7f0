#!/usr/bin/env python3
"""Plants each mistake in a copy of the project, and expects the test that's named to catch it.

With a word as its argument, it plants only the mistakes whose descriptions have that word.
"""
import shutil
import subprocess
import sys
import tempfile
from pathlib import Path
from typing import NamedTuple


class Mistake(NamedTuple):
    description: str
    file: str
    right: str
    wrong: str
    tests: str
    title: str


MISTAKES = [
    Mistake("the form doesn't notice a full book", "editor.stet",
            "others.size >= evening.max_tricks", "others.size > evening.max_tricks",
            "editor.tests", "a new trick isn't lost if another tab fills the book first"),
    Mistake("a wedge of no width is cast on the floor", "wedges.stet",
            "  if wedge.width == 0 { return }\n  <g", "  <g",
            "editor.tests", "a wedge of no width is safe from every side"),
    Mistake("a wedge of no width has a ring", "wedges.stet",
            "  if wedge.width == 0 { return }\n\n", "",
            "editor.tests", "a wedge of no width is safe from every side"),
    Mistake("a wedge of no width has handles", "studying.stet",
            "  if trick.wedge.width == 0 { return }\n", "",
            "editor.tests", "a wedge of no width is safe from every side"),
    Mistake("a guest jumps to the pointer", "dragging.stet",
            "held.origin.y + to.y - from.y", "to.y",
            "room.tests", "a guest who's held by the shoulder"),
    Mistake("the advice names a third trick that's ruled out", "wording.stet",
            " and not entries[at].is_ruled_out()", "",
            "verdict.tests", "the third trick that the sentence names"),
]


def is_caught(mistake, project):
    path = project / "site/src" / mistake.file
    sound = path.read_text()
    if sound.count(mistake.right) != 1:
        sys.exit(f"{mistake.file} has changed, so say anew where to plant: {mistake.description}")

    path.write_text(sound.replace(mistake.right, mistake.wrong))
    command = ["stet", "test", f"site/src/{mistake.tests}", "--only", mistake.title]
    run = subprocess.run(command, cwd=project, capture_output=True, text=True)
    path.write_text(sound)

    # A mistake that doesn't compile fails too, and says nothing about the test.
    report = run.stdout + run.stderr
    caught = run.returncode != 0 and f'failed: "{mistake.title}' in report
    print("caught:" if caught else f"{report}MISSED:", mistake.description, flush=True)
    return caught


def main():
    word = sys.argv[1] if len(sys.argv) > 1 else ""
    with tempfile.TemporaryDirectory() as folder:
        project = Path(folder) / "project"
        leave_out = shutil.ignore_patterns(".git", "tmp", "out", "dist")
        shutil.copytree(Path(__file__).resolve().parent.parent, project, symlinks=True, ignore=leave_out)
        outcomes = [is_caught(each, project) for each in MISTAKES if word in each.description]

    sys.exit(0 if outcomes and all(outcomes) else 1)


main()
