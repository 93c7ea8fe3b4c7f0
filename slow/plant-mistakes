#!/usr/bin/env python3
"""Plants each mistake in a copy of the project, and expects the test that's named to catch it.

With a word as its argument, it plants only the mistakes whose descriptions have that word.
"""
import shutil
import subprocess
import sys
import tempfile
from pathlib import Path
from typing import NamedTuple


class Mistake(NamedTuple):
    description: str
    file: str
    right: str
    wrong: str
    tests: str
    title: str


MISTAKES = [
    Mistake("the form doesn't notice a full book", "evening.stet",
            "@tricks.size == max_tricks =>", "@tricks.size > max_tricks =>",
            "editor.tests", "a new trick isn't lost if another tab fills the book first"),
    Mistake("a wedge of no width is cast on the floor", "wedges.stet",
            "  if wedge.width == 0 { return }\n  <g", "  <g",
            "editor.tests", "a wedge of no width is safe from every side"),
    Mistake("a wedge of no width has a ring", "wedges.stet",
            "  if wedge.width == 0 { return }\n\n", "",
            "editor.tests", "a wedge of no width is safe from every side"),
    Mistake("a wedge of no width has handles", "studying.stet",
            "  if trick.wedge.width == 0 { return }\n", "",
            "editor.tests", "a wedge of no width is safe from every side"),
    Mistake("a guest jumps to the pointer", "dragging.stet",
            "@origin.y + to.y - from.y", "to.y",
            "dragging.tests", "a guest who's held by the shoulder"),
    Mistake("the advice names a third trick that's ruled out", "judging.stet",
            "weights), at => not entries[at].is_ruled_out())", "weights), _ => true)",
            "verdict.tests", "the third trick that the sentence names"),
    Mistake("a guest jumps sideways to the pointer", "dragging.stet",
            "@origin.x + to.x - from.x", "to.x",
            "dragging.tests", "a guest who's held by the shoulder"),
    Mistake("Down takes a guest farther", "arrow_keys.stet",
            "(0, -size)", "(0, size)",
            "arrow_keys.tests", "Down brings a guest nearer"),
    Mistake("Redo has the wrong keys", "app.stet",
            "mod+shift+z", "mod+shift+q",
            "arrow_keys.tests", "Down brings a guest nearer"),
    Mistake("no change is a step to undo", "party.stet",
            "if before != @saved.value { @history.record(before) }", "@history.record(before)",
            "arrow_keys.tests", "Down brings a guest nearer"),
    Mistake("Undo leaves a drag under way", "app.stet",
            "  holding.cancel()\n  match", "  match",
            "dragging.tests", "a drag that's called off"),
    Mistake("a drag is saved before it's let go", "party.stet",
            "@saved.change(it => it.adjust(step))",
            "var was = copy @current\n  was.adjust(step)\n  @saved.set(was)",
            "dragging.tests", "a drag that's called off"),
    Mistake("a guest's own name counts as taken", "evening.stet",
            "problem(name, @guest_names(except: id))", "problem(name, @guest_names(except: -id))",
            "guest_list.tests", "a guest's own name can be respelled"),
    Mistake("a new name isn't trimmed", "guest_list.stet",
            "names.tidied(typed)", "typed",
            "guest_list.tests", "a guest's own name can be respelled"),
    Mistake("newcomers all get one spot", "guest_list.stet",
            "party.current.guests.map(guest => guest.spot)", "[]",
            "guest_list.tests", "two newcomers"),
    Mistake("a secret isn't trimmed", "editor.stet",
            "unicode.trim(draft.secret)", "draft.secret",
            "editor.tests", "a space after the secret's full stop"),
    Mistake("a level trick is said to score higher", "verdict.stet",
            "favorite.total > winner.total",
            "favorite.total >= winner.total and favorite.is_ruled_out()",
            "verdict.tests", "a ruled-out trick that's only level"),
    Mistake("a gap is measured from the first trick", "columns.stet",
            "party.entries[winner]", "party.entries[winner * 0]",
            "columns.tests", "each safe trick says how far"),
    Mistake("a ring is drawn beside its wedge", "wedges.stet",
            "<Sector wedge={wedge}", "<Sector wedge={Wedge { ..wedge, start: wedge.end() }}",
            "wedges.tests", "a wedge is drawn between its two edges"),
    Mistake("hatching is drawn beside its wedge", "wedges.stet",
            "wedge={wedge} inner={radius}",
            "wedge={Wedge { ..wedge, start: wedge.end() }} inner={radius}",
            "wedges.tests", "a wedge is drawn between its two edges"),
    Mistake("the form previews the saved wedge", "wedge_fields.stet",
            "wedge={trick.wedge.", "wedge={party.current.tricks[position].wedge.",
            "editor.tests", "the form tries a wedge on the guests"),
]


def is_caught(mistake, project):
    path = project / "site/src" / mistake.file
    sound = path.read_text()
    if sound.count(mistake.right) != 1:
        sys.exit(f"{mistake.file} has changed, so say anew where to plant: {mistake.description}")

    path.write_text(sound.replace(mistake.right, mistake.wrong))
    command = ["stet", "test", f"site/src/{mistake.tests}", "--only", mistake.title]
    run = subprocess.run(command, cwd=project, capture_output=True, text=True)
    path.write_text(sound)

    # A mistake that doesn't compile fails too, and says nothing about the test.
    report = run.stdout + run.stderr
    caught = run.returncode != 0 and f'failed: "{mistake.title}' in report
    print("caught:" if caught else f"{report}MISSED:", mistake.description, flush=True)
    return caught


def main():
    word = sys.argv[1] if len(sys.argv) > 1 else ""
    with tempfile.TemporaryDirectory() as folder:
        project = Path(folder) / "project"
        leave_out = shutil.ignore_patterns(".git", "tmp", "out", "dist")
        shutil.copytree(Path(__file__).resolve().parent.parent, project, symlinks=True, ignore=leave_out)
        outcomes = [is_caught(each, project) for each in MISTAKES if word in each.description]

    sys.exit(0 if outcomes and all(outcomes) else 1)


main()
