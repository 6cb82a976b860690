#!/usr/bin/env python3
"""Plants each mistake in a copy of the project, and fails unless a test catches it.

    slow/plant.py [WORD]    # from the project's top; WORD picks mistakes by their titles

A mistake in mistakes.txt has four lines: its title, its file and the tests that should catch it,
the text to take out, and the text to put in.
"""
import shutil
import subprocess
import sys
import tempfile
from pathlib import Path


def read_mistakes():
    for block in Path("slow/mistakes.txt").read_text().strip().split("\n\n"):
        title, where, right, wrong = block.split("\n")
        file, tests = where.split(": ")
        yield title, file, tests, right[2:], wrong[2:]


def copy_project(folder):
    for name in subprocess.check_output(["git", "ls-files"], text=True).splitlines():
        (folder / name).parent.mkdir(parents=True, exist_ok=True)
        shutil.copy(name, folder / name)


def try_mistake(folder, file, tests, right, wrong):
    path = folder / "site/src" / file
    text = path.read_text()
    if text.count(right) != 1:
        return "STALE"

    path.write_text(text.replace(right, wrong))
    command = f"stet test site/src/{tests}".split()
    run = subprocess.run(command, cwd=folder, capture_output=True, text=True)
    path.write_text(text)
    if run.returncode == 0:
        return "MISSED"

    # A mistake that doesn't compile says nothing about the tests.
    return "caught" if ': failed: "' in run.stdout + run.stderr else "BROKEN"


def main():
    word = sys.argv[1] if len(sys.argv) > 1 else ""
    outcomes = []
    with tempfile.TemporaryDirectory() as name:
        copy_project(Path(name))
        for title, *mistake in read_mistakes():
            if word in title:
                outcomes.append(try_mistake(Path(name), *mistake))
                print(f"{outcomes[-1]:6}  {title}", flush=True)

    print(f"{outcomes.count('caught')} of {len(outcomes)} caught")
    return 0 if set(outcomes) == {"caught"} else 1


if __name__ == "__main__":
    sys.exit(main())
