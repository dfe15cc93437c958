#!/usr/bin/env python3
"""Plants each of mistakes.txt in a copy of the project, and fails unless it's caught.

Any arguments are words, and only the mistakes that contain one of them are tried.
"""
import pathlib
import shutil
import subprocess
import sys
import tempfile
from concurrent.futures import ThreadPoolExecutor

HERE = pathlib.Path(__file__).resolve().parent
WORKERS = 2


def mistakes():
    for entry in (HERE / "mistakes.txt").read_text().strip().split("\n\n"):
        if entry.startswith("#") or not any(word in entry for word in sys.argv[1:] or [""]):
            continue
        heading, *change = entry.split("\n")
        texts = [line[2:].replace("\\n", "\n") for line in change]
        yield *heading.split(), list(zip(texts[::2], texts[1::2]))


def stet(project, *words):
    return subprocess.run(["stet", *words], cwd=project, capture_output=True).returncode


def command_for(catcher):
    if catcher == "prove":
        return ["prove", "--time-limit", "60"]
    return ["test", f"site/src/{catcher}"]


def outcome(project, file, catcher, edits):
    path = project / "site/src" / file
    source = mistaken = path.read_text()
    for right, wrong in edits:
        if mistaken.count(right) != 1:
            return "OUT OF DATE"
        mistaken = mistaken.replace(right, wrong)
    # A check that fails anyway would seem to catch everything. Stet remembers the passes.
    if stet(project, *command_for(catcher)) != 0:
        return "FAILS ALREADY"
    path.write_text(mistaken)
    try:
        if stet(project, "check") != 0:
            return "DOESN'T COMPILE"
        return "caught" if stet(project, *command_for(catcher)) != 0 else "MISSED"
    finally:
        path.write_text(source)


def try_each(share):
    caught = 0
    with tempfile.TemporaryDirectory() as folder:
        project = pathlib.Path(folder) / "project"
        shutil.copytree(HERE.parent, project, ignore=shutil.ignore_patterns(".git", "tmp", "dist"))
        for file, catcher, edits in share:
            found = outcome(project, file, catcher, edits)
            right, wrong = edits[0]
            caught += found == "caught"
            print(f"{found}: {file}: {right!r} -> {wrong!r}", flush=True)
    return caught


planted = list(mistakes())
with ThreadPoolExecutor(WORKERS) as pool:
    caught = sum(pool.map(try_each, (planted[n::WORKERS] for n in range(WORKERS))))
print(f"{caught} of {len(planted)} were caught.")
sys.exit(caught != len(planted))
