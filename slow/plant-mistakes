#!/usr/bin/env python3
"""Plants each mistake of mistakes.txt in a copy of the project, and sees that a test catches it.

Give it words to plant only the mistakes whose titles have one of them.
"""
import re
import shutil
import subprocess
import sys
import tempfile
from pathlib import Path

project = Path(__file__).resolve().parent.parent


def mistakes():
    for block in (project / "slow/mistakes.txt").read_text().strip().split("\n\n"):
        if not block.startswith("#"):
            title, right, wrong, *hint = block.split("\n")
            likeliest = (hint[0] if hint else title.split(":")[0]).removeprefix("? ")
            yield title, right.removeprefix("- "), wrong.removeprefix("+ "), likeliest


def stet(copy, *arguments):
    return subprocess.run(
        ["stet", *arguments], cwd=copy, stdout=subprocess.PIPE, stderr=subprocess.STDOUT, text=True
    )


def outcome(copy, likeliest):
    if stet(copy, "check").returncode != 0:
        return "STALE, since it doesn't compile"

    # One file's tests are much quicker than all of them, and are usually enough.
    first = (copy / "site/src" / likeliest).with_suffix(".tests")
    for tests in [[first], []] if first.exists() else [[]]:
        if failure := re.search(r"(\w+\.\w+:\d+): (failed|panic)", stet(copy, "test", *tests).stdout):
            return f"caught at {failure[1]}"

    return "MISSED"


def plant(copy, title, right, wrong, likeliest):
    source = copy / "site/src" / title.split(":")[0]
    text = source.read_text()
    if text.count(right) != 1:
        return "STALE, since its line has changed"

    source.write_text(text.replace(right, wrong))
    result = outcome(copy, likeliest)
    source.write_text(text)
    return result


with tempfile.TemporaryDirectory() as folder:
    copy = Path(folder) / "project"

    # With saved/, a mistake in a saved type would be stopped before it reached the tests.
    shutil.copytree(project, copy, ignore=shutil.ignore_patterns(".git", "tmp", "dist", "saved"))
    results = []
    for title, *mistake in mistakes():
        if any(word in title for word in sys.argv[1:] or [""]):
            results.append(plant(copy, title, *mistake))
            print(f"{title}: {results[-1]}", flush=True)

caught = sum(result.startswith("caught") for result in results)
print(f"{caught} of {len(results)} were caught.")
sys.exit(caught < len(results))
