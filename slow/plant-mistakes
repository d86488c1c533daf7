#!/usr/bin/env python3
"""Plants each mistake in mistakes.txt in a copy of the project, and sees that it's caught.

Run it from the project's top. To plant only some, give a word from their names.
"""
import shutil
import subprocess
import sys
import tempfile
from pathlib import Path


def read_mistakes():
    for block in Path("slow/mistakes.txt").read_text().strip().split("\n\n"):
        lines = [line for line in block.splitlines() if not line.startswith("#")]
        if lines:
            yield {"name": lines[0], **dict(line.strip().split(": ", 1) for line in lines[1:])}


def stet(folder, arguments):
    ran = subprocess.run(["stet", *arguments], cwd=folder, capture_output=True, text=True)
    return ran.returncode, ran.stdout + ran.stderr


def verdict(folder, mistake):
    if mistake["by"] == "a proof":
        check, signs = ["prove"], [": not proved", "claim is false"]
    else:
        tests, title = mistake["by"].split(", ", 1)
        check, signs = ["test", f"site/src/{tests}", "--only", title], [": failed"]

    source = folder / "site/src" / mistake["in"]
    right = source.read_text()
    if right.count(mistake["right"]) != 1:
        return "STALE, since its line isn't there just once"
    if stet(folder, check)[0] != 0:
        return "UNKNOWN, since the check fails without it"

    source.write_text(right.replace(mistake["right"], mistake["wrong"]))
    status, output = stet(folder, check)
    source.write_text(right)
    if status == 0:
        return "MISSED"
    if ": error: " in output or not any(sign in output for sign in signs):
        return f"UNKNOWN, since the check failed for another reason:\n{output}"
    return "caught"


def main():
    verdicts = []
    with tempfile.TemporaryDirectory() as temporary:
        # With saved/, a mistake in the plan's checker would be refused before any proof was tried.
        folder = Path(temporary) / "project"
        shutil.copytree(".", folder, ignore=shutil.ignore_patterns(".git", "saved", "tmp", "dist"))
        for mistake in read_mistakes():
            if all(word in mistake["name"] for word in sys.argv[1:]):
                verdicts.append(verdict(folder, mistake))
                print(f"{mistake['name']}: {verdicts[-1]}", flush=True)

    print(f"{verdicts.count('caught')} of {len(verdicts)} were caught.")
    return 0 if set(verdicts) == {"caught"} else 1


sys.exit(main())
