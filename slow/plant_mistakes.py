#!/usr/bin/env python3
"""Plants mistakes in a copy of the project, one at a time, and fails if any gets past its check.

Run it from the project's top. Any words after it pick just the mistakes whose names have one.
"""
import shutil
import subprocess
import sys
import tempfile
from pathlib import Path

from mistakes import MISTAKES


def stet(folder, *arguments):
    run = subprocess.run(["stet", *arguments], cwd=folder, capture_output=True, text=True)
    return run.returncode == 0, run.stdout + run.stderr


def command_for(check):
    return ["prove"] if check == "prove" else ["test", f"site/src/{check}"]


def copy_project(folder):
    listed = subprocess.check_output(["git", "ls-files", "-co", "--exclude-standard"], text=True)
    for name in listed.splitlines():
        (folder / name).parent.mkdir(parents=True, exist_ok=True)
        shutil.copy(name, folder / name)


def outcome_of(folder, file, right, wrong, check):
    path = folder / "site/src" / file
    source = path.read_text()
    if source.count(right) != 1:
        return "OUT OF DATE", ""

    path.write_text(source.replace(right, wrong))
    try:
        # A mistake that doesn't compile would fail every check, and show nothing.
        compiles, output = stet(folder, "check")
        if not compiles:
            return "DOESN'T COMPILE", output
        passes, output = stet(folder, *command_for(check))
        return ("GOT PAST" if passes else "caught"), output
    finally:
        path.write_text(source)


def main(words):
    chosen = [it for it in MISTAKES if not words or any(word in it[0] for word in words)]
    caught = 0
    with tempfile.TemporaryDirectory() as temporary:
        folder = Path(temporary)
        copy_project(folder)
        for check in sorted({it[-1] for it in chosen}):
            passes, output = stet(folder, *command_for(check))
            if not passes:
                sys.exit(f"{check} fails with no mistake planted:\n{output}")

        for name, *mistake in chosen:
            outcome, output = outcome_of(folder, *mistake)
            caught += outcome == "caught"
            verdict = output.strip().rpartition("\n")[2]
            print(f"{outcome}: {name}\n    {verdict[:150]}", flush=True)

    print(f"{caught} of {len(chosen)} mistakes were caught.")
    return 0 if chosen and caught == len(chosen) else 1


if __name__ == "__main__":
    sys.exit(main(sys.argv[1:]))
