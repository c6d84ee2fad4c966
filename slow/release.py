#!/usr/bin/env python3
"""Releases programs that use the package, as a colleague or a build server would.

A caller's release proves some of the package's claims again, without this project's proofs/found/,
so the package's own proof can pass where theirs fails. Run this after changing a claim or a proof.
It takes too long for the gate. Name some callers to try only those.
"""

import os
import re
import shutil
import subprocess
import sys
import tempfile
from concurrent.futures import ThreadPoolExecutor
from pathlib import Path

PACKAGE = Path(__file__).resolve().parent.parent


def readme_callers():
    """Returns the source of each example in README.md that has its output below it, and that output."""
    readme = (PACKAGE / "README.md").read_text()
    first, split, dollars = re.findall(r"```stet\n([^`]*)```\n```text\n([^`]*)```", readme)

    # The example in dollars replaces the end of the one before it.
    start = split[0][: split[0].index("  report = ")]
    ending = "".join(f"  {line}\n" for line in dollars[0].splitlines())
    return {"first": first, "split": split, "dollars": (start + ending + "}\n", dollars[1])}


def every_call():
    """Returns test/every_call.stet as a caller would write it, and what it prints here."""
    path = PACKAGE / "test/every_call.stet"
    source = path.read_text()
    for module in PACKAGE.glob("*.stet"):
        for call in re.findall(r"^pub fn (?:Dimension|SplitReport)(\.\w+\()", module.read_text(), re.M):
            if call not in source:
                sys.exit(f"{path.name} doesn't call {call})")
    return source.replace("import ragged", "import local/ragged"), run(PACKAGE, "stet", "run", path)


def run(folder, *command):
    """Runs a command with an empty cache, as on a machine that has never seen the package."""
    with tempfile.TemporaryDirectory() as cache:
        env = {**os.environ, "STET_CACHE": cache}
        done = subprocess.run(command, cwd=folder, env=env, capture_output=True, text=True)
    if done.returncode != 0:
        sys.exit(f"{folder.name}: {command} failed\n{done.stdout}{done.stderr}")
    return done.stdout


def release(app, expected, *flags):
    shutil.rmtree(app / "out", ignore_errors=True)
    run(app, "stet", "release", *flags)
    [program] = [path for path in (app / "out").iterdir() if os.access(path, os.X_OK)]
    printed = run(app, program)
    if printed != expected:
        sys.exit(f"{app.name} printed:\n{printed}")
    print(app.name, *flags, "was released", flush=True)


def check(blank, name, source, expected):
    app = shutil.copytree(blank, blank.with_name(name))
    (app / "src/main.stet").write_text(source)
    release(app, expected)

    run(app, "git", "init")
    run(app, "git", "add", ".")
    run(app, "git", "-c", "user.name=Test", "-c", "user.email=test", "commit", "-m", "Release")
    run(app.parent, "git", "clone", name, f"{name}-clone")
    release(app.with_name(f"{name}-clone"), expected)
    release(app, expected, "--fresh")


def main():
    callers = {**readme_callers(), "every-call": every_call()}
    with tempfile.TemporaryDirectory() as folder:
        blank = Path(folder) / "blank"
        run(blank.parent, "stet", "new", blank.name, "tool", "empty")
        run(blank, "stet", "add", PACKAGE, "local/ragged")
        with ThreadPoolExecutor(2) as pool:
            list(pool.map(lambda name: check(blank, name, *callers[name]), sys.argv[1:] or callers))


main()
