#!/usr/bin/env python3
"""Releases programs that use the package, as a colleague or a build server would.

Run this after changing a claim or a proof. It takes about seven minutes, which is too long for the
gate. Name some callers to try only those: `slow/release.py every-call` is the best quick check.

A caller's release proves some of the package's claims again, and can fail where this project's own
proof passes. So the package keeps to two constraints, and only this script can tell if it breaks one.

1. A `proved require` doesn't call the package's ordinary functions, even by way of a spec function.
   Otherwise the caller's prover only accepts the claims that rest on it "for calls that return", and
   a guard can't use those. A caller that says `must only panic explicitly` is then refused, though it
   has checked all that README.md asks. The release's "Assumed" lines name the function at fault.

   That's why `Hierarchy.position` is a spec function that repeats `Hierarchy.find`, and why
   `Node.is_placeholder` is one that `Dimension.is_placeholder` repeats. Merging either pair gets
   every-call refused. Some of std can do the same: a Map's `get` once did, on a Map of lists, though
   it's harmless where it's used now. All this was found by experiment, and may be a gap in Stet.

2. No proof needs a very long search. A caller doesn't use this project's proofs/found/, and its search
   gives up sooner. That's why proofs/flow.stet has `sums_add`. Give such a step a comment, so that
   `stet prove --prune` keeps it.
"""

import os
import re
import shutil
import subprocess
import sys
import tempfile
from concurrent.futures import ThreadPoolExecutor
from pathlib import Path

PACKAGE = Path(__file__).resolve().parent.parent

# A caller that allows only explicit panics. Its `show` is given README.md's split example.
CAREFUL = """must only panic explicitly

import local/ragged { Dimension, Member }

fn show(dimension: Dimension, amounts: [Int], record: Size, level: Size) {
  if amounts.size != dimension.record_count() { return }
%s}

fn main() {
  members = [
    Member { key: "Media", level: "Department" },
    Member { key: "Kids", level: "Department" },
    Member { key: "Books", level: "Category", parents: ["Media"] },
    Member { key: "Toys", level: "Category", parents: ["Kids"] },
    Member { key: "Popup", level: "Product", parents: ["Books", "Toys"] },
    Member { key: "Card", level: "Product", parents: ["Media"] },
  ]

  levels: List<Text> = ["Department", "Category", "Product"]
  show(ragged.even_out(levels, members, ["Popup", "Card", "Kids"]), [13, 25, 15], 1, 0)
}
"""

ROWS = """  report = dimension.split(amounts)
  for at in 0..dimension.levels().size {
    Console.print("{report.rows(at).size} {report.rows(at, unit: 100).size}")
  }
"""

UNCHECKED_LEVEL = """  Console.print("{dimension.split(amounts).rows(level).size}")
"""

MEMBERS = """  if record >= dimension.record_count() or level >= dimension.levels().size { return }
  for id in dimension.path(record) {
    EXPLAIN
  }
  if level == 0 {
    id = dimension.member_of(record, level)
    EXPLAIN
  }
  for id in dimension.members_at(level) {
    EXPLAIN
  }
  for id, _ in dimension.totals(level, amounts) {
    EXPLAIN
  }
  if dimension.find("Books") is some(id) {
    EXPLAIN
  }
  if dimension.find("Popup") is some(child) and dimension.parent(child) is some(id) {
    EXPLAIN
  }
""".replace("EXPLAIN", 'Console.print("{dimension.label(id)} {dimension.ancestors(id)} {dimension.stands_for(id)}")')

MEDIA = 'Media [] ["Media"]\n'
DEPARTMENTS = MEDIA + 'Kids [] ["Kids"]\nMedia + Kids [] ["Media", "Kids"]\n'
EXPLAINED = (
    MEDIA + '(no Category: Card) ["Media"] []\nCard ["Media"] ["Card"]\n'
    + MEDIA + DEPARTMENTS + DEPARTMENTS
    + 'Books ["Media"] ["Books"]\nBooks + Toys ["Media", "Kids"] ["Books", "Toys"]\n'
)


def readme_callers():
    """Returns the source of each example in README.md that has its output below it, and that output."""
    readme = (PACKAGE / "README.md").read_text()
    first, split, dollars = re.findall(r"```stet\n([^`]*)```\n```text\n([^`]*)```", readme)

    # The example in dollars replaces the end of the one before it.
    start = split[0][: split[0].index("  report = ")]
    ending = "".join(f"  {line}\n" for line in dollars[0].splitlines())
    return {"first": first, "split": split, "dollars": (start + ending + "}\n", dollars[1])}


def every_call():
    """Returns test/every_call.stet as a caller would write it, and what it prints here."""
    path = PACKAGE / "test/every_call.stet"
    source = path.read_text()
    for module in PACKAGE.glob("*.stet"):
        for call in re.findall(r"^pub fn (?:Dimension|SplitReport)(\.\w+\()", module.read_text(), re.M):
            if call not in source:
                sys.exit(f"{path.name} doesn't call {call})")
    return source.replace("import ragged", "import local/ragged"), run(PACKAGE, "stet", "run", path)


def run(folder, *command, should_fail=False):
    """Runs a command with an empty cache, as on a machine that has never seen the package."""
    with tempfile.TemporaryDirectory() as cache:
        env = {**os.environ, "STET_CACHE": cache}
        done = subprocess.run(command, cwd=folder, env=env, capture_output=True, text=True)
    if (done.returncode != 0) != should_fail:
        sys.exit(f"{folder.name}: {command} exited with {done.returncode}\n{done.stdout}{done.stderr}")
    return done.stdout + done.stderr if should_fail else done.stdout


def release(app, expected, *flags):
    shutil.rmtree(app / "out", ignore_errors=True)
    run(app, "stet", "release", *flags)
    printed = run(app, app / "out/main")
    if printed != expected:
        sys.exit(f"{app.name} printed:\n{printed}")
    print(app.name, *flags, "was released", flush=True)


def is_released_everywhere(app, expected):
    release(app, expected)
    run(app, "git", "init")
    run(app, "git", "add", ".")
    run(app, "git", "-c", "user.name=Test", "-c", "user.email=test", "commit", "-m", "Release")
    run(app.parent, "git", "clone", app.name, f"{app.name}-clone")
    release(app.with_name(f"{app.name}-clone"), expected)
    release(app, expected, "--fresh")


def is_refused(app, reason):
    said = run(app, "stet", "release", should_fail=True)
    if reason not in said or "rejects 1 unproved guard" not in said:
        sys.exit(f"{app.name} was refused for another reason:\n{said}")
    print(app.name, "was refused", flush=True)


def main():
    callers = {name: (is_released_everywhere, *caller) for name, caller in readme_callers().items()}
    callers["every-call"] = (release, *every_call())
    callers["rows"] = (release, CAREFUL % ROWS, "2 2\n4 4\n3 3\n")
    callers["members"] = (release, CAREFUL % MEMBERS, EXPLAINED)
    callers["unchecked-level"] = (is_refused, CAREFUL % UNCHECKED_LEVEL, "SplitReport.rows")

    with tempfile.TemporaryDirectory() as folder:
        blank = Path(folder) / "blank"
        run(blank.parent, "stet", "new", blank.name, "tool", "empty")
        run(blank, "stet", "add", PACKAGE, "local/ragged")

        def try_caller(name):
            check, source, expected = callers[name]
            app = shutil.copytree(blank, blank.with_name(name))
            (app / "src/main.stet").write_text(source)
            check(app, expected)

        with ThreadPoolExecutor(3) as pool:
            list(pool.map(try_caller, sys.argv[1:] or callers))


main()
