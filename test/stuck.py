#!/usr/bin/env python3
# What the built program, $PROGRAM, does at a file that won't move. The simulated disk has no
# immutable files, and doesn't enforce the sticky bit.
import subprocess
from contextlib import contextmanager
from pathlib import Path

from venue import each_interruption, fresh_venue, run, skip


@contextmanager
def chattr(flag, path):
    if subprocess.run(["chattr", f"+{flag}", path]).returncode != 0:
        skip("it needs a disk with immutable files")
    try:
        yield
    finally:
        subprocess.run(["chattr", f"-{flag}", path], check=True)


def prepare():
    fresh_venue()
    run(0, "prepare next")


def expect_old_set(result, stuck):
    assert result.stdout.startswith("change 1: the old set is in place\n"), result
    assert f"the new set couldn't be finished: net/{stuck}" in result.stdout, result
    assert "mixed" not in result.stdout + result.stderr, result
    files = {str(path): path.read_text() for path in Path("net").rglob("*.conf")}
    live = {path: text for path, text in files.items() if ".switchset" not in path}
    assert live == {"net/aps/gate.conf": "old", "net/core.conf": "old"}, live
    assert run(0, "status").stdout.startswith("change 1: ended with the old set\n")


# A commit goes back by itself, and the change can be tried again once the cause is fixed.
prepare()
with chattr("i", "net/core.conf"):
    expect_old_set(run(3, "commit"), "core.conf")
run(0, "prepare net/.switchset/saved/new")
assert run(0, "commit").stdout.startswith("change 2: the new set is in place\n")

# A recovery names the live file, and not its slot.
next(each_interruption(prepare))
with chattr("i", "net/core.conf"):
    expect_old_set(run(0, "recover"), "core.conf")
