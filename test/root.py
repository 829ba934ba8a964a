#!/usr/bin/env python3
# What the technician can do with the built program, $PROGRAM, after root has run it. The simulated
# disk lets anyone write in root's folders.
from pathlib import Path

from venue import (
    SERVER, access, fresh_venue, kill_between_swaps, mine, roots_turn, run, set_access, texts,
)


def roots(exit_code, arguments, umask=0o022):
    with roots_turn():
        return run(exit_code, arguments, umask=umask)


def prepare():
    fresh_venue()
    mine(0, "prepare next")


# Root makes the commit that I was refused.
for umask in [0o022, 0o077]:
    prepare()
    set_access("net/core.conf", 0o640, SERVER)
    mine(2, "commit")
    roots(0, "commit", umask)
    assert mine(0, "recover").stdout.startswith("change 1: the new set is in place\n")
    Path("next/core.conf").unlink()
    Path("next/aps/gate.conf").write_text("late")
    for arguments in ["prepare next", "commit", "prune 1"]:
        assert mine(0, arguments).stderr == ""
    assert texts() == ["late", "new"] and access("net/core.conf") == (0o640, 0, SERVER, None, None)
    assert access("net/.switchset") == (0o700, 0, 0, None, None)

# Root undoes my change, and I undo that.
prepare()
mine(0, "commit")
for arguments in ["undo 1", "commit"]:
    roots(0, arguments)
assert len(mine(0, "history").stdout.splitlines()) == 2
for arguments in ["undo 2", "commit", "prune 2"]:
    mine(0, arguments)
assert texts() == ["new", "new"]

# Root is refused an interrupted change, which I then end.
prepare()
kill_between_swaps()
with open("net/core.conf", "w") as editor:
    editor.write("edit")
    editor.flush()
    roots(2, "resolve old core.conf")
mine(0, "resolve old core.conf")
assert texts() == ["old", "old"] and Path("net/.switchset/swaps/2/core.conf").read_text() == "edit"
