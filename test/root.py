#!/usr/bin/env python3
# What the technician can do with the built program, $PROGRAM, after root has run it. The simulated
# disk lets anyone write in root's folders.
import os
import subprocess
import sys
from pathlib import Path

from program import access, attempt, run
from stories import GRANTS, Story, expect_same, live_files, live_paths
from venue import (
    KILL, OTHER, SERVER, add, each_fault, expect_standing_in, fresh_venue, is_interrupted,
    kill_between_swaps, mine, roots_turn, set_access, texts,
)

IS_THOROUGH = sys.argv[1:] == ["all"]  # as slow/root.sh asks
CALLS = ["/^mkdir", "fchown", "/^rename"]  # those that make, hand over or move something


def roots(exit_code, arguments, umask=0o022):
    with roots_turn():
        return run(exit_code, arguments, umask=umask)


def prepare():
    fresh_venue()
    mine(0, "prepare next")


# Root makes the commit that I was refused.
for umask in [0o022, 0o077]:
    prepare()
    set_access("net/core.conf", 0o640, SERVER)
    mine(2, "commit")
    roots(0, "commit", umask)
    assert mine(0, "recover").stdout.startswith("change 1: the new set is in place\n")
    Path("next/core.conf").unlink()
    Path("next/aps/gate.conf").write_text("late")
    for arguments in ["prepare next", "commit", "prune 1"]:
        assert mine(0, arguments).stderr == ""
    assert texts() == ["late", "new"] and access("net/core.conf") == (0o640, 0, SERVER, None, None)
    assert access("net/.switchset") == (0o700, 0, 0, None, None)

# Root undoes my change, and I undo that.
prepare()
mine(0, "commit")
for arguments in ["undo 1", "commit"]:
    roots(0, arguments)
assert len(mine(0, "history").stdout.splitlines()) == 2
for arguments in ["undo 2", "commit", "prune 2"]:
    mine(0, arguments)
assert texts() == ["new", "new"]

# Root is refused an interrupted change, which I then end.
prepare()
kill_between_swaps()
with open("net/core.conf", "w") as editor:
    editor.write("edit")
    editor.flush()
    roots(2, "resolve old core.conf")
mine(0, "resolve old core.conf")
assert texts() == ["old", "old"] and Path("net/.switchset/swaps/2/core.conf").read_text() == "edit"


# In any story, root may run any of the commands. There's no group that only root could give.
class Alone(Story):
    grants = [grant for grant in GRANTS if grant[1] != SERVER]


class WithRoot(Alone):
    def run(self, arguments, umask, faults):
        if self.aside.random() < 0.5:
            return super().run(arguments, umask, faults)
        with roots_turn():
            return attempt(arguments, False, umask, faults)


expect_same(Alone, WithRoot, range(100 if IS_THOROUGH else 10))


def prepare_with_folder():
    fresh_venue()
    add("aps/east/z.conf", 0o640)
    mine(0, "prepare next")


def interrupt():
    prepare_with_folder()
    attempt("commit", as_technician=True, faults=["--inject=renameat:signal=KILL:when=2"])


def commit():
    prepare_with_folder()
    mine(0, "commit")


def make_another_change():
    mine(0, "discard")
    number = int(mine(0, "prepare next").stdout.split()[1].rstrip(":"))
    assert mine(0, "commit").stderr == ""
    return number


# Wherever root is killed, I can end the change with a whole set, and go on to the next.
for set_up, arguments in [(prepare_with_folder, "commit"), (commit, "undo 1"),
                          (interrupt, "resolve old")]:
    for _ in each_fault(set_up, arguments, CALLS, KILL, turn=roots_turn, umask=0o777):
        assert mine(0, "recover").stderr == ""
        assert [path.read_text() for path in live_files()] in (["old"] * 2, ["new"] * 3)
        assert {access(path).user for path in live_paths()} == {0}
        assert {path.name for path in live_paths() if path.is_dir()} <= {"aps", "east"}
        assert mine(0, f"prune {make_another_change() - 1}").stderr == ""


# Root's secrets are closed to me by their own modes, or by their folders'. Two of them are new.
def keep_secrets():
    commit()
    for top, names in [("net", ["key.conf", "vault/a.conf"]),
                       ("next/roots", ["key.conf", "vault/b.conf", "pin.conf", "safe/c.conf"])]:
        for name in names:
            path = Path(top, name)
            path.parent.mkdir(parents=True, exist_ok=True)
            path.write_text(f"secret of {top}")
            os.chown(path, OTHER, OTHER)
            path.chmod(0o644 if "/" in name else 0o600)
    for folder in ["net/vault", "next/roots/safe"]:
        os.chown(folder, OTHER, OTHER)
        os.chmod(folder, 0o700)


def prepare_secrets():
    keep_secrets()
    roots(0, "prepare next/roots --remove vault/a.conf")


def commit_secrets():
    prepare_secrets()
    roots(0, "commit")


def expect_secrets_closed():
    search = ["setpriv", "--bounding-set=-all", "grep", "-rls", "secret", "net"]
    assert subprocess.run(search, capture_output=True, text=True).stdout == ""


# Wherever root is killed, I can read none of them, and their copies don't stop my next change.
for set_up, arguments in [(keep_secrets, "prepare next/roots --remove vault/a.conf"),
                          (prepare_secrets, "commit"), (commit_secrets, "undo 2")]:
    for _ in each_fault(set_up, arguments, CALLS, KILL, 1 if IS_THOROUGH else 5, turn=roots_turn):
        expect_secrets_closed()
        expect_standing_in(mine(0, "history"))
        if is_interrupted():
            roots(0, "resolve old")
        os.rename("next/roots", "roots")
        make_another_change()
        os.rename("roots", "next/roots")
        expect_secrets_closed()

# My prune keeps and names a displaced file that I can't read, since it may be an edit.
keep_secrets()
os.remove("next/roots/vault/b.conf")
os.remove("next/roots/safe/c.conf")
for arguments in ["prepare next/roots", "commit"]:
    roots(0, arguments)
assert access("net/pin.conf") == (0o600, OTHER, OTHER, None, None)
os.rename("next/roots", "roots")
make_another_change()
assert mine(0, "prune 2").stderr.startswith("switchset: net/.switchset/swaps/2/key.conf: kept")

# What root makes in a shared .switchset is shared too, whatever root's umask.
fresh_venue()
os.mkdir("net/.switchset")
set_access("net/.switchset", 0o2770, 60)
for arguments in ["prepare next", "commit", "undo 1"]:
    roots(0, arguments, 0o077)
for path in Path("net/.switchset").rglob("*"):
    if path.suffix != ".conf":
        assert access(path)[:3] == (0o2770 if path.is_dir() else 0o660, 0, 60), path
