#!/usr/bin/env python3
# What the built program, $PROGRAM, gives a removed file that returns. The simulated disk has no
# ACLs or immutable files.
import os
import shutil
from itertools import product
from pathlib import Path

from program import ACL, DEFAULT_ACL, access, acl, run
from venue import FILE_ACL, SERVER, chattr, each_interruption, fresh_venue, set_access

OLD = Path("net/aps/old.conf")


# The file's access changes after the preparation. Returns what it has then.
def prepare_removal(user=0, its_acl=None):
    fresh_venue()
    OLD.write_text("old")
    for folder in ["net", "net/aps"]:
        os.setxattr(folder, DEFAULT_ACL, acl(owner=7, reader=7, group=7, mask=7, other=5))
    run(0, "prepare next --remove aps/old.conf")
    os.chown(OLD, user, -1)
    set_access(OLD, 0o640, SERVER)
    if its_acl:
        os.setxattr(OLD, ACL, its_acl)
    return access(OLD)


def prepare_undo(*arguments):
    left_with = prepare_removal(*arguments)
    run(0, "commit")
    assert not OLD.exists()
    shutil.rmtree("net/.switchset/swaps")
    run(0, "undo 1")
    return left_with


# It returns with its own ACL or none, and not its folder's default, even across a kill.
for user, its_acl in product([0, 7], [None, FILE_ACL]):
    left_with = prepare_undo(user, its_acl)
    assert run(0, "commit", umask=0o077).stderr == ""
    assert (OLD.read_text(), access(OLD)) == ("old", left_with)

left_with = prepare_undo(7, FILE_ACL)
for moment in each_interruption(lambda: prepare_undo(7, FILE_ACL)):
    run(0, "recover")
    assert access(OLD) == left_with, moment

# A technician who isn't in its group can't bring it back by an undo.
prepare_undo()
assert f"{OLD}: it needs group {SERVER}" in run(2, "commit", as_technician=True).stderr
assert not OLD.exists() and Path("net/core.conf").read_text() == "new"

# But if their commit has to go back, the file loses nothing, and there's nothing to undo.
left_with = prepare_removal(0, FILE_ACL)
with chattr("i", "net/core.conf"):
    assert str(OLD) not in run(3, "commit", as_technician=True).stderr
assert (OLD.read_text(), access(OLD)) == ("old", left_with)
assert run(0, "history").stdout == "change 1: ended with the old set\n"
run(2, "undo 1")

# Nor does its group stop them from removing it.
for arguments in ["prepare next --remove aps/old.conf", "commit"]:
    run(0, arguments, as_technician=True)
assert not OLD.exists()

# It returns without set-ID and sticky bits, unless that would cost it its group.
for user, as_technician, mode in [(7, False, 0o750), (0, True, 0o750), (7, True, 0o7754)]:
    prepare_removal(user)
    OLD.chmod(0o7000 | mode)
    with chattr("i", "net/core.conf"):
        run(3, "commit", as_technician=as_technician)
    assert access(OLD)[:3] == (mode, user, SERVER), (user, as_technician, access(OLD))
