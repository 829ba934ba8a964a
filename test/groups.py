#!/usr/bin/env python3
# What the built program, $PROGRAM, does once root has put the technician's files in the server's
# group. The simulated disk has no ACLs.
import os
import subprocess
import sys
from pathlib import Path

from program import DEFAULT_ACL, access, acl
from stories import Story, expect_same, grant
from venue import SERVER, fresh_venue, kill_between_swaps, mine, named, set_access, texts

STORIES = int(sys.argv[1]) if sys.argv[1:] else 12  # of each kind. slow/groups.sh asks for more.
BOTH = ["aps/gate.conf", "core.conf"]
FOLDER_ACL = acl(owner=7, reader=5, group=5, mask=5, other=5)  # a default one


def below_default_acl():
    fresh_venue()
    os.setxattr("net", DEFAULT_ACL, FOLDER_ACL)
    for name in BOTH:
        os.chmod(f"net/{name}", 0o640)


# Below a default ACL, a recovery still isn't stopped by a group, and lets no new reader in.
below_default_acl()
mine(0, "prepare next")
kill_between_swaps()
for name in BOTH:
    set_access(f"net/{name}", 0o640, SERVER)
assert named(mine(0, "recover")) == ["core.conf"] and texts() == ["new", "new"]
assert access("net/core.conf") == (0o600, 0, 0, None, None)
assert mine(0, "undo 1").stderr == ""

# Nor is a preparation, and its commit is refused in the usual way.
below_default_acl()
set_access("net/core.conf", 0o640, SERVER)
assert mine(0, "prepare next").stderr == ""
assert f"  net/core.conf: it needs group {SERVER}\n" in mine(2, "commit").stderr

# A file that loses its group keeps only what both that group and everyone else could do.
for before, after in [(0o640, 0o600), (0o604, 0o600), (0o664, 0o644), (0o440, 0o400)]:
    fresh_venue()
    mine(0, "prepare next")
    kill_between_swaps()
    set_access("net/core.conf", before, SERVER)
    assert named(mine(0, "recover")) == ["core.conf"] and access("net/core.conf").mode == after

# Other attributes pass to the new file, and one that the technician can't give is named.
fresh_venue()
for key in ["user.note", "security.note"]:
    os.setxattr("net/core.conf", key, b"kept")
assert mine(0, "prepare next").stderr == ""
assert mine(0, "commit").stderr == (
    "switchset: net/core.conf: its swap takes away its attribute security.note\n")
assert os.listxattr("net/core.conf") == ["user.note"]


def give_server_everything():
    subprocess.run(f"chgrp -R {SERVER} net; chmod -R o= net", shell=True, check=True)


def interrupt_and_give_away():
    fresh_venue()
    mine(0, "prepare next")
    kill_between_swaps()
    give_server_everything()


# Once all of net is in the server's group, an interrupted change can still go either way.
interrupt_and_give_away()
Path("net/core.conf").write_text("edit")
assert named(mine(0, "resolve old core.conf")) == BOTH and texts() == ["old", "old"]
assert [access(f"net/{name}").mode for name in BOTH] == [0o600, 0o600]

interrupt_and_give_away()
assert named(mine(0, "recover")) == ["core.conf"] and texts() == ["new", "new"]

# And one that has ended can be followed by another.
fresh_venue()
for arguments in ["prepare next", "commit"]:
    mine(0, arguments)
give_server_everything()
assert mine(0, "undo 1").stderr == ""
refusal = mine(2, "commit").stderr
assert all(f"  net/{name}: it needs group {SERVER}\n" in refusal for name in BOTH)
assert mine(0, "discard").stderr == ""


# In any story, a default ACL on net changes no answer. Files are only added below aps, which
# doesn't get it.
class BelowDefaultAcl(Story):
    def begin(self):
        os.setxattr("net", DEFAULT_ACL, FOLDER_ACL)


expect_same(Story, BelowDefaultAcl, range(STORIES))


# Nor does it matter if a new group, mode or ACL reaches the engine's own files too.
class Thorough(Story):
    def give(self, its_grant):
        super().give(its_grant)
        for path in Path("net/.switchset").rglob("*"):
            if path.is_file():
                grant(path, *its_grant)
            else:
                os.chown(path, -1, its_grant[1])


expect_same(Story, Thorough, range(20, 20 + STORIES))


# Nor does a chmod of just those, between any two commands.
class Guarded(Story):
    def between_commands(self):
        change = self.aside.choice(["go=", "g+rwX", "a+rX", "u+x"])
        subprocess.run(["chmod", "-R", change, "net/.switchset"], check=True)


expect_same(Story, Guarded, range(50, 50 + STORIES))
