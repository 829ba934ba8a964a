#!/usr/bin/env python3
# What the built program, $PROGRAM, gives added files and folders. The simulated disk has no ACLs,
# and doesn't hand the set-group-ID bit down.
import os
from pathlib import Path

from program import DEFAULT_ACL, access, acl, run
from venue import SERVER, add, each_interruption, fresh_venue, set_access


def prepare_in_server_folder(file_mode):
    fresh_venue()
    set_access("net/aps", 0o2750, SERVER)
    add("aps/bar.conf", file_mode)
    add("aps/east/x.conf", file_mode)
    os.chmod("next/aps/east", 0o750)
    run(0, "prepare next")


def expect_in_server_group():
    assert access("net/aps/bar.conf") == (0o640, 0, SERVER, None, None)
    assert access("net/aps/east/x.conf") == (0o640, 0, SERVER, None, None)
    assert access("net/aps/east") == (0o2750, 0, SERVER, None, None)


# A set-group-ID folder gives its group to what's added below it.
prepare_in_server_folder(0o640)
assert run(0, "commit").stderr == ""
expect_in_server_group()

for _ in each_interruption(lambda: prepare_in_server_folder(0o640)):
    run(0, "recover")
    expect_in_server_group()

# An added file gets its folder's default ACL, and a replaced one doesn't.
fresh_venue()
os.setxattr("net/aps", DEFAULT_ACL, acl(owner=7, reader=5, group=0, mask=5, other=0))
add("aps/bar.conf", 0o644)
run(0, "prepare next")
run(0, "commit")
assert access("net/aps/bar.conf").acl == acl(owner=6, reader=5, group=0, mask=4, other=0)
assert access("net/aps/gate.conf").acl is None

# A technician who can't give an added file its group is refused if that matters, and told if not.
prepare_in_server_folder(0o640)
refusal = run(2, "commit", as_technician=True).stderr
assert "net/aps/bar.conf: " in refusal and "net/aps/east/x.conf: " in refusal
assert os.listdir("net/aps") == ["gate.conf"] and Path("net/core.conf").read_text() == "old"

prepare_in_server_folder(0o644)
notices = run(0, "commit", as_technician=True).stderr
assert "net/aps/bar.conf: " in notices and "net/aps/east/x.conf: " in notices
assert access("net/aps/bar.conf") == (0o644, 0, 0, None, None)
assert access("net/aps/east") == (0o2750, 0, SERVER, None, None)

# A folder that someone else makes in the meantime is left as it is.
next(each_interruption(lambda: prepare_in_server_folder(0o640)))
os.mkdir("net/aps/east")
set_access("net/aps/east", 0o2555, 51)
run(0, "recover")
assert access("net/aps/east") == (0o2555, 0, 51, None, None)
assert access("net/aps/east/x.conf") == (0o640, 0, 51, None, None)

# A change that's tried again from its saved copies has the same modes.
prepare_in_server_folder(0o660)
for arguments in ["discard", "prepare net/.switchset/saved/new"]:
    run(0, arguments)
run(0, "commit", umask=0)
assert (access("net/aps/east").mode, access("net/aps/east/x.conf").mode) == (0o2750, 0o660)
