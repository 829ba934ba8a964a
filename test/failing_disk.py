#!/usr/bin/env python3
# What the built program, $PROGRAM, does when a call that reads or sets a file's access fails.
import itertools
import os
from pathlib import Path

from venue import ACL, SERVER, access, acl, attempt, fresh_venue, run, set_access, texts

READER = acl(owner=6, reader=4, group=4, mask=4, other=0)


# Yields a command's result with each one of its uses of a system call failing in turn.
def each_failure(set_up, arguments, call, error):
    for n in itertools.count(1):
        set_up()
        result = attempt(arguments, faults=[f"--inject={call}:error={error}:when={n}"])
        if "(INJECTED)" not in Path("trace").read_text():
            return
        yield result


def prepare_served(its_acl):
    fresh_venue()
    set_access("net/core.conf", 0o640, SERVER)
    os.setxattr("net/core.conf", ACL, its_acl or b"")
    run(0, "prepare next")


# The commit either stops, and a later run finishes the job, or the server can still read the file.
for its_acl, call, error in [
    (None, "fchmod", "EIO"), (READER, "fsetxattr", "ENOSPC"), (READER, "fgetxattr", "EIO"),
]:
    for result in each_failure(lambda: prepare_served(its_acl), "commit", call, error):
        assert result.returncode in (0, 3), result
        if result.returncode == 3:
            run(0, "commit" if "change 1: prepared" in run(0, "status").stdout else "recover")
        assert texts() == ["new", "new"]
        assert access("net/aps/gate.conf") == (0o644, 0, 0, None, None), result
        assert access("net/core.conf") == (0o640, 0, SERVER, its_acl, None), result
