#!/usr/bin/env python3
# What the built program, $PROGRAM, does when a call that reads or sets a file's access fails.
import os
from pathlib import Path

from program import ACL, DEFAULT_ACL, access, attempt, run
from stories import live_files
from venue import (
    FILE_ACL, SERVER, add, each_fault, expect_standing_in, fresh_venue, is_interrupted,
    kill_at_move_of, set_access, standing, texts,
)


def prepare_served(its_acl):
    fresh_venue()
    set_access("net/core.conf", 0o640, SERVER)
    os.setxattr("net/core.conf", ACL, its_acl or b"")
    run(0, "prepare next")


# The commit either stops, and a later run finishes the job, or the server can still read the file.
for its_acl, call, error in [
    (None, "fchmod", "EIO"), (FILE_ACL, "fsetxattr", "ENOSPC"), (FILE_ACL, "fgetxattr", "EIO"),
]:
    for result in each_fault(lambda: prepare_served(its_acl), "commit", [call], f"error={error}"):
        assert result.returncode in (0, 3), result
        if result.returncode == 3:
            expect_standing_in(run(0, "status"))
            run(0, "commit" if standing() == (1, "prepared") else "recover")
        assert texts() == ["new", "new"]
        assert access("net/aps/gate.conf") == (0o644, 0, 0, None, None), result
        assert access("net/core.conf") == (0o640, 0, SERVER, its_acl, None), result


# The change adds a file below a default ACL, removes one and replaces two.
def prepare_every_kind():
    fresh_venue()
    Path("net/aps/old.conf").write_text("old")
    for name in ["net/aps/old.conf", "net/core.conf"]:
        os.chown(name, 7, SERVER)
        os.setxattr(name, ACL, FILE_ACL)
        os.setxattr(name, "user.note", b"kept")
    os.setxattr("net/aps", DEFAULT_ACL, FILE_ACL)
    add("aps/z.conf", 0o640)
    run(0, "prepare next --remove aps/old.conf")


def interrupt():
    prepare_every_kind()
    attempt("commit", faults=kill_at_move_of("core.conf"))
    os.chmod("net/core.conf", 0o660)


def prepare_undo():
    prepare_every_kind()
    for arguments in ["commit", "undo 1"]:
        run(0, arguments)


def live_state():
    return {path: (path.read_text(), access(path), os.listxattr(path)) for path in live_files()}


# However a file comes to move, and whichever call fails, it's as it was or as a sound disk leaves it.
for set_up, arguments in [
    (prepare_every_kind, "commit"), (prepare_undo, "commit"),
    (interrupt, "recover"), (interrupt, "resolve new"), (interrupt, "resolve old"),
]:
    set_up()
    before = live_state()
    run(0, arguments)
    after = live_state()
    for call, error in [
        ("fchmod", "EIO"), ("fchmodat", "EIO"), ("fchown", "EDQUOT"), ("fchownat", "EDQUOT"),
        ("fsetxattr", "ENOSPC"), ("fgetxattr", "EIO"), ("flistxattr", "EIO"),
    ]:
        for result in each_fault(set_up, arguments, [call], f"error={error}"):
            for path, found in live_state().items():
                assert found in [before.get(path), after.get(path)], (call, path, result)
            if result.returncode != 0:
                assert result.returncode == 3 and result.stderr.startswith("switchset: net"), result
                expect_standing_in(run(0, "status"))
                run(0, "recover" if is_interrupted() and arguments == "commit" else arguments)
            assert live_state() == after, (call, result)
