#!/usr/bin/env python3
# What the built program, $PROGRAM, does at a file that won't move. The simulated disk has no
# immutable files, and doesn't enforce the sticky bit.
import os
from contextlib import contextmanager
from itertools import product
from pathlib import Path

from program import run
from venue import add, chattr, each_interruption, fresh_venue


def prepare():
    fresh_venue()
    run(0, "prepare next")


def expect_old_set(result, stuck):
    assert result.stdout.startswith("change 1: the old set is in place\n"), result
    assert f"the new set couldn't be finished: net/{stuck}" in result.stdout, result
    assert "mixed" not in result.stdout + result.stderr, result
    files = {str(path): path.read_text() for path in Path("net").rglob("*.conf")}
    live = {path: text for path, text in files.items() if ".switchset" not in path}
    assert live == {"net/aps/gate.conf": "old", "net/core.conf": "old"}, live
    assert run(0, "status").stdout.startswith("change 1: ended with the old set\n")


# A commit goes back by itself, and the change can be tried again once the cause is fixed.
prepare()
with chattr("i", "net/core.conf"):
    expect_old_set(run(3, "commit"), "core.conf")
run(0, "prepare net/.switchset/saved/new")
assert run(0, "commit").stdout.startswith("change 2: the new set is in place\n")

# A recovery names the live file, and not its slot.
next(each_interruption(prepare))
with chattr("i", "net/core.conf"):
    expect_old_set(run(0, "recover"), "core.conf")


# Each way to keep a file where it is that a commit only finds at its swap.
@contextmanager
def in_sticky_folder(path):
    os.chown(path, 7, 0)
    os.chown(Path(path).parent, 7, 0)
    Path(path).parent.chmod(0o1777)
    yield


PINS = [
    lambda path: chattr("i", path),
    lambda path: chattr("a", path),
    lambda path: chattr("a", Path(path).parent),
    in_sticky_folder,
]


def prepare_with_added_file():
    fresh_venue()
    add("aps/east/bar.conf", 0o644)
    run(0, "prepare next")


# Leaves the change ready for that command, with no file swapped, and returns its exit code.
def ready_for(arguments, after_kill):
    if after_kill:
        next(each_interruption(prepare_with_added_file))
    else:
        prepare_with_added_file()
    return 0 if arguments == "recover" else 3


ENDINGS = [("commit", False), ("resolve new", False), ("resolve new", True), ("recover", True)]
NAMES = ["aps/east/bar.conf", "aps/gate.conf", "core.conf"]

for (arguments, after_kill), pin, name in product(ENDINGS, PINS, NAMES[1:]):
    exit_code = ready_for(arguments, after_kill)
    with pin(f"net/{name}"):
        expect_old_set(run(exit_code, arguments, as_technician=True), name)

# Each error by which Linux refuses a move, as it does for a mount that has been bound in.
REFUSALS = ["EPERM", "EACCES", "EBUSY", "EROFS", "EXDEV"]

for (arguments, after_kill), error, name in product(ENDINGS, REFUSALS, NAMES):
    exit_code = ready_for(arguments, after_kill)
    expect_old_set(run(exit_code, arguments, failing=("/^rename", Path(name).name, error)), name)

# So it is if the disk can't swap that file, or if an added file's folder can't be made.
for arguments, after_kill in ENDINGS:
    for failing, name in [
        (("/^rename", "core.conf", "EINVAL"), "core.conf"),
        (("/^mkdir", "net/aps", "EPERM"), "aps/east/bar.conf"),
    ]:
        exit_code = ready_for(arguments, after_kill)
        expect_old_set(run(exit_code, arguments, failing=failing), name)

# With any other error, and where there's no way back, the live file is named all the same.
prepare()
stopped = run(3, "commit", failing=("/^rename", "core.conf", "EIO"))
assert stopped.stderr.startswith("switchset: net/core.conf: ") and stopped.stdout == "", stopped
with chattr("i", "net/aps/gate.conf"), chattr("i", "net/core.conf"):
    for arguments, names in [
        ("resolve new", ["core.conf", "aps/gate.conf"]),
        ("recover", ["aps/gate.conf"]),
        ("resolve old", ["aps/gate.conf"]),
    ]:
        stopped = run(3, arguments)
        *causes, advice = stopped.stderr.splitlines()
        assert causes == [f"switchset: net/{name}: access is denied" for name in names], stopped
        assert advice.startswith("The set may be mixed.") and stopped.stdout == "", stopped
assert run(0, "recover").stdout.startswith("change 1: the old set is in place\n")
