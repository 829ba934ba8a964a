# A small venue on a real disk, for the scripts that need root to set one up.
import hashlib
import itertools
import json
import os
import re
import shutil
import subprocess
import sys
from contextlib import contextmanager, nullcontext
from pathlib import Path

from program import acl, attempt, run

SERVER = 50  # the server's group
FILE_ACL = acl(owner=6, reader=4, group=4, mask=4, other=0)  # 640, with one further reader
KILL = "signal=KILL"  # a fault, as strace has it


def skip(reason):
    Path(os.environ["SKIP_FILE"]).write_text(reason)
    sys.exit(0)


if os.geteuid() != 0 or not all(map(shutil.which, ["chattr", "setpriv", "strace"])):
    skip("it needs root, chattr, setpriv and strace")
os.umask(0o022)


# The change in next/ replaces aps/gate.conf and core.conf.
def fresh_venue():
    for folder, text in [("net", "old"), ("next", "new")]:
        shutil.rmtree(folder, ignore_errors=True)
        Path(folder, "aps").mkdir(parents=True)
        Path(folder, "aps/gate.conf").write_text(text)
        Path(folder, "core.conf").write_text(text)


def add(name, mode):
    path = Path("next", name)
    path.parent.mkdir(parents=True, exist_ok=True)
    path.write_text("new")
    path.chmod(mode)


def set_access(path, mode, group):
    os.chown(path, -1, group)
    os.chmod(path, mode)


@contextmanager
def chattr(flag, path):
    if subprocess.run(["chattr", f"+{flag}", path]).returncode != 0:
        skip("it needs a disk with immutable files")
    try:
        yield
    finally:
        subprocess.run(["chattr", f"-{flag}", path], check=True)


def mine(exit_code, arguments):
    return run(exit_code, arguments, as_technician=True)


# No script logs in as anyone else. To make root and the technician two users all the same, the
# technician's files are given to this user and group for as long as root runs, and root's to user 0.
# Then the two trade places again, on the disk and in the journals.
OTHER = 1000


def trade_places():
    def traded(number):
        return {0: OTHER, OTHER: 0}.get(number, number)

    for path in [Path("net"), Path("next"), *Path("net").rglob("*"), *Path("next").rglob("*")]:
        stat = path.stat()
        os.chown(path, traded(stat.st_uid), traded(stat.st_gid))
        if path.name == "journal":
            body = re.sub(r'("user": |"group": )(\d+)', lambda it: f"{it[1]}{traded(int(it[2]))}",
                          path.read_text().partition("\n")[2])
            path.write_text(f"{hashlib.sha256(body.encode()).hexdigest()}\n{body}")


@contextmanager
def roots_turn():
    trade_places()
    try:
        yield
    finally:
        trade_places()


def kill_at_move_of(name):
    return ["-P", Path(name).name, "--inject=/^rename:signal=KILL"]


def texts():
    return [Path("net", name).read_text() for name in ["aps/gate.conf", "core.conf"]]


def kill_between_swaps():
    attempt("commit", as_technician=True, faults=kill_at_move_of("core.conf"))
    assert texts() == ["new", "old"]


# The files that a run has warned of.
def named(result):
    return [line.removeprefix("switchset: net/").split(": ")[0]
            for line in result.stderr.splitlines()]


# Returns the latest change's number and phase.
def standing():
    journal = json.loads(Path("net/.switchset/journal").read_text().partition("\n")[2])
    phase = journal["phase"]
    return journal["change"], phase if phase == "discarded" else next(iter(phase))


def is_interrupted():
    return standing()[1] == "swapping"


# Checks that what status or history printed agrees with the journal.
def expect_standing_in(result):
    number, phase = standing()
    word = {"swapping": "interrupted", "finished": "ended"}.get(phase, phase)
    assert f"change {number}: {word}" in result.stdout, result


# Sets up and runs a command over and over, with the fault at each use of each of these system calls
# in turn, or at every `stride`th. Yields each result. For each call, the last is that of a run that
# ended before its fault was due. `turn` surrounds the run, and `options` are those of `attempt`.
def each_fault(set_up, arguments, calls, fault, stride=1, turn=nullcontext, **options):
    for call in calls:
        for n in itertools.count(1, stride):
            set_up()
            with turn():
                faults = [f"--trace={call}", f"--inject={call}:{fault}:when={n}"]
                result = attempt(arguments, faults=faults, **options)
            if fault == KILL:
                assert result.returncode in (0, -9), result
            was_hit = result.returncode == -9 or "(INJECTED)" in Path("trace").read_text()
            yield result
            if not was_hit:
                break


# Prepares a change and interrupts its commit, before each change to the disk after its journal.
def each_interruption(prepare, **options):
    calls = ["/^mkdir", "/^rename", "/chmod", "/chown", "fsync"]
    return (killed for killed in each_fault(prepare, "commit", calls, KILL, **options)
            if is_interrupted())
