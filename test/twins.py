#!/usr/bin/env python3
# Compares what the built program, $PROGRAM, adds with what Linux gives a file or a folder that's
# created beside it.
import os
import random
import sys
from pathlib import Path

from program import DEFAULT_ACL, access, acl, run
from venue import SERVER, add, each_interruption, fresh_venue, set_access

DEFAULT_ACLS = [
    None,
    None,
    acl(owner=7, reader=5, group=0, mask=5, other=0),
    acl(owner=7, reader=7, group=7, mask=7, other=5),
    acl(owner=6, reader=4, group=4, mask=6, other=0),
    acl(owner=7, group=5, mask=7, other=1),
    acl(owner=7, group=7, other=0),
]
FILES = ["top.conf", "aps/bar.conf", "aps/east/x.conf", "aps/east/far/y.conf", "west/z.conf"]
FOLDERS = ["aps/east", "aps/east/far", "west"]


def draw_folder(draw, path, groups):
    set_access(path, draw.choice([0o755, 0o2750]), draw.choice(groups))
    os.setxattr(path, DEFAULT_ACL, draw.choice(DEFAULT_ACLS) or b"")


def prepare_drawn(seed, groups, **options):
    draw = random.Random(seed)
    fresh_venue()
    os.mkdir("net/.switchset", 0o700)
    draw_folder(draw, "net", groups)
    draw_folder(draw, "net/aps", groups)
    if draw.random() < 0.5:
        set_access("net/.switchset", 0o2770, 60)
        os.setxattr("net/.switchset", DEFAULT_ACL, DEFAULT_ACLS[3])
    for name in FILES:
        add(name, draw.choice([0o400, 0o600, 0o640, 0o644, 0o666, 0o775, 0o6755]))
    for name in FOLDERS:
        os.chmod(f"next/{name}", draw.choice([0o550, 0o700, 0o750, 0o777, 0o1777, 0o2775]))
    run(0, "prepare next", umask=draw.choice([0o002, 0o077]), **options)


def expect_as_created(umask, case):
    for name in FOLDERS + FILES:
        twin, mode = Path(f"net/{name}.twin"), access(f"next/{name}").mode
        os.umask(umask)
        if name in FOLDERS:
            twin.mkdir(mode)
            twin.chmod(access(twin).mode | 0o700)
        else:
            twin.touch(mode & 0o777)
        os.umask(0o022)
        found, expected = access(f"net/{name}"), access(twin)
        assert found == expected, (case, name, found, expected)


EXISTING = ["net", "net/aps", "net/aps/gate.conf", "net/core.conf"]

for seed in range(100):
    umask = [0o000, 0o002, 0o022, 0o027, 0o277][seed % 5]
    prepare_drawn(seed, [0, SERVER, 51])
    existing = [access(path) for path in EXISTING]
    assert run(0, "commit", umask=umask).stderr == ""
    expect_as_created(umask, seed)
    assert [access(path) for path in EXISTING] == existing

# The recovery's own umask makes no difference. slow/twins.sh asks for more of these draws.
for seed in range(int(sys.argv[1]) if sys.argv[1:] else 2):
    prepare = lambda: prepare_drawn(seed, [0], as_technician=True)
    for moment in each_interruption(prepare, as_technician=True, umask=0o027):
        run(0, "recover", as_technician=True, umask=[0o000, 0o077][seed % 2])
        expect_as_created(0o027, (seed, moment))

# A folder's group or default ACL is changed between the crash and the recovery.
for seed in range(20):
    next(each_interruption(lambda: prepare_drawn(seed, [0, SERVER])))
    draw_folder(random.Random(-seed - 100), "net/aps", [0, 51])
    run(0, "recover")
    expect_as_created(0o022, seed)
