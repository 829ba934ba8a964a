#!/usr/bin/env python3
# Kills the built program, $PROGRAM, as it swaps a large venue's files on a real disk.
import os
import shutil
from pathlib import Path

from program import ACL, access, acl, kill_once, printed, run

NAMES = [f"hall{i // 100:02}/device{i:04}.conf" for i in range(3000)]


# A removed file's version and contents are None.
def contents(version, name):
    return version and f"{version} {name}\n".encode() * 300


def live(name):
    try:
        return Path("net", name).read_bytes()
    except FileNotFoundError:
        return None


def is_whole(version):
    return all(live(name) == contents(version, name) for name in NAMES)


# Gives a file of mode 644 an ACL that names one further reader. The simulated disk has no ACLs.
def set_reader(path, user):
    os.setxattr(path, ACL, acl(owner=6, reader=4, group=4, mask=4, other=4, reader_id=user))


def kill_once_swapped(name, version, arguments):
    kill_once(arguments, lambda: live(name) == contents(version, name))
    assert live(name) == contents(version, name), arguments


for folder, version in [("net", "v1"), ("v2", "v2"), ("v3", "v3")]:
    for name in NAMES:
        Path(folder, name).parent.mkdir(parents=True, exist_ok=True)
        Path(folder, name).write_bytes(contents(version, name))

# Each way to change who may read a file: whether it has an ACL before, and what's done to it.
ACCESS_CHANGES = [
    (False, lambda path: path.chmod(0o600)),
    (False, lambda path: set_reader(path, 12)),
    (True, lambda path: None),
    (True, lambda path: path.chmod(0o600)),
    (True, lambda path: set_reader(path, 12)),
    (True, lambda path: os.removexattr(path, ACL)),
]
if os.geteuid() == 0:
    ACCESS_CHANGES += [
        (False, lambda path: os.chown(path, 5, -1)),
        (False, lambda path: os.chown(path, -1, 6)),
    ]

paths = [Path("net", name) for name in NAMES]
last_to_swap = list(zip(reversed(paths), ACCESS_CHANGES))
for path, (has_acl, _) in last_to_swap:
    path.chmod(0o644)
    if has_acl:
        set_reader(path, 11)

# A commit and two recoveries are killed. The third recovery finishes, and changes nobody's access.
run(0, "prepare v2")
kill_once_swapped(NAMES[0], "v2", "commit")
kill_once_swapped(NAMES[1000], "v2", "recover")
kill_once_swapped(NAMES[2000], "v2", "recover")
for path, (_, change_access) in last_to_swap:
    change_access(path)
expected = {path: access(path) for path in paths}
assert run(0, "recover").stdout.startswith("change 1: the new set is in place\n")
assert is_whole("v2")
wrong = [path.name for path in paths if access(path) != expected[path]]
assert not wrong, wrong

# After a crash, someone puts a swapped file back as it was. That's an edit too.
run(0, "prepare v3")
kill_once_swapped(NAMES[0], "v3", "commit")
Path("net", NAMES[0]).write_bytes(contents("v2", NAMES[0]))
files = [live(name) for name in NAMES]
assert f"  edited {NAMES[0]}\n" in run(1, "recover").stderr
assert files == [live(name) for name in NAMES]

resolution = run(0, f"resolve old {NAMES[0]}")
assert resolution.stdout.startswith("change 2: the old set is in place\n")
assert is_whole("v2")

# A preparation is killed once it has begun to replace the saved copies.
last_saved = Path("net/.switchset/saved/new", NAMES[-1])
inode = last_saved.stat().st_ino


def is_being_replaced():
    try:
        return last_saved.stat().st_ino != inode
    except FileNotFoundError:
        return True


kill_once("prepare net/.switchset/swaps/1", is_being_replaced)
assert run(0, "recover").stdout.startswith("change 3: the old set is in place\n")
assert run(0, "commit").stdout.startswith("change 3: the new set is in place\n")
assert is_whole("v1")

# Every file is removed, and the commit of that change's undo is killed as they return.
os.mkdir("none")
expected = {path: access(path) for path in paths}
run(0, "prepare none " + " ".join(f"--remove={name}" for name in NAMES))
kill_once_swapped(NAMES[1000], None, "commit")
assert run(0, "recover").stdout.startswith("change 4: the new set is in place\n")
assert is_whole(None)
shutil.rmtree("net/.switchset/swaps")
run(0, "undo 4")
kill_once_swapped(NAMES[1000], "v1", "commit")
assert run(0, "recover").stdout.startswith("change 5: the new set is in place\n")
assert is_whole("v1")
assert all(access(path) == expected[path] for path in paths)
assert printed(run(0, "history")).endswith("change 5: ended with the new set (undoes change 4)\n")
