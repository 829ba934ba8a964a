#!/usr/bin/env python3
# Kills the built program, $PROGRAM, as it swaps a large venue's files on a real disk.
import os
import shutil
import struct
import subprocess
from pathlib import Path

PROGRAM = os.environ["PROGRAM"]
NAMES = [f"hall{i // 100:02}/device{i:04}.conf" for i in range(3000)]
ACL = "system.posix_acl_access"


# A removed file's version and contents are None.
def contents(version, name):
    return version and f"{version} {name}\n".encode() * 300


def live(name):
    try:
        return Path("net", name).read_bytes()
    except FileNotFoundError:
        return None


def is_whole(version):
    return all(live(name) == contents(version, name) for name in NAMES)


# Gives a file of mode 644 an ACL that names one further reader. The simulated disk has no ACLs.
def set_reader(path, user):
    entries = [(1, 6, -1), (2, 4, user), (4, 4, -1), (16, 4, -1), (32, 4, -1)]
    encoded = b"".join(struct.pack("<HHi", *entry) for entry in entries)
    os.setxattr(path, ACL, struct.pack("<I", 2) + encoded)


def access(path):
    stat = path.stat()
    acl = os.getxattr(path, ACL) if ACL in os.listxattr(path) else None
    return stat.st_mode, stat.st_uid, stat.st_gid, acl


def run(exit_code, *arguments):
    result = subprocess.run([PROGRAM, "net", *arguments], capture_output=True, text=True)
    assert result.returncode == exit_code, result
    return result.stdout + result.stderr


def kill_once_swapped(name, version, *arguments):
    process = subprocess.Popen([PROGRAM, "net", *arguments], stdout=subprocess.DEVNULL)
    while process.poll() is None and live(name) != contents(version, name):
        pass
    process.kill()
    process.wait()
    assert live(name) == contents(version, name), arguments


for folder, version in [("net", "v1"), ("v2", "v2"), ("v3", "v3")]:
    for name in NAMES:
        Path(folder, name).parent.mkdir(parents=True, exist_ok=True)
        Path(folder, name).write_bytes(contents(version, name))

# Each way to change who may read a file: whether it has an ACL before, and what's done to it.
ACCESS_CHANGES = [
    (False, lambda path: path.chmod(0o600)),
    (False, lambda path: set_reader(path, 12)),
    (True, lambda path: None),
    (True, lambda path: path.chmod(0o600)),
    (True, lambda path: set_reader(path, 12)),
    (True, lambda path: os.removexattr(path, ACL)),
]
if os.geteuid() == 0:
    ACCESS_CHANGES += [
        (False, lambda path: os.chown(path, 5, -1)),
        (False, lambda path: os.chown(path, -1, 6)),
    ]

paths = [Path("net", name) for name in NAMES]
last_to_swap = list(zip(reversed(paths), ACCESS_CHANGES))
for path, (has_acl, _) in last_to_swap:
    path.chmod(0o644)
    if has_acl:
        set_reader(path, 11)

# A commit and two recoveries are killed. The third recovery finishes, and changes nobody's access.
run(0, "prepare", "v2")
kill_once_swapped(NAMES[0], "v2", "commit")
kill_once_swapped(NAMES[1000], "v2", "recover")
kill_once_swapped(NAMES[2000], "v2", "recover")
for path, (_, change_access) in last_to_swap:
    change_access(path)
expected = {path: access(path) for path in paths}
assert run(0, "recover").startswith("change 1: the new set is in place\n")
assert is_whole("v2")
wrong = [path.name for path in paths if access(path) != expected[path]]
assert not wrong, wrong

# After a crash, someone puts a swapped file back as it was. That's an edit too.
run(0, "prepare", "v3")
kill_once_swapped(NAMES[0], "v3", "commit")
Path("net", NAMES[0]).write_bytes(contents("v2", NAMES[0]))
files = [live(name) for name in NAMES]
assert f"  edited {NAMES[0]}\n" in run(1, "recover")
assert files == [live(name) for name in NAMES]

assert run(0, "resolve", "old", NAMES[0]).startswith("change 2: the old set is in place\n")
assert is_whole("v2")

# A preparation is killed once it has begun to replace the saved copies.
last_saved = Path("net/.switchset/saved/new", NAMES[-1])
inode = last_saved.stat().st_ino
going_back = [PROGRAM, "net", "prepare", "net/.switchset/swaps/1"]
process = subprocess.Popen(going_back, stdout=subprocess.DEVNULL)
try:
    while process.poll() is None and last_saved.stat().st_ino == inode:
        pass
except FileNotFoundError:
    pass
process.kill()
process.wait()
assert run(0, "recover").startswith("change 3: the old set is in place\n")
assert run(0, "commit").startswith("change 3: the new set is in place\n")
assert is_whole("v1")

# Every file is removed, and the commit of that change's undo is killed as they return.
os.mkdir("none")
expected = {path: access(path) for path in paths}
run(0, "prepare", "none", *(f"--remove={name}" for name in NAMES))
kill_once_swapped(NAMES[1000], None, "commit")
assert run(0, "recover").startswith("change 4: the new set is in place\n") and is_whole(None)
shutil.rmtree("net/.switchset/swaps")
run(0, "undo", "4")
kill_once_swapped(NAMES[1000], "v1", "commit")
assert run(0, "recover").startswith("change 5: the new set is in place\n") and is_whole("v1")
assert all(access(path) == expected[path] for path in paths)
assert run(0, "history").endswith("change 5: ended with the new set (undoes change 4)\n")
