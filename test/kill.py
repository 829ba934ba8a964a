#!/usr/bin/env python3
# Kills the built program, $PROGRAM, as it swaps a large venue's files on a real disk.
import os
import struct
import subprocess
from pathlib import Path

PROGRAM = os.environ["PROGRAM"]
NAMES = [f"hall{i // 100:02}/device{i:04}.conf" for i in range(3000)]
ACL = "system.posix_acl_access"


def contents(version, name):
    return f"{version} {name}\n".encode() * 300


def live(name):
    return Path("net", name).read_bytes()


def is_whole(version):
    return all(live(name) == contents(version, name) for name in NAMES)


# Lets one further user read a file of mode 644, which stays its mode. The simulated disk has no ACLs.
def set_reader(path, user):
    entries = [(1, 6, -1), (2, 4, user), (4, 4, -1), (16, 4, -1), (32, 4, -1)]
    encoded = b"".join(struct.pack("<HHi", *entry) for entry in entries)
    os.setxattr(path, ACL, struct.pack("<I", 2) + encoded)


def run(exit_code, *arguments):
    result = subprocess.run([PROGRAM, "net", *arguments], capture_output=True, text=True)
    assert result.returncode == exit_code, result
    return result.stdout + result.stderr


def kill_once_swapped(name, version, *arguments):
    process = subprocess.Popen([PROGRAM, "net", *arguments], stdout=subprocess.DEVNULL)
    while process.poll() is None and live(name) != contents(version, name):
        pass
    process.kill()
    process.wait()
    assert live(name) == contents(version, name), arguments


for folder, version in [("net", "v1"), ("v2", "v2"), ("v3", "v3")]:
    for name in NAMES:
        Path(folder, name).parent.mkdir(parents=True, exist_ok=True)
        Path(folder, name).write_bytes(contents(version, name))

# A commit and two recoveries are killed, and the third recovery finishes.
revoked = Path("net", NAMES[-2])
set_reader(revoked, 11)
run(0, "prepare", "v2")
kill_once_swapped(NAMES[0], "v2", "commit")
kill_once_swapped(NAMES[1000], "v2", "recover")
kill_once_swapped(NAMES[2000], "v2", "recover")
Path("net", NAMES[-1]).chmod(0o600)
os.removexattr(revoked, ACL)
assert run(0, "recover").startswith("change 1: the new set is in place\n")
assert is_whole("v2")
assert Path("net", NAMES[-1]).stat().st_mode & 0o777 == 0o600
assert ACL not in os.listxattr(revoked)

# After a crash, someone puts a swapped file back as it was. That's an edit too.
run(0, "prepare", "v3")
kill_once_swapped(NAMES[0], "v3", "commit")
Path("net", NAMES[0]).write_bytes(contents("v2", NAMES[0]))
files = [live(name) for name in NAMES]
assert f"  edited {NAMES[0]}\n" in run(1, "recover")
assert files == [live(name) for name in NAMES]

assert run(0, "resolve", "old", NAMES[0]).startswith("change 2: the old set is in place\n")
assert is_whole("v2")

# A preparation is killed once it has begun to replace the saved copies.
last_saved = Path("net/.switchset/saved/new", NAMES[-1])
inode = last_saved.stat().st_ino
going_back = [PROGRAM, "net", "prepare", "net/.switchset/swaps/1"]
process = subprocess.Popen(going_back, stdout=subprocess.DEVNULL)
try:
    while process.poll() is None and last_saved.stat().st_ino == inode:
        pass
except FileNotFoundError:
    pass
process.kill()
process.wait()
assert run(0, "recover").startswith("change 3: the old set is in place\n")
assert run(0, "commit").startswith("change 3: the new set is in place\n")
assert is_whole("v1")
