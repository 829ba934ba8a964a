# Runs the built program, $PROGRAM, on the folder net, and looks at what it leaves. Any user may
# import this. Only running as the technician, or with faults, takes what venue.py asks for.
import os
import struct
import subprocess
from collections import namedtuple

PROGRAM = os.environ["PROGRAM"]
ACL = "system.posix_acl_access"
DEFAULT_ACL = "system.posix_acl_default"

Access = namedtuple("Access", "mode user group acl default_acl")


def access(path):
    stat, names = os.stat(path), os.listxattr(path)
    acls = [os.getxattr(path, name) if name in names else None for name in (ACL, DEFAULT_ACL)]
    return Access(stat.st_mode & 0o7777, stat.st_uid, stat.st_gid, *acls)


# `reader` is what one further user, `reader_id`, may do.
def acl(owner, group, other, reader=None, mask=None, reader_id=3000):
    entries = [(1, owner, -1), (2, reader, reader_id), (4, group, -1), (16, mask, -1),
               (32, other, -1)]
    encoded = [struct.pack("<HHi", *entry) for entry in entries if entry[1] is not None]
    return struct.pack("<I", 2) + b"".join(encoded)


# The technician is this same user without root's capabilities, whom Linux treats like anyone else.
def command(arguments, as_technician=False):
    prefix = ["setpriv", "--bounding-set=-all"] if as_technician else []
    return [*prefix, PROGRAM, "net", *arguments.split()]


# `faults` are options for strace.
def attempt(arguments, as_technician=False, umask=0o022, faults=()):
    tracer = ["strace", "-f", "--quiet=all", "-o", "trace", *faults] if faults else []
    words = tracer + command(arguments, as_technician)
    return subprocess.run(words, capture_output=True, text=True, umask=umask)


# `failing` is a system call, a name or a folder that it's given, and the error that it then gets.
def run(exit_code, arguments, as_technician=False, umask=0o022, failing=None):
    faults = []
    if failing:
        call, path, error = failing
        faults = ["-P", path, f"--inject={call}:error={error}"]
    result = attempt(arguments, as_technician, umask, faults)
    assert result.returncode == exit_code, result
    return result


def printed(result):
    return result.stdout + result.stderr


# Kills the command as soon as it has got that far, unless it ends first.
def kill_once(arguments, is_reached):
    process = subprocess.Popen(command(arguments), stdout=subprocess.DEVNULL)
    while process.poll() is None and not is_reached():
        pass
    process.kill()
    process.wait()
