#!/usr/bin/env python3
# Which extended attributes the built program, $PROGRAM, passes on. The simulated disk has none.
import os
import shutil
import struct
from pathlib import Path

from program import run
from venue import fresh_venue

CORE = Path("net/core.conf")

# A removed file returns with its attributes, even once its swap folder has gone.
fresh_venue()
os.setxattr(CORE, "user.note", b"kept")
os.makedirs("none")
for arguments in ["prepare none --remove core.conf", "commit"]:
    run(0, arguments)
shutil.rmtree("net/.switchset/swaps/1")
for arguments in ["undo 1", "commit"]:
    run(0, arguments)
assert CORE.read_text() == "old" and os.getxattr(CORE, "user.note") == b"kept"

# A capability belongs to the old bytes, so it's dropped without a warning.
fresh_venue()
os.setxattr(CORE, "user.note", b"kept")
os.setxattr(CORE, "security.capability", struct.pack("<5I", 0x02000000, 1 << 10, 0, 0, 0))
for arguments in ["prepare next", "commit"]:
    assert run(0, arguments).stderr == ""
assert CORE.read_text() == "new" and os.listxattr(CORE) == ["user.note"]
