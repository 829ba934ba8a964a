#!/usr/bin/env python3
# Has the built program, $PROGRAM, prune a season of shows on a real disk, and kills it on the way.
# Its set is 4 MB, and the argument is the number of shows.
import os
import sys
from pathlib import Path

from program import kill_once, printed, run

SHOWS = int(sys.argv[1]) if sys.argv[1:] else 4
LATEST = 2 * SHOWS
NAMES = [f"hall{i // 20}/device{i:03}.conf" for i in range(200)]
STATE = Path("net/.switchset")


def set_of(version):
    return {name: f"{version} {name}\n".encode().ljust(20_000, b"!") for name in NAMES}


def write_set(folder, version):
    for name, contents in set_of(version).items():
        Path(folder, name).parent.mkdir(parents=True, exist_ok=True)
        Path(folder, name).write_bytes(contents)


def holds(folder, version):
    return {name: Path(folder, name).read_bytes() for name in NAMES} == set_of(version)


# An odd change puts a show's set in place, and the next undoes that.
def version_after(change):
    return f"show {change}" if change % 2 else "house"


# Returns the changes that history doesn't show as pruned, having checked that they lost nothing.
def whole_changes():
    lines = printed(run(0, "history")).splitlines()
    assert len(lines) == LATEST and holds("net", "house")
    changes = [at + 1 for at, line in enumerate(lines) if not line.endswith(" (pruned)")]
    for change in changes:
        saved = STATE / ("saved" if change == LATEST else f"history/{change}/saved")
        assert holds(saved / "new", version_after(change))
        assert holds(saved / "old", version_after(change - 1))
        assert holds(STATE / f"swaps/{change}", version_after(change - 1))
    return changes


write_set("net", "house")
for change in range(1, LATEST, 2):
    write_set("show", version_after(change))
    for arguments in ["prepare show", "commit", f"undo {change}", "commit"]:
        run(0, arguments)

for folder in ["history/2/saved/new", "swaps/2"]:
    path = STATE / folder / NAMES[0]
    kill_once(f"prune {LATEST - 1}", lambda: not path.exists())
    assert not path.exists() and 2 not in whole_changes()

assert printed(run(0, f"prune {LATEST - 1}")) == "nothing to prune\n"
assert whole_changes() == [LATEST]
assert os.listdir(STATE / "swaps") == [str(LATEST)]
assert {path.name for path in STATE.glob("history/*/*")} == {"journal", "pruned"}

run(2, f"undo {LATEST - 1}")
run(0, f"undo {LATEST}")
run(0, "commit")
assert holds("net", version_after(LATEST - 1))
