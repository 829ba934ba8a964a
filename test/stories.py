# Draws a story of commands, kills and edits, and plays it twice on a real disk. The second time,
# something is different that the technician shouldn't be able to notice.
import os
import random
from pathlib import Path

from program import ACL, access, acl, attempt
from venue import FILE_ACL, SERVER, add, fresh_venue, kill_at_move_of, named, set_access, standing

# A mode, a group and an ACL that root may give the configuration files.
GRANTS = [
    (0o644, 0, None),
    (0o640, 0, None),
    (0o440, 0, None),
    (0o640, 0, acl(owner=6, reader=4, group=0, mask=4, other=0)),
    (0o644, SERVER, None),
    (0o640, SERVER, None),
    (0o664, SERVER, None),
    (0o640, SERVER, FILE_ACL),
]


def grant(path, mode, group, its_acl):
    os.setxattr(path, ACL, its_acl or b"")
    set_access(path, mode, group)


def live_paths():
    return sorted(path for path in Path("net").rglob("*") if ".switchset" not in path.parts)


def live_files():
    return [path for path in live_paths() if path.is_file()]


# The plain telling, which a subclass departs from.
class Story:
    grants = GRANTS

    def __init__(self, seed):
        self.draw = random.Random(seed)
        self.aside = random.Random(-seed - 1)  # for what only one telling does

    def begin(self):
        pass

    def between_commands(self):
        pass

    def give(self, its_grant):
        for path in live_files():
            grant(path, *its_grant)

    def run(self, arguments, umask, faults):
        return attempt(arguments, True, umask, faults)

    # Each change replaces two files, adds one in a new folder, and may remove an earlier one.
    def prepare(self, turn):
        removable = [path for path in live_files() if path.name.startswith("z")]
        for path in Path("next/aps").glob("hall*/*"):
            path.unlink()
        for name in ["aps/gate.conf", "core.conf"]:
            Path("next", name).write_text(f"turn {turn}")
        add(f"aps/hall{turn}/z{turn}.conf", self.draw.choice([0o600, 0o640, 0o644, 0o664]))
        if not removable:
            return "prepare next"
        return f"prepare next --remove {self.draw.choice(removable).relative_to('net')}"

    def next_command(self, turn):
        number, phase = standing()
        if phase == "prepared":
            return self.draw.choice(["commit"] * 5 + ["resolve new", "resolve old", "discard"])
        if phase == "swapping":
            if self.draw.random() < 0.2:
                Path("edit").write_text(f"edit {turn}")
                os.rename("edit", "net/core.conf")
            return self.draw.choice(["recover", "resolve new core.conf", "resolve old core.conf"])
        if self.draw.random() < 0.5:
            return self.prepare(turn)
        return self.draw.choice([f"undo {number}"] * 2 + [f"prune {number - 1}", "recover"])

    # Yields each command, its answer, and the folder that it leaves.
    def play(self, turns):
        fresh_venue()
        Path("net/aps/z.conf").write_text("old")
        self.begin()
        assert attempt(self.prepare(0), as_technician=True).returncode == 0
        for turn in range(1, turns):
            if self.draw.random() < 0.3:
                self.give(self.draw.choice(self.grants))
            self.between_commands()
            arguments = self.next_command(turn)
            can_swap = standing()[1] in ["prepared", "swapping"]
            is_killed = can_swap and self.draw.random() < 0.4
            faults = kill_at_move_of(self.draw.choice(live_files())) if is_killed else ()
            result = self.run(arguments, self.draw.choice([0o022, 0o027, 0o077]), faults)

            # A warning names a configuration file, or where an edit of one is kept.
            if result.returncode == 0:
                assert all(name.endswith(".conf") for name in named(result)), result
            files = {str(path): (path.is_file() and path.read_text(), access(path))
                     for path in live_paths()}
            yield arguments, result.returncode, result.stdout, result.stderr, files


def expect_same(plain, departure, seeds, turns=16):
    for seed in seeds:
        expected = list(plain(seed).play(turns))
        for turn, found in enumerate(departure(seed).play(turns)):
            commands = [told[:2] for told in expected[:turn + 1]]
            assert found == expected[turn], (seed, commands, found, expected[turn])
