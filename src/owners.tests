// A technician who isn't root can't give a file away, or put it in a group that they aren't in.
import server/scenarios { main_host }
import ./main
import ./venue {
  Access, access_at, failure, kill_commit_at_intent, live, prepare, set_access, starting_files,
  switchset,
}

const technician = 5
const own_group = 6
const server_group = 50

const private = Access { mode: 0o640, user: technician, group: own_group }
const served = Access { mode: 0o640, user: technician, group: server_group }

fn act_as(user: Int, group: Int) {
  main_host().edit_disk(disk => {
    disk.user = user
    disk.group = group
  })
}

fn set_as_root(path: Path, access: Access) {
  act_as(0, 0)
  set_access(path, access)
  act_as(technician, own_group)
}

// The change replaces gate.conf and core.conf, and isn't prepared yet.
fn as_technician(gate: Access, core: Access, scene: fn()) {
  files = starting_files.filter(((path, _)) => not path.ends_with("bar.conf"))
  scenarios.run(main.main, autostart: false, files: files, () => {
    set_as_root("net", Access { ..private, mode: 0o755 })
    set_as_root("net/aps", Access { ..private, mode: 0o755 })
    set_as_root("net/aps/gate.conf", gate)
    set_as_root("net/core.conf", core)
    scene()
  })
}

test "a commit that would lock the server out is refused until I'm in its group" with scenarios {
  as_technician(served, served, () => {
    prepare()
    expect switchset("commit") == failure(2, """
      refused, because these files would lose a group that matters
        net/aps/gate.conf: it needs group 50
        net/core.conf: it needs group 50
      The change is still prepared. Run this again as a member of each group, or as root.
      """)
    expect live(:gate) == "gate 1" and access_at("net/aps/gate.conf") == served
    expect live(:core) == "core 1" and access_at("net/core.conf") == served
    expect switchset("status").stdout.starts_with("change 1: prepared\n")

    act_as(technician, server_group)
    commit = switchset("commit")
    expect commit.exit_code == 0 and commit.stderr == ""
    expect commit.stdout.ends_with(" .switchset/swaps/1\n")
    expect live(:gate) == "gate 2" and access_at("net/aps/gate.conf") == served
    expect live(:core) == "core 2" and access_at("net/core.conf") == served
  })
}

test "a file that becomes mine is named, and one that doesn't move isn't" with scenarios {
  as_technician(Access { mode: 0o644 }, served, () => {
    scenarios.write_file("next/core.conf", "core 1")
    prepare()
    commit = switchset("commit")
    expect commit.exit_code == 0
    expect commit.stderr
      == "switchset: net/aps/gate.conf: its swap gives it owner:group 5:6 in place of 0:0\n"
    expect live(:gate) == "gate 2"
    expect access_at("net/aps/gate.conf") == Access { ..private, mode: 0o644 }
    expect access_at("net/core.conf") == served
  })
}

test "a recovery isn't refused over a group, and names the file" with scenarios {
  as_technician(private, private, () => {
    prepare()
    kill_commit_at_intent()
    set_as_root("net/core.conf", served)
    recovery = switchset("recover")
    expect recovery.exit_code == 0 and live(:gate) == "gate 2" and live(:core) == "core 2"
    expect recovery.stderr
      == "switchset: net/core.conf: its swap gives it owner:group 5:6 in place of 5:50\n"
  })
}
