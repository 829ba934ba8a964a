// A technician who isn't root can't give a file away, or put it in a group that they aren't in.
import io
import sim
import server/scenarios { CommandResult, main_host, power_loss, write_file }
import ./helpers {
  Access, access_at, act_as, failure, files_in, kill_commit_at_intent, max_operations, own_group,
  served, server_group, set_access, switchset, technician, with_files,
}
import ./venue { kill_commit_halfway, live, prepare, recover, set_live, starting_files }

const private = Access { mode: 0o640, user: technician, group: own_group }

fn set_as_root(path: Path, access: Access) {
  act_as(0, 0)
  set_access(path, access)
  act_as(technician, own_group)
}

// The change replaces gate.conf and core.conf, and isn't prepared yet.
fn as_technician(gate: Access, core: Access, scene: fn()) {
  files = starting_files.filter(((path, _)) => not path.ends_with("bar.conf"))
  with_files(files, () => {
    set_as_root("net", Access { ..private, mode: 0o755 })
    set_as_root("net/aps", Access { ..private, mode: 0o755 })
    set_as_root("net/aps/gate.conf", gate)
    set_as_root("net/core.conf", core)
    scene()
  })
}

test "a commit that would lock the server out is refused until I'm in its group" with scenarios {
  as_technician(served, served, () => {
    prepare()
    expect switchset("commit") == failure(2, """
      refused, because these files would lose a group that matters
        net/aps/gate.conf: it needs group 50
        net/core.conf: it needs group 50
      The change is still prepared. Run this again as a member of each group, or as root.
      """)
    expect live(:gate) == "gate 1" and access_at("net/aps/gate.conf") == served
    expect live(:core) == "core 1" and access_at("net/core.conf") == served
    expect switchset("status").stdout.starts_with("change 1: prepared\n")

    act_as(technician, server_group)
    commit = switchset("commit")
    expect commit.exit_code == 0 and commit.stderr == ""
    expect commit.stdout.ends_with(" .switchset/swaps/1\n")
    expect live(:gate) == "gate 2" and access_at("net/aps/gate.conf") == served
    expect live(:core) == "core 2" and access_at("net/core.conf") == served
  })
}

test "a file that becomes mine is named, and one that doesn't move isn't" with scenarios {
  as_technician(Access { mode: 0o644 }, served, () => {
    write_file("next/core.conf", "core 1")
    prepare()
    commit = switchset("commit")
    expect commit.exit_code == 0
    expect commit.stderr
      == "switchset: net/aps/gate.conf: its swap gives it owner:group 5:6 in place of 0:0\n"
    expect live(:gate) == "gate 2"
    expect access_at("net/aps/gate.conf") == Access { ..private, mode: 0o644 }
    expect access_at("net/core.conf") == served
  })
}

test "a recovery isn't refused over a group, and names the file" with scenarios {
  as_technician(private, private, () => {
    prepare()
    kill_commit_at_intent()
    set_as_root("net/core.conf", served)
    recovery = switchset("recover")
    expect recovery.exit_code == 0 and live(:gate) == "gate 2" and live(:core) == "core 2"
    expect recovery.stderr
      == "switchset: net/core.conf: its swap gives it owner:group 5:6 in place of 5:50\n"
  })
}

fn each_access() -> Access {
  Access {
    mode: each(0o600, 0o604, 0o640, 0o644, 0o654, 0o664),
    user: each(0, technician),
    group: each(own_group, server_group),
  }
}

// What the server may do with a file, as three bits.
fn server_bits(file: Access) -> Int {
  if file.group == server_group { file.mode / 8 % 8 } else { file.mode % 8 }
}

fn gate_access() -> Access {
  access_at("net/aps/gate.conf") else panic("gate.conf is missing")
}

fn has_changed_hands(before: Access) -> Bool {
  (gate_access().user, gate_access().group) != (before.user, before.group)
}

fn names_gate(run: CommandResult) -> Bool { run.stderr.contains("net/aps/gate.conf: ") }

// Each way to end a prepared change that moves gate.conf, and what that holds beforehand.
table Ending  | command: Str                | gate: Str? {
  commit      | "commit"                    | "gate 1"
  resolve     | "resolve new"               | "gate 1"
  edited_new  | "resolve new aps/gate.conf" | "edit"
  edited_old  | "resolve old aps/gate.conf" | "edit"
  deleted_new | "resolve new aps/gate.conf" | none
  deleted_old | "resolve old aps/gate.conf" | none
}

test "however a prepared change ends, the server keeps its access, and a new owner is named"
    with scenarios {
  set_time_limit(120s)
  (before, ending) = (each_access(), each(Ending.all))
  as_technician(before, private, () => {
    prepare()
    if live(:gate) != ending.gate { set_live(:gate, ending.gate) }
    if ending.gate is not none { set_as_root("net/aps/gate.conf", before) }
    files = files_in("net")
    run = switchset(ending.command)
    expect not run.stderr.contains("core.conf")
    if server_bits(Access { ..before, group: own_group }) == server_bits(before) {
      expect run.exit_code == 0 and gate_access().mode == before.mode
      expect names_gate(run) == has_changed_hands(before)
    } else {
      expect run.exit_code == 2 and names_gate(run) and files_in("net") == files
      act_as(0, 0)
      expect switchset(ending.command).exit_code == 0 and gate_access() == before
    }

    expect server_bits(gate_access()) == server_bits(before)
  })
}

test "however an interrupted change ends, it goes ahead, and a new owner is named" with scenarios {
  set_time_limit(120s)
  (before, command) = (each_access(), each("recover", "resolve new", "resolve old"))
  as_technician(private, private, () => {
    prepare()
    if command == "resolve old" { kill_commit_halfway() } else { kill_commit_at_intent() }
    set_as_root("net/aps/gate.conf", before)
    run = switchset(command)
    expect run.exit_code == 0 and not run.stderr.contains("core.conf")
    expect names_gate(run) == has_changed_hands(before)
  })
}

test "wherever a commit is killed, it has named a file that has changed hands" with scenarios {
  set_time_limit(120s)
  before = Access { mode: 0o644 }
  as_technician(before, private, () => {
    prepare()
    operation = each(1..=max_operations)
    (commit, killed) = sim.pause_at_file_operation(
      operation,
      1m,
      () => switchset("commit"),
      caller => {
        sim.kill(caller)
        true
      },
    )

    if operation == max_operations { expect killed is none }
    if has_changed_hands(before) { expect names_gate(commit) }
  })
}

test "a file that's given away at any moment of a commit keeps its owner or is named"
    with scenarios {
  set_time_limit(120s)
  given = Access { ..private, user: 7 }
  as_technician(private, private, () => {
    prepare()
    operation = each(1..=max_operations)
    (commit, was_given) = sim.pause_at_file_operation(
      operation,
      1m,
      () => switchset("commit"),
      _ => {
        set_as_root("net/aps/gate.conf", given)
        true
      },
    )

    if operation == max_operations { expect was_given is none }
    if was_given is none { return }
    expect commit.exit_code == 0 and names_gate(commit) == has_changed_hands(given)
  })
}

// Whatever in net isn't mine, apart from scratch that the next run clears.
fn left_to_root() -> List<Text> {
  entries = main_host().run_function(() => io.walk("net", _ => true) catch e { panic("{e}") })
  entries.map(entry => entry.name).filter(name => {
    is_scratch = name.starts_with(".switchset/draft") or name.ends_with(".switchset-new")
    found = access_at(Path.inside("net", name) else panic("it's inside"))
    not is_scratch and found?.user != technician
  })
}

test "whatever fails as root commits my change and undoes it, all that it makes is mine"
    with scenarios {
  set_time_limit(120s)
  as_technician(private, private, () => {
    set_as_root("net/uplink.conf", private)
    set_as_root("net/readme", private)
    write_file("next/aps/east/bar.conf", "bar 2")
    prepare()
    act_as(0, 0)
    _ = simulate(() => switchset("commit"))
    expect left_to_root() == []
    if recover() == "old" { expect switchset("commit").exit_code == 0 }
    _ = simulate(() => switchset("undo 1"))
    power_loss()
    expect left_to_root() == []
  })
}
