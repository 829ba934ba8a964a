// Commands that meet a file which hasn't been edited, but can't be moved.
import file_details
import io
import sim
import server/scenarios { CommandResult, HostProcess, power_loss, read_file, write_file }
import ./helpers { files_in, journal_has, kill_at, max_operations, on_host, start_until, switchset }
import ./venue {
  File, is_new_set, is_old_set, kill_commit_halfway, live, prepare, recover, set_live,
  with_prepared_venue,
}

const busy_core = "net/core.conf (a program has it open for writing): it's busy"

test "a program that only holds a file open doesn't leave the set mixed" with scenarios {
  with_prepared_venue(() => {
    kill_commit_halfway()
    on_host(() => {
      _editor = io.open_to_write("net/core.conf")
      expect switchset("recover") == CommandResult {
        stdout: """
          change 1: the old set is in place
            the files that it displaced are in .switchset/swaps/2
            the new set couldn't be finished: {busy_core}

          """,
      }
    })

    expect recover() == "old"
    expect switchset("prepare net/.switchset/saved/new").exit_code == 0
    expect switchset("commit").exit_code == 0 and is_new_set()
  })
}

test "a recovery that can reach neither set says so, and the next can finish" with scenarios {
  with_prepared_venue(() => {
    kill_commit_halfway()
    on_host(() => {
      _editors = (io.open_to_write("net/core.conf"), io.open_to_write("net/aps/gate.conf"))
      stopped = switchset("recover")
      expect stopped.exit_code == 3
      expect stopped.stderr.starts_with("""
        switchset: {busy_core}
        switchset: net/aps/gate.conf: another program has it open for writing
        The set may be mixed.
        """)
    })

    expect recover() == "new"
  })
}

test "resolve new warns of a mix when it refuses an interrupted change, and only then"
    with scenarios {
  with_prepared_venue(() => {
    is_interrupted = each(true, false)
    if is_interrupted { kill_commit_halfway() }
    (files, status) = (files_in("net"), switchset("status"))
    on_host(() => {
      _editor = io.open_to_write("net/core.conf")
      refusal = switchset("resolve new")
      expect refusal.exit_code == 2
      expect refusal.stderr.starts_with(
        "switchset: net/core.conf: another program has it open for writing\n"
      )
      expect refusal.stderr.contains("\nThe set may be mixed.") == is_interrupted
    })

    expect files_in("net") == files and switchset("status") == status
  })
}

test "resolve old warns of a mix when it refuses an interrupted change" with scenarios {
  with_prepared_venue(() => {
    kill_commit_halfway()
    (files, status) = (files_in("net"), switchset("status"))
    on_host(() => {
      _editor = io.open_to_write("net/aps/gate.conf")
      refusal = switchset("resolve old")
      expect refusal.exit_code == 2 and refusal.stderr.starts_with("""
        switchset: net/aps/gate.conf: another program has it open for writing
        The set may be mixed.
        """)
    })

    expect files_in("net") == files and switchset("status") == status
  })
}

// Each pins one file of the change where it is, so one of the two sets is always within reach.
table Pin        | path: Str {
  open_added     | "aps/east/bar.conf"
  open_gate      | "aps/gate.conf"
  open_core      | "core.conf"
  read_only_east | "aps/east"
  read_only_aps  | "aps"
  read_only_top  | ""
}

// Returns an open file, if that's what the pin needs.
fn Pin.apply(self) -> io.File? {
  path = Path.inside("net", @path) else "net"
  found = try io.stat(path)
  if found.kind is not :folder { return io.open_to_write(path) }
  file_details.chmod(path, 0o555)
  none
}

fn while_pinned(pin: Pin, scene: fn()) {
  on_host(() => {
    if not io.exists(Path.inside("net", pin.path) else "net") { return }
    _editor = pin.apply()
    scene()
  })
}

test "wherever a commit is killed and whichever file can't move, recovery leaves a whole set"
    with scenarios {
  set_time_limit(120s)
  with_prepared_venue(() => {
    operation = each(1..=max_operations)
    was_killed = kill_at(operation, "commit")
    if operation == max_operations { expect not was_killed }

    while_pinned(each(Pin.all), () => _ = recover())
    set = recover()
    power_loss()
    expect recover() == set
  })
}

test "whatever fails in a recovery that can't move a file, the next one leaves a whole set"
    with scenarios {
  set_time_limit(120s)
  with_prepared_venue(() => {
    kill_commit_halfway()
    while_pinned(:open_core, () => {
      _ = simulate(() => switchset("recover"))
      _ = recover()
    })

    set = recover()
    power_loss()
    expect recover() == set
  })
}

test "whenever a file is pinned during a commit or a resolve, that run leaves a whole set"
    with scenarios {
  set_time_limit(120s)
  with_prepared_venue(() => {
    (command, pin) = (each("commit", "resolve new"), each(Pin.all))
    operation = each(1..=max_operations)
    on_host(() => {
      (run, pinned) = sim.pause_at_file_operation(
        operation,
        1m,
        () => switchset(command),
        _ => [pin.apply() catch e { panic("{e}") }],
      )

      if operation == max_operations { expect pinned is none }
      match run.exit_code {
        0 => expect is_new_set()
        2 => expect is_old_set() and run.stderr.starts_with("switchset: net/{pin.path}")
        else => {
          expect run.exit_code == 3 and is_old_set() and run.stderr == ""
          expect run.stdout.starts_with("change 1: the old set is in place\n")
          expect run.stdout.contains("couldn't be finished: net/{pin.path}")
          expect not run.stdout.contains("net/.switchset")
        }
      }
    })

    set = if is_old_set() { "old" } else { "new" }
    power_loss()
    expect recover() == set
  })
}

// Starts a command, and holds core.conf open from when it has written its intent journal.
fn with_core_stuck(command: Str, scene: fn(HostProcess)) {
  run = start_until(command, () => journal_has("swapping"))
  while_pinned(:open_core, () => scene(run))
}

test "a resolve that goes back says where it had put the edit" with scenarios {
  with_prepared_venue(() => {
    set_live(:gate, "edit")
    with_core_stuck("resolve new aps/gate.conf", run => {
      expect run.wait_for_exit(1m) == 3
      expect run.stdout() == """
        change 1: the old set is in place
          the files that it displaced are in .switchset/swaps/2
          the new set couldn't be finished: {busy_core}
          an edit that was set aside may be in .switchset/swaps/1

        """
    })

    expect is_old_set() and read_file("net/.switchset/swaps/1/aps/gate.conf") == "edit"
  })
}

test "an edit at any moment of a commit that goes back stays in place, and is named"
    with scenarios {
  set_time_limit(120s)
  with_prepared_venue(() => {
    (file, operation) = (each(File.added, File.gate), each(1..=max_operations))
    with_core_stuck("commit", run => {
      (exit_code, edit_made) = sim.pause_at_file_operation(
        operation,
        1m,
        () => run.wait_for_exit(1m),
        _ => set_live(file, "edit"),
      )

      if operation == max_operations { expect edit_made is none }
      if edit_made is none { return }
      expect live(file) == "edit"
      expect exit_code == 1 or (exit_code == 3 and run.stdout().contains("the old set is in place"))
      recovery = switchset("recover")
      expect recovery.exit_code == 1 and recovery.stderr.contains("  edited {file.path}\n")
    })
  })
}

test "wherever a commit is killed as it goes back, recovery leaves the old set" with scenarios {
  set_time_limit(120s)
  with_prepared_venue(() => {
    operation = each(1..=max_operations)
    with_core_stuck("commit", run => {
      (_, killed) = sim.pause_at_file_operation(
        operation,
        1m,
        () => run.wait_for_exit(1m),
        caller => sim.kill(caller),
      )

      if operation == max_operations { expect killed is none }
      expect recover() == "old"
    })

    power_loss()
    expect recover() == "old"
  })
}

test "a commit that can't go back for a damaged copy names both files" with scenarios {
  with_prepared_venue(() => {
    write_file("net/.switchset/saved/old/aps/gate.conf", "damaged")
    with_core_stuck("commit", run => {
      expect run.wait_for_exit(1m) == 3
      expect run.stderr().starts_with("""
        switchset: {busy_core}
        switchset: net/.switchset/saved/old/aps/gate.conf: missing or damaged
        The set may be mixed.
        """)
    })

    expect recover() == "new"
  })
}
