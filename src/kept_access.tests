// Who may read a configuration file stays the same, however its change is interrupted.
import file_details
import io
import sim
import server/scenarios { power_loss, read_file, write_file }
import ./helpers {
  Access, access_at, kill_at, kill_commit_at_intent, max_operations, on_host, set_access, switchset,
}
import ./venue { File, kill_commit_halfway, prepare, recover, with_venue }

// None of these is what a new file would get, and the umask would narrow gate.conf's.
table usual(file: File) -> Access {
  :added => Access { mode: 0o640 }
  :gate  => Access { mode: 0o660, user: 7, group: 8 }
  :core  => Access { mode: 0o440 }
  :kept  => Access { mode: 0o600 }
}

const tightened = Access { mode: 0o600, user: 5, group: 6 }

fn path_in(folder: Path, file: File) -> Path { folder.inside(file.path) else panic("it's inside") }

fn access(file: File) -> Access? { access_at(path_in("net", file)) }

fn prepared_with_usual_access(scene: fn()) {
  with_venue(() => {
    for file in File.all {
      set_access(path_in(if file is :added { "next" } else { "net" }, file), usual(file))
    }

    prepare()
    scene()
  })
}

fn expect_usual_access() {
  for file in File.all {
    if access(file) is some(found) { expect found == usual(file) } else { expect file is :added }
  }
}

test "whatever fails in a commit and its recovery, each file keeps its access" with scenarios {
  set_time_limit(120s)
  prepared_with_usual_access(() => {
    for command in ["commit", "recover"] {
      _ = simulate(() => switchset(command))
      expect_usual_access()
    }

    if recover() == "old" { expect switchset("commit").exit_code == 0 }
    power_loss()
    expect recover() == "new"
    expect_usual_access()
  })
}

test "whatever fails in a commit and its recovery, an added folder gets its mode and group"
    with scenarios {
  set_time_limit(120s)
  with_venue(() => {
    write_file("next/aps/west.conf", "west 2")
    set_access("next/aps/west.conf", Access { mode: 0o640 })
    set_access("next/aps/east", Access { mode: 0o750 })
    set_access("net/aps", Access { mode: 0o2750, group: 50 })
    prepare()
    for command in ["commit", "recover"] { _ = simulate(() => switchset(command)) }
    if recover() == "old" { expect switchset("commit").exit_code == 0 }
    power_loss()
    expect access_at("net/aps/west.conf") == Access { mode: 0o640, group: 50 }

    // The simulated disk doesn't hand the set-group-ID bit down, so test/added.py checks that.
    expect access_at("net/aps/east") == Access { mode: 0o750, group: 50 }
  })
}

test "whatever fails in going back, each file keeps its access" with scenarios {
  set_time_limit(120s)
  prepared_with_usual_access(() => {
    kill_commit_halfway()
    _ = simulate(() => switchset("resolve old"))
    expect_usual_access()
    _ = recover()
    power_loss()
    expect_usual_access()
  })
}

test "access that's changed between a crash and the recovery is kept" with scenarios {
  set_time_limit(120s)
  prepared_with_usual_access(() => {
    operation = each(1..=max_operations)
    was_killed = kill_at(operation, "commit")
    if operation == max_operations { expect not was_killed }

    set_access("net/core.conf", tightened)
    if recover() == "old" { expect switchset("commit").exit_code == 0 }
    expect access(:core) == tightened
  })
}

test "whatever fails in the recovery, access that was changed before it is kept" with scenarios {
  set_time_limit(120s)
  prepared_with_usual_access(() => {
    kill_commit_halfway()
    set_access("net/core.conf", tightened)
    for _ in 0..2 {
      _ = simulate(() => switchset("recover"))
      expect access(:core) == tightened
    }

    expect recover() == "new"
    power_loss()
    expect access(:core) == tightened
  })
}

test "a file whose mode is changed at any moment of a commit keeps it or is named" with scenarios {
  set_time_limit(120s)
  prepared_with_usual_access(() => {
    closed = Access { mode: 0o400 }
    operation = each(1..=max_operations)
    (commit, was_closed) = sim.pause_at_file_operation(
      operation,
      1m,
      () => switchset("commit"),
      _ => set_access("net/core.conf", closed),
    )

    if operation == max_operations { expect was_closed is none }
    if was_closed is none { return }
    warning = "switchset: net/core.conf: its swap gives it mode 440 in place of 400\n"
    expect commit.exit_code == 0
      and commit.stderr == if access(:core) == closed { "" } else { warning }
  })
}

test "a deleted file that resolve brings back has the access that it had" with scenarios {
  prepared_with_usual_access(() => {
    on_host(() => io.remove("net/aps/gate.conf"))
    expect switchset("resolve {each("old", "new")} aps/gate.conf").exit_code == 0
    expect_usual_access()
  })
}

test "a file that was swapped out isn't lost when the live one's access changes" with scenarios {
  prepared_with_usual_access(() => {
    kill_commit_halfway()
    set_access("net/aps/gate.conf", tightened)
    expect recover() == "new" and access(:gate) == tightened
    expect read_file("net/.switchset/swaps/1/aps/gate.conf") == File.gate.before
  })
}

test "a journal that's shared stays shared" with scenarios {
  prepared_with_usual_access(() => {
    shared_access = Access { mode: 0o660, user: 7, group: 8 }
    set_access("net/.switchset/journal", shared_access)
    expect switchset("commit").exit_code == 0
    expect access_at("net/.switchset/journal") == shared_access
  })
}

fn chmod_engine_files(mode: Int) {
  require 0 <= mode <= 0o777

  on_host(() => {
    folder = io.Folder.open_to_edit("net/.switchset")
    for found in folder.walk(enter: _ => true) {
      if found.stat.kind is :file { file_details.set_metadata(folder, found.name, mode: mode) }
    }
  })
}

test "a chmod inside .switchset doesn't change the mode of an added file" with scenarios {
  with_venue(() => {
    (mode, copies_mode) = each((0o644, 0o600), (0o600, 0o660))
    set_access("next/aps/east/bar.conf", Access { mode })
    prepare()
    command = each("commit", "recover")
    if command == "recover" { kill_commit_at_intent() }
    chmod_engine_files(copies_mode)
    run = switchset(command)
    expect run.exit_code == 0 and run.stderr == "" and access(:added) == Access { mode }
  })
}
