// Other people and other runs, acting while a command is under way.
import sim
import server/scenarios { check_concurrent, read_file, write_file }
import ./main
import ./venue {
  Edit, File, kill_commit_halfway, live, make_edit, max_operations, prepare, starting_files,
  switchset,
}

fn with_venue(scene: fn()) {
  scenarios.run(main.main, autostart: false, files: starting_files, scene)
}

test "an edit at any moment of a commit stays in place, and is named" with scenarios {
  set_time_limit(120s)
  with_venue(() => {
    prepare()
    file = each(File.added, File.core)
    kind = each(Edit.all)
    operation = each(1..=max_operations)
    (commit, edit_made) = sim.pause_at_file_operation(
      operation,
      1m,
      () => switchset("commit"),
      _ => { (live(file), make_edit(file, kind)) },
    )

    if operation == max_operations { expect edit_made is none }
    (unedited, edited) = edit_made else return
    if edited == unedited { return }
    expect live(file) == edited

    // Only an edit of the new version, after the commit's last look, leaves it to succeed.
    if commit.exit_code == 0 {
      expect unedited == file.after
    } else {
      expect commit.exit_code == 1 and commit.stderr.contains("  edited {file.path}\n")
    }

    recovery = switchset("recover")
    expect recovery.exit_code == 1 and recovery.stderr.contains("  edited {file.path}\n")
    expect live(file) == edited
  })
}

// A write through a hard link ends up here, and so does an edit that a swap caught just before a
// kill.
test "an edit of a file that has been swapped out is named, along with where it is" with scenarios {
  with_venue(() => {
    prepare()
    kill_commit_halfway()
    write_file("net/.switchset/swaps/1/aps/gate.conf", "edit")
    recovery = switchset("recover")
    expect recovery.exit_code == 1
    expect recovery.stderr.contains(
      "  edited aps/gate.conf (see .switchset/swaps/1/aps/gate.conf)\n"
    )
    expect read_file("net/.switchset/swaps/1/aps/gate.conf") == "edit"
    expect live(:core) == File.core.before
  })
}

table Command | arguments: Str {
  prepare     | "net prepare next"
  commit      | "net commit"
  recover     | "net recover"
  resolve     | "net resolve old"
  status      | "net status"
  discard     | "net discard"
}

test "two commands at once act as if one ran after the other" with scenarios {
  set_time_limit(120s)
  (first, second, is_prepared) = (each(Command.all), each(Command.all), each(true, false))
  with_venue(() => {
    if is_prepared { prepare() }
    check_concurrent(first.arguments, second.arguments)
  })
}
