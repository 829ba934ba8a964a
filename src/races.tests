// Other people and other runs, acting while a command is under way.
import io
import sim
import server/scenarios { check_concurrent, read_file, write_file }
import ./helpers { failure, is_kept, journal_has, kill_once, max_operations, on_host, switchset }
import ./venue {
  Edit, File, is_new_set, kill_commit_halfway, live, make_edit, prepare, set_live, with_venue,
}

// Edits the file just before one of the command's file operations, and tries each in turn. Once the
// command has ended, the file should hold `outcome`.
fn check_racing_edit(command: Str, file: File, outcome: Str?) {
  kind = each(Edit.all)
  operation = each(1..=max_operations)
  (raced, edit_made) = sim.pause_at_file_operation(
    operation,
    1m,
    () => switchset(command),
    _ => { (live(file), make_edit(file, kind)) },
  )

  if operation == max_operations { expect edit_made is none }
  (unedited, edited) = edit_made else return
  if edited == unedited { return }
  expect live(file) == edited

  // Only an edit of the final version, after the command's last look, leaves it to succeed.
  if raced.exit_code == 0 {
    expect unedited == outcome
  } else {
    expect raced.exit_code == 1 and raced.stderr.contains("  edited {file.path}\n")
  }

  recovery = switchset("recover")
  expect recovery.exit_code == 1 and recovery.stderr.contains("  edited {file.path}\n")
  expect live(file) == edited
}

test "an edit at any moment of a commit stays in place, and is named" with scenarios {
  set_time_limit(120s)
  with_venue(() => {
    prepare()
    file = each(File.added, File.core)
    check_racing_edit("commit", file, file.after)
  })
}

// Two of the files have been swapped, one is waiting and one doesn't change.
test "an edit at any moment of a recovery stays in place, and is named" with scenarios {
  set_time_limit(120s)
  with_venue(() => {
    prepare()
    kill_commit_halfway()
    file = each(File.all)
    check_racing_edit("recover", file, file.after)
  })
}

// One file is taken out, one is swapped back and one is old already.
test "an edit at any moment of going back stays in place, and is named" with scenarios {
  set_time_limit(120s)
  with_venue(() => {
    prepare()
    kill_commit_halfway()
    file = each(File.added, File.gate, File.core)
    check_racing_edit("resolve old", file, file.before)
  })
}

test "naming one file doesn't let resolve move a racing edit of another" with scenarios {
  set_time_limit(120s)
  with_venue(() => {
    prepare()
    kill_commit_halfway()
    set_live(:gate, "named edit")
    check_racing_edit("resolve new aps/gate.conf", :core, File.core.after)
    expect is_kept("named edit")
  })
}

test "a file that's edited again while it's being set aside loses neither edit" with scenarios {
  set_time_limit(120s)
  with_venue(() => {
    prepare()
    set_live(:core, "edit")
    operation = each(1..=max_operations)
    (resolution, edit_made) = sim.pause_at_file_operation(
      operation,
      1m,
      () => switchset("resolve new core.conf"),
      _ => make_edit(:core, :append),
    )

    if operation == max_operations { expect edit_made is none }
    some(edited) = edit_made else return
    if edited == "edit edited" and resolution.exit_code == 0 {
      // It came before the first look, so it's the edit that was named.
      expect is_new_set() and read_file("net/.switchset/swaps/1/core.conf") == edited
      return
    }

    expect live(:core) == edited
    if edited == "core 2 edited" {
      expect read_file("net/.switchset/swaps/1/core.conf") == "edit"
    }

    if resolution.exit_code != 0 {
      expect resolution.exit_code == 1 and resolution.stderr.contains("  edited core.conf\n")
    }

    expect switchset("recover").stderr.contains("  edited core.conf\n")
  })
}

// A write through a hard link ends up here.
test "an edit of a file that has been swapped out is named, along with where it is" with scenarios {
  with_venue(() => {
    prepare()
    kill_commit_halfway()
    write_file("net/.switchset/swaps/1/aps/gate.conf", "edit")
    recovery = switchset("recover")
    expect recovery.exit_code == 1
    expect recovery.stderr.contains(
      "  edited aps/gate.conf (see .switchset/swaps/1/aps/gate.conf)\n"
    )
    expect read_file("net/.switchset/swaps/1/aps/gate.conf") == "edit"
    expect live(:core) == File.core.before
  })
}

test "a late write to a file that a recovery has taken out is named" with scenarios {
  with_venue(() => {
    prepare()
    kill_commit_halfway()
    kill_once("resolve old", () => journal_has(`"folder": 2`))
    expect live(:added) == File.added.after

    on_host(() => {
      editor = io.open_to_write("net/aps/east/bar.conf")
      expect switchset("recover").exit_code == 0
      editor.write_at(0, "edited")
    })

    expect switchset("recover") == failure(1, """
      change 1: refused, because of edits since it was prepared
        edited aps/east/bar.conf (see .switchset/swaps/2/aps/east/bar.conf)
      The change had ended with the old set. To accept the edits, run discard.
      """)
  })
}

table Command | arguments: Str {
  prepare     | "net prepare next"
  commit      | "net commit"
  recover     | "net recover"
  resolve     | "net resolve old"
  status      | "net status"
  discard     | "net discard"
}

fn check_turns_with_each_command(first: Command) {
  (second, is_prepared) = (each(Command.all), each(true, false))
  with_venue(() => {
    if is_prepared { prepare() }
    check_concurrent(first.arguments, second.arguments)
  })
}

// These are three tests so that they can run side by side.
test "a commit and another command act as if one ran after the other" with scenarios {
  set_time_limit(300s)
  check_turns_with_each_command(:commit)
}

test "a resolve and another command act as if one ran after the other" with scenarios {
  set_time_limit(300s)
  check_turns_with_each_command(:resolve)
}

test "any other two commands at once act as if one ran after the other" with scenarios {
  set_time_limit(300s)
  check_turns_with_each_command(each(Command.all.filter(first => first is not :commit | :resolve)))
}

test "a recovery and another command take turns at an interrupted change" with scenarios {
  set_time_limit(120s)
  other = each(Command.recover, Command.resolve, Command.discard)
  with_venue(() => {
    prepare()
    kill_commit_halfway()
    check_concurrent(Command.recover.arguments, other.arguments)
  })
}
