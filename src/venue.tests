// The venue that the scenario tests share. Its live files are in net/, and their replacements are
// in next/. The change adds one file, replaces two and keeps one.
import file_details
import io
import sim
import server/scenarios {
  CommandResult, main_host, read_file, remove_file, run_command, start_command, wait, write_file,
}

pub table File | path: Str           | before: Str? | after: Str {
  added        | "aps/east/bar.conf" | none         | "bar 2"
  gate         | "aps/gate.conf"     | "gate 1"     | "gate 2"
  core         | "core.conf"         | "core 1"     | "core 2"
  kept         | "uplink.conf"       | "uplink"     | "uplink"
}

pub const starting_files: [(Str, [u8])] = [
  ("net/aps/gate.conf", "gate 1"),
  ("net/core.conf", "core 1"),
  ("net/uplink.conf", "uplink"),
  ("net/readme", "not in the change"),
  ("next/aps/east/bar.conf", "bar 2"),
  ("next/aps/gate.conf", "gate 2"),
  ("next/core.conf", "core 2"),
  ("next/uplink.conf", "uplink"),
]

pub fn switchset(arguments: Str) -> CommandResult { run_command("net {arguments}") }

pub fn prepare() { expect switchset("prepare next").exit_code == 0 }

pub fn live(file: File) -> Text? { read_file("net/{file.path}") }

pub fn set_live(file: File, contents: Text?) {
  path = "net/{file.path}"
  if contents is some(text) { write_file(path, text) } else { remove_file(path) }
}

pub fn is_old_set() -> Bool { File.all.all(file => live(file) == file.before) }

pub fn is_new_set() -> Bool { File.all.all(file => live(file) == file.after) }

// Returns whether a live file or a slot has these contents.
pub fn is_kept(contents: Str) -> Bool {
  ["net", "net/.switchset/swaps"].any(folder => files_in(folder).any((_, text) => text == contents))
}

pub fn on_host(work: fn() fails io.Error) {
  main_host().run_function(() => work() catch e { panic("{e}") })
}

pub data Access { mode: Int, user: Int = 0, group: Int = 0 }

pub fn access_at(path: Path) -> Access? {
  main_host().run_function(() => {
    found = file_details.metadata(path, false) catch e { panic("{e}") }
    found.map(its => Access { mode: its.mode, user: its.user, group: its.group })
  })
}

pub fn set_access(path: Path, wanted: Access) {
  on_host(() => {
    file_details.chown(path, wanted.user, wanted.group)
    file_details.chmod(path, wanted.mode)
    io.sync(path)
  })
}

pub fn act_as(user: Int, group: Int) {
  main_host().edit_disk(disk => {
    disk.user = user
    disk.group = group
  })
}

pub fn failure(exit_code: Int, message: Str) -> CommandResult {
  CommandResult { exit_code, stderr: "switchset: {message}\n" }
}

// Kills the command just before its nth file operation. Returns false if it had ended by then.
pub fn kill_at(operation: Int, arguments: Str) -> Bool {
  (_, killed) = sim.pause_at_file_operation(
    operation,
    1m,
    () => switchset(arguments),
    caller => {
      sim.kill(caller)
      true
    },
  )

  killed is not none
}

// Kills the command as soon as it has got that far.
pub fn kill_once(arguments: Str, is_reached: fn() -> Bool) {
  run = start_command("net {arguments}")
  while not is_reached() {
    expect run.exit_code() is none
    wait(1ms)
  }

  run.signal(:kill)
  expect run.wait_for_exit(1s) == 137
}

// Leaves the change with gate.conf swapped and core.conf still waiting.
pub fn kill_commit_halfway() {
  commit = start_command("net commit")
  while live(:gate) != File.gate.after {
    expect commit.exit_code() is none
    wait(2ms)
  }

  commit.signal(:kill)
  expect commit.wait_for_exit(1s) == 137 and live(:core) == File.core.before
}

// Kills a commit once it has written its intent journal, and before it has touched a live file.
pub fn kill_commit_at_intent() {
  files = files_in("net")
  kill_once("commit", () => (read_file("net/.switchset/journal") else "").contains("swapping"))
  expect files_in("net") == files
}

// Recovers, checks that the set that it names is wholly in place, and returns that name.
pub fn recover() -> Text {
  recovery = switchset("recover")
  expect recovery.exit_code == 0
  if recovery.stdout.starts_with("change 1: the old set is in place\n") {
    expect is_old_set()
    return "old"
  }

  expect recovery.stdout.starts_with("change 1: the new set is in place\n") and is_new_set()
  "new"
}

// More than any command of the venue makes. Each test that uses it checks that.
pub const max_operations = 500

pub type Edit = append | remove | write_other_version

// Returns what the file holds afterward.
pub fn make_edit(file: File, kind: Edit) -> Text? {
  contents: Text? = match kind {
    :append => "{live(file) else ""} edited"
    :remove => none
    :write_other_version => if live(file) == file.after { file.before } else { file.after }
  }

  set_live(file, contents)
  contents
}

// The text of each file below a folder, by its name there. It leaves out the engine's own.
pub fn files_in(folder: Str) -> Map<Text, Text> {
  main_host().edit_disk(disk => {
    var files = Map<Text, Text>()
    for path, bytes in disk.files {
      name = path.strip_prefix("{folder}/") else continue
      if not name.starts_with(".switchset/") { files[name] = bytes.utf8_lossy() }
    }

    files
  })
}
