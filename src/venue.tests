// The venue that the scenario tests share. Its live files are in net/, and their replacements are
// in next/. The change adds one file, replaces two and keeps one.
import server/scenarios { read_file, remove_file, write_file }
import ./helpers { kill_once, switchset, with_files }

pub table File | path: Str           | before: Str? | after: Str {
  added        | "aps/east/bar.conf" | none         | "bar 2"
  gate         | "aps/gate.conf"     | "gate 1"     | "gate 2"
  core         | "core.conf"         | "core 1"     | "core 2"
  kept         | "uplink.conf"       | "uplink"     | "uplink"
}

pub const starting_files: [(Str, [u8])] = [
  ("net/aps/gate.conf", "gate 1"),
  ("net/core.conf", "core 1"),
  ("net/uplink.conf", "uplink"),
  ("net/readme", "not in the change"),
  ("next/aps/east/bar.conf", "bar 2"),
  ("next/aps/gate.conf", "gate 2"),
  ("next/core.conf", "core 2"),
  ("next/uplink.conf", "uplink"),
]

pub fn with_venue(scene: fn()) { with_files(starting_files, scene) }

pub fn with_prepared_venue(scene: fn()) {
  with_venue(() => {
    prepare()
    scene()
  })
}

pub fn prepare() { expect switchset("prepare next").exit_code == 0 }

pub fn live(file: File) -> Text? { read_file("net/{file.path}") }

pub fn set_live(file: File, contents: Text?) {
  path = "net/{file.path}"
  if contents is some(text) { write_file(path, text) } else { remove_file(path) }
}

pub fn is_old_set() -> Bool { File.all.all(file => live(file) == file.before) }

pub fn is_new_set() -> Bool { File.all.all(file => live(file) == file.after) }

// Leaves the change with gate.conf swapped and core.conf still waiting.
pub fn kill_commit_halfway() {
  kill_once("commit", () => live(:gate) == File.gate.after)
  expect live(:core) == File.core.before
}

// Recovers, checks that the set that it names is wholly in place, and returns that name.
pub fn recover() -> Text {
  recovery = switchset("recover")
  expect recovery.exit_code == 0
  if recovery.stdout.starts_with("change 1: the old set is in place\n") {
    expect is_old_set()
    return "old"
  }

  expect recovery.stdout.starts_with("change 1: the new set is in place\n") and is_new_set()
  "new"
}

pub type Edit = append | remove | write_other_version

// Returns what the file holds afterward.
pub fn make_edit(file: File, kind: Edit) -> Text? {
  contents: Text? = match kind {
    :append => "{live(file) else ""} edited"
    :remove => none
    :write_other_version => if live(file) == file.after { file.before } else { file.after }
  }

  set_live(file, contents)
  contents
}
