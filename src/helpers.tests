// What any scenario test needs, whichever files it starts with. The live ones are always in net/.
import file_details
import io
import sim
import server/scenarios {
  CommandResult, HostProcess, main_host, read_file, run_command, start_command, wait,
}
import ./main

pub fn with_files(files: [(Str, [u8])], scene: fn()) {
  scenarios.run(main.main, autostart: false, files: files, scene)
}

pub fn switchset(arguments: Str) -> CommandResult { run_command("net {arguments}") }

pub fn succeed(commands: [Str]) {
  for command in commands {
    run = switchset(command)
    expect (command, run.exit_code, run.stderr) == (command, 0, "")
  }
}

pub fn printed(lines: [Str]) -> CommandResult { CommandResult { stdout: "{lines.join("\n")}\n" } }

pub fn failure(exit_code: Int, message: Str) -> CommandResult {
  CommandResult { exit_code, stderr: "switchset: {message}\n" }
}

// Returns the files that a refusal lists as edited.
pub fn edited_in(refusal: CommandResult) -> List<Text> {
  expect refusal.exit_code == 1 and refusal.stdout == ""
  refusal.stderr.lines().filter_map(line => line.strip_prefix("  edited ").map(name => copy name))
}

pub fn on_host(work: fn() fails io.Error) {
  main_host().run_function(() => work() catch e { panic("{e}") })
}

// The text of each file below a folder, by its name there. It leaves out the engine's own.
pub fn files_in(folder: Str) -> Map<Text, Text> {
  main_host().edit_disk(disk => {
    var files = Map<Text, Text>()
    for path, bytes in disk.files {
      name = path.strip_prefix("{folder}/") else continue
      if not name.starts_with(".switchset/") { files[name] = bytes.utf8_lossy() }
    }

    files
  })
}

// Returns whether a live file or a slot has these contents.
pub fn is_kept(contents: Str) -> Bool {
  ["net", "net/.switchset/swaps"].any(folder => files_in(folder).any((_, text) => text == contents))
}

pub fn journal_has(text: Str) -> Bool {
  (read_file("net/.switchset/journal") else "").contains(text)
}

pub data Access { mode: Int, user: Int = 0, group: Int = 0 }

pub const technician = 5
pub const own_group = 6
pub const server_group = 50

// The technician's file, which the server reads through its group.
pub const served = Access { mode: 0o640, user: technician, group: server_group }

pub fn access_at(path: Path) -> Access? {
  main_host().run_function(() => {
    found = file_details.metadata(path, false) catch e { panic("{e}") }
    found.map(its => Access { mode: its.mode, user: its.user, group: its.group })
  })
}

pub fn set_access(path: Path, wanted: Access) {
  on_host(() => {
    file_details.chown(path, wanted.user, wanted.group)
    file_details.chmod(path, wanted.mode)
    io.sync(path)
  })
}

pub fn act_as(user: Int, group: Int) {
  main_host().edit_disk(disk => {
    disk.user = user
    disk.group = group
  })
}

// More than any command in these tests makes. Each test that uses it checks that.
pub const max_operations = 500

// Kills the command just before its nth file operation. Returns false if it had ended by then.
pub fn kill_at(operation: Int, arguments: Str) -> Bool {
  (_, killed) = sim.pause_at_file_operation(
    operation,
    1m,
    () => switchset(arguments),
    caller => {
      sim.kill(caller)
      true
    },
  )

  killed is not none
}

// Starts the command, and returns as soon as it has got that far.
pub fn start_until(arguments: Str, is_reached: fn() -> Bool) -> HostProcess {
  run = start_command("net {arguments}")
  while not is_reached() {
    expect run.exit_code() is none
    wait(1ms)
  }

  run
}

// Kills the command as soon as it has got that far.
pub fn kill_once(arguments: Str, is_reached: fn() -> Bool) {
  run = start_until(arguments, is_reached)
  run.signal(:kill)
  expect run.wait_for_exit(1s) == 137
}

// Kills a commit once it has written its intent journal, and before it has touched a live file.
pub fn kill_commit_at_intent() {
  files = files_in("net")
  kill_once("commit", () => journal_has("swapping"))
  expect files_in("net") == files
}
