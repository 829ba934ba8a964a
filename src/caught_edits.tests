// An edit that lands just before its file's swap goes to the slot, and has to be swapped back.
// These tests stop the run in between.
import sim
import server/scenarios { CommandResult, power_loss, read_file }
import ./change { Version }
import ./helpers { files_in, is_kept, kill_once, max_operations, switchset }
import ./venue { File, kill_commit_halfway, live, recover, set_live, with_prepared_venue }

// Each kind of swap that can catch an edit, and the swap folder that it uses.
table Swap    | command: Str  | file: File | folder: Int {
  in_commit   | "commit"      | :core      | 1
  in_recovery | "recover"     | :core      | 1
  going_back  | "resolve old" | :gate      | 2
  taking_out  | "resolve old" | :added     | 2
}

fn Swap.slot(self) -> Text { ".switchset/swaps/{@folder}/{@file.path}" }

fn before_command(swap: Swap, scene: fn()) {
  with_prepared_venue(() => {
    if swap is not :in_commit { kill_commit_halfway() }
    scene()
  })
}

// Finds which of the command's file operations makes the swap, by trial runs.
fn operation_of(swap: Swap) -> Int {
  var low = 1, high = max_operations
  while high - low > 1 {
    middle = (low + high) / 2
    if is_swapped_before(swap, middle) { high = middle } else { low = middle }
  }

  low
}

fn is_swapped_before(swap: Swap, operation: Int) -> Bool {
  answer = sim.cached("{swap} is made before operation {operation}", () => {
    var is_swapped = false
    before_command(swap, () => {
      unswapped = live(swap.file)
      (_, seen) = sim.pause_at_file_operation(
        operation,
        1m,
        () => switchset(swap.command),
        _ => live(swap.file) != unswapped,
      )

      is_swapped = seen else true
    })

    copy "{is_swapped}".bytes
  })

  answer == "true".bytes
}

// Makes the edit just before the swap, and kills the command as soon as the swap has been made.
fn catch_and_kill(swap: Swap, operation: Int, edited: Str) {
  slot = "net/{swap.slot()}"
  unedited = live(swap.file)
  _ = sim.pause_at_file_operation(
    operation,
    1m,
    () => kill_once(swap.command, () => live(swap.file) != unedited and read_file(slot) == edited),
    _ => set_live(swap.file, edited),
  )

  expect read_file(slot) == edited and live(swap.file) != edited
}

fn names_edit(refusal: CommandResult, swap: Swap) -> Bool {
  where_it_is = if live(swap.file) == "edit" { "" } else { " (see {swap.slot()})" }
  refusal.exit_code == 1
    and refusal.stderr.lines().filter(line => line.starts_with("  "))
      == ["  edited {swap.file.path}{where_it_is}"]
    and (live(swap.file) == "edit" or read_file("net/{swap.slot()}") == "edit")
}

test "an edit that a swap caught before a kill is named, and only moved on if I name it"
    with scenarios {
  set_time_limit(120s)
  swap = each(Swap.all)
  operation = operation_of(swap)
  before_command(swap, () => {
    catch_and_kill(swap, operation, "edit")
    target = each(Version.all)
    files = files_in("net")
    for command in ["recover", "resolve {target.name}"] {
      expect names_edit(switchset(command), swap)
      expect files_in("net") == files
    }

    power_loss()
    expect names_edit(switchset("recover"), swap)
    expect switchset("resolve {target.name} {swap.file.path}").exit_code == 0
    expect recover() == target.name
    expect read_file("net/{swap.slot()}") == "edit"
  })
}

test "whatever fails as a swap catches an edit, it's kept and named" with scenarios {
  set_time_limit(120s)
  swap = each(Swap.all)
  operation = operation_of(swap)
  before_command(swap, () => {
    (raced, edit_made) = simulate(
      () => sim.pause_at_file_operation(
        operation,
        1m,
        () => switchset(swap.command),
        _ => set_live(swap.file, "edit"),
      )
    )

    if edit_made is none { return }
    expect raced.exit_code != 0
    expect names_edit(switchset("recover"), swap)
    power_loss()
    expect names_edit(switchset("recover"), swap)
    expect switchset("resolve new {swap.file.path}").exit_code == 0
    expect recover() == "new" and is_kept("edit")
  })
}
