// Kills, power cuts, edits and other runs, on the way from the house set to the show's and back.
import sim
import server/scenarios { check_concurrent, power_loss, read_file, write_file }
import ./helpers { edited_in, files_in, kill_at, max_operations, printed, succeed, switchset }
import ./show { house_set, in_house, show_change, show_set }

const round_trip: List<Str> = [show_change, "commit", "undo 1", "commit"]

fn after_commands(count: Int, scene: fn()) {
  in_house(() => {
    succeed(round_trip[..count])
    scene()
  })
}

// Recovers, checks the files and history against its report, and returns how many commands of the
// round trip have taken effect.
fn recover() -> Int {
  recovery = switchset("recover")
  expect recovery.exit_code == 0
  first = "change 1: ended with the new set"
  (count, set, history) = match recovery.stdout.lines()[0] {
    "no change has been prepared" => (0, house_set, printed(["no change has been prepared"]))
    "change 1: the old set is in place" => (1, house_set, printed(["change 1: prepared"]))
    "change 1: the new set is in place" => (2, show_set, printed([first]))
    "change 2: the old set is in place" =>
      (3, show_set, printed([first, "change 2: prepared (undoes change 1)"]))
    "change 2: the new set is in place" =>
      (4, house_set, printed([first, "change 2: ended with the new set (undoes change 1)"]))
    else => panic("recover said {recovery.stdout}")
  }

  expect files_in("net") == set and switchset("history") == history
  count
}

fn carry_on(count: Int) {
  power_loss()
  expect recover() == count
  succeed(round_trip[count..])
  expect recover() == round_trip.size

  // Both changes can still be undone.
  succeed(["undo 2", "commit", "undo 1"])
  expect files_in("net") == show_set
}

fn check_failures_of(turn: Int) {
  after_commands(turn, () => {
    run = simulate(() => switchset(round_trip[turn]))
    _ = simulate(() => switchset("recover"))
    count = recover()
    expect count == turn + 1 or (count == turn and run.exit_code != 0)
    carry_on(count)
  })
}

test "whatever fails in a change, history agrees with recover, and it can be undone"
    with scenarios {
  set_time_limit(120s)
  check_failures_of(each(0, 1))
}

test "whatever fails in an undo, history agrees with recover, and loses no change" with scenarios {
  set_time_limit(120s)
  check_failures_of(each(2, 3))
}

// Even a command that only looks syncs the journal's folder, and so a part of what a kill left.
test "a kill in an undo, a look at history and then a power cut lose no change" with scenarios {
  set_time_limit(120s)
  after_commands(2, () => {
    operation = each(1..=max_operations)
    was_killed = kill_at(operation, "undo 1")
    if operation == max_operations { expect not was_killed }
    if not was_killed { return }

    history = switchset("history")
    power_loss()
    count = recover()
    expect count >= 2 and switchset("history") == history
    carry_on(count)
  })
}

test "whatever fails in a discard, the change that had ended can still be undone" with scenarios {
  set_time_limit(120s)
  after_commands(2, () => {
    _ = simulate(() => switchset("discard"))
    expect switchset("history") == printed(["change 1: ended with the new set"])
    succeed(["undo 1", "commit"])
    expect recover() == round_trip.size
  })
}

test "an edit at any moment of an undo stays in place, and it or its commit names it"
    with scenarios {
  set_time_limit(120s)
  after_commands(2, () => {
    name = each("aps/gate.conf", "aps/old.conf", "aps/stage.conf", "core.conf")
    operation = each(1..=max_operations)
    (undo, edit_made) = sim.pause_at_file_operation(
      operation,
      1m,
      () => switchset("undo 1"),
      _ => write_file("net/{name}", "edit"),
    )

    if operation == max_operations { expect edit_made is none }
    if edit_made is none { return }
    refusal = if undo.exit_code == 0 { switchset("commit") } else { undo }
    expect edited_in(refusal) == [name] and read_file("net/{name}") == "edit"
  })
}

test "an undo and another command act as if one ran after the other" with scenarios {
  set_time_limit(300s)
  other = each("undo 1", "prepare show", "history", "discard")
  after_commands(2, () => check_concurrent("net undo 1", "net {other}"))
}
