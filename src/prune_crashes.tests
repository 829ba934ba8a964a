// Kills, power cuts, failing disks and other runs, during a prune.
import server/scenarios { check_concurrent, power_loss }
import ./helpers { files_in, kill_at, max_operations, printed, succeed, switchset }
import ./season { after_season, derby_set, house_set, is_shown_pruned, names_in, pruned }

const targets: List<Int> = [1, 2]

// In the season, a change's swap folder has its number.
fn files_of(number: Int) -> List<Map<Text, Text>> {
  ["history/{number}/saved", "swaps/{number}"].map(folder => files_in("net/.switchset/{folder}"))
}

fn unpruned() -> List<Int> { targets.filter(number => not is_shown_pruned(number)) }

// Checks what `attempt`, a `prune 2` that may not finish, leaves behind.
fn check_attempt(attempt: fn()) {
  had = [1, 2, 3].map(number => files_of(number))
  attempt()

  history = switchset("history")
  expect history.exit_code == 0 and history.stdout.lines().size == 3
  expect switchset("recover").stdout.starts_with("change 3: the new set is in place\n")
  expect files_in("net") == derby_set
  for number in unpruned() + [3] { expect files_of(number) == had[number - 1] }
}

fn expect_finished() {
  power_loss()
  expect names_in("history") == ["1", "1/journal", "1/pruned", "2", "2/journal", "2/pruned"]
  expect names_in("swaps") == ["3", "3/core.conf"]
  expect switchset("history") == printed([
    "change 1: ended with the new set (pruned)",
    "change 2: ended with the new set (undoes change 1) (pruned)",
    "change 3: ended with the new set",
  ])

  succeed(["undo 3", "commit"])
  expect files_in("net") == house_set
}

fn prune_again() {
  rest = unpruned()
  expect switchset("prune 2") == pruned(rest)
}

test "wherever a prune is killed, a change is pruned or whole, and the next finishes the job"
    with scenarios {
  set_time_limit(120s)
  after_season(() => {
    operation = each(1..=max_operations)
    var was_killed = false
    check_attempt(() => was_killed = kill_at(operation, "prune 2"))
    if operation == max_operations { expect not was_killed }
    if not was_killed { return }

    if each(true, false) {
      prune_again()
      expect_finished()
    } else {
      for number in unpruned() { succeed(["undo {number} core.conf aps/old.conf", "discard"]) }
    }
  })
}

test "whatever fails in a prune and the next, a change is pruned or whole" with scenarios {
  set_time_limit(120s)
  after_season(() => {
    var exit_code = 0
    check_attempt(() => exit_code = simulate(() => switchset("prune 2")).exit_code)
    if exit_code != 0 {
      check_attempt(() => exit_code = simulate(() => switchset("prune 2")).exit_code)
    }

    if exit_code != 0 { prune_again() }
    expect_finished()
  })
}

test "a prune and another command act as if one ran after the other" with scenarios {
  set_time_limit(300s)
  other = each("prune 1", "undo 2 core.conf", "history")
  after_season(() => check_concurrent("net prune 2", "net {other}"))
}
