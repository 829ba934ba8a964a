// Pruning in folders from the earlier releases, which didn't note where a change's swap folders
// begin.
import server/scenarios { read_file_bytes, write_file }
import ./helpers { failure, files_in, kill_commit_at_intent, succeed, switchset }
import ./journal { Journal, Number }
import ./season { after_season, delete_by_hand, derby_set, house_set, pruned, swap_folders }

// Rewrites the journals as the last release left them, if its history began with change `first`.
fn as_last_release(first: Number = 1) {
  for number in 1..first { delete_by_hand("history/{number}") }
  for name, _ in files_in("net/.switchset") {
    if not name.ends_with("journal") { continue }
    path = "net/.switchset/{name}"
    record = journal.decode(read_file_bytes(path) else []) else panic("{path} is sound")
    history_from: Number? = if record.change > first { first } else { none }
    write_file(path, journal.encode(Journal { ..record, history_from, swaps_from: none }))
  }
}

test "an earlier release's change goes with the swap folders that its journal doesn't name"
    with scenarios {
  after_season(() => {
    succeed(["prepare late"])
    kill_commit_at_intent()
    succeed(["resolve new", "undo 4", "commit"])
    as_last_release()

    expect switchset("prune 3") == pruned([1, 2, 3]) and swap_folders() == ["4", "5", "6"]
    expect switchset("prune 4") == pruned([4]) and swap_folders() == ["6"]
  })
}

test "a change that an earlier release prepared keeps a swap folder whose number is used again"
    with scenarios {
  after_season(() => {
    succeed(["undo 3"])
    as_last_release()
    expect switchset("prune 3") == pruned([1, 2, 3]) and swap_folders().is_empty()

    kill_commit_at_intent()
    succeed(["resolve new"])
    expect switchset("prune 3") == pruned([]) and swap_folders() == ["1", "2"]
    expect files_in("net") == house_set
  })
}

test "a change that an earlier release was interrupted in keeps its slots" with scenarios {
  after_season(() => {
    if each(true, false) { delete_by_hand("swaps") }
    succeed(["prepare gala --remove aps/old.conf"])
    kill_commit_at_intent()
    as_last_release()

    own = swap_folders().last_items(1)
    expect switchset("prune 3") == pruned([1, 2, 3]) and swap_folders() == own
    succeed(["recover", "undo 4", "commit"])
    expect files_in("net") == derby_set
  })
}

test "swap folders from before history begins stay" with scenarios {
  after_season(() => {
    as_last_release(first: 3)
    slots = files_in("net/.switchset/swaps")
    succeed(["undo 3", "commit", "prepare late"])

    expect switchset("prune 2") == failure(2, "history has no change 2")
    expect switchset("prune 3") == pruned([3]) and swap_folders() == ["1", "2", "4"]
    expect switchset("prune 4") == pruned([4]) and swap_folders() == ["1", "2"]
    expect files_in("net/.switchset/swaps") == slots.filter((name, _) => not name.starts_with("3/"))
  })
}
