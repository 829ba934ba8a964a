// Which swap folders a prune deletes, and the edits in them that it doesn't.
import file_details
import server/scenarios { CommandResult, read_file, remove_file, write_file }
import ./helpers {
  failure, files_in, kill_commit_at_intent, kill_once, on_host, succeed, switchset,
}
import ./season {
  after_season, delete_by_hand, derby_set, house_set, names_in, pruned, swap_folders,
}

// Returns the folder, below .switchset, that a commit says the displaced files are in.
fn commit() -> Text {
  run = switchset("commit")
  expect run.exit_code == 0
  (_, folder) = run.stdout.trim().cut_text(".switchset/")
  folder else panic("it names a folder")
}

test "a prune that's repeated leaves the swap folder of the commit in between" with scenarios {
  after_season(() => {
    succeed(["undo 3"])
    expect switchset("prune 3") == pruned([1, 2, 3]) and swap_folders().is_empty()
    folder = commit()
    expect files_in("net") == house_set
    expect switchset("prune 3") == pruned([])
    expect read_file("net/.switchset/{folder}/core.conf") == "derby"
    succeed(["undo 4", "commit"])
    expect files_in("net") == derby_set
  })
}

test "changes are pruned however they ended, and whatever I've deleted" with scenarios {
  after_season(() => {
    succeed(["prepare late", "discard", "prepare late", "resolve old", "prepare late"])
    expect commit() == "swaps/5"
    for name in ["swaps/2", "history/1/saved"] { delete_by_hand(name) }
    if each(true, false) { delete_by_hand("history/2") }

    expect switchset("prune 5") == pruned([1, 2, 3, 4, 5]) and swap_folders() == ["5"]
    expect switchset("history").stdout.ends_with("""
      change 4: discarded (pruned)
      change 5: ended with the old set (pruned)
      change 6: ended with the new set

      """)
  })
}

// Gives the prepared change three swap folders, of which the first is in no journal.
fn end_the_long_way() {
  count = swap_folders().size
  slots = files_in("net/.switchset/swaps")  // Unlike a listing, this takes no simulated time.
  kill_once("commit", () => files_in("net/.switchset/swaps") != slots)
  expect switchset("status").stdout.contains(": prepared\n")
  kill_commit_at_intent()
  succeed(["resolve old"])
  expect swap_folders().size == count + 3
}

test "all of a change's swap folders go with it, and none sooner, even if numbers are used again"
    with scenarios {
  after_season(() => {
    for number in each(0..=3) + 1..=3 { delete_by_hand("swaps/{number}") }
    earlier = swap_folders()
    succeed(["prepare late"])
    end_the_long_way()
    own = swap_folders()[earlier.size..]
    if each(true, false) { succeed(["prepare late"]) }
    expect switchset("prune 3") == pruned([1, 2, 3]) and swap_folders() == own

    succeed(["discard", "prepare late", "commit"])
    latest = swap_folders().last_items(1)
    expect switchset("prune 4") == pruned([4]) and swap_folders() == latest
  })
}

test "a change that's interrupted can still go either way after a prune" with scenarios {
  after_season(() => {
    succeed(["prepare gala --remove aps/old.conf"])
    kill_once("commit", () => read_file("net/aps/old.conf") is none)
    files = files_in("net")
    expect switchset("prune 3") == pruned([1, 2, 3])
    expect swap_folders() == ["4"] and files_in("net") == files
    succeed(if each(true, false) { ["resolve old"] } else { ["recover", "undo 4", "commit"] })
    expect files_in("net") == derby_set
  })
}

fn keeping(slot: Str, run: CommandResult) -> CommandResult {
  note = "kept, since it may be an edit. Delete it yourself if nobody needs it."
  CommandResult { ..run, stderr: "switchset: net/.switchset/swaps/{slot}: {note}\n" }
}

test "an edit in a swap folder is kept and named, until I delete it" with scenarios {
  after_season(() => {
    way = each("resolve", "undo", "late write")
    if way != "undo" { succeed(["prepare gala --remove aps/old.conf"]) }
    if way == "late write" { succeed(["commit"]) }
    slot = "net/.switchset/swaps/4/core.conf"
    write_file(if way == "late write" { slot } else { "net/core.conf" }, "hotfix")
    if way == "resolve" { succeed(["resolve new core.conf"]) }
    if way == "undo" { succeed(["undo 3 core.conf", "commit"]) }

    succeed(["prepare late"])
    expect switchset("prune 4") == keeping("4/core.conf", pruned([1, 2, 3, 4]))
    expect names_in("swaps") == ["4", "4/core.conf"] and read_file(slot) == "hotfix"
    expect names_in("history/4") == ["journal", "pruned"]
    remove_file(slot)
    expect switchset("prune 4") == pruned([]) and swap_folders().is_empty()
  })
}

test "a link in a swap folder is kept, and none leads a prune to the live files" with scenarios {
  after_season(() => {
    for name in ["swaps/1/aps", "swaps/2", "history/1/saved"] { delete_by_hand(name) }
    slot = each("1/aps", "2")
    on_host(() => {
      file_details.make_symlink("../../..", "net/.switchset/history/1/saved")
      match slot {
        "2" => file_details.make_symlink("../..", "net/.switchset/swaps/2")
        else => file_details.make_symlink("../../../aps", "net/.switchset/swaps/1/aps")
      }
    })

    expect switchset("prune 2") == keeping(slot, pruned([1, 2])) and files_in("net") == derby_set
    expect names_in("history/1") == ["journal", "pruned"]
  })
}

test "a slot that can't be deleted is named, and keeps no other" with scenarios {
  after_season(() => {
    on_host(() => file_details.chmod("net/.switchset/swaps/1/aps", 0o500))
    named = failure(3, "net/.switchset/swaps/1/aps/old.conf: access is denied")
    expect switchset("prune 2") == CommandResult { ..named, stdout: pruned([1, 2]).stdout }
    expect names_in("swaps") == ["1", "1/aps", "1/aps/old.conf", "3", "3/core.conf"]

    on_host(() => file_details.chmod("net/.switchset/swaps/1/aps", 0o700))
    expect switchset("prune 2") == pruned([]) and swap_folders() == ["3"]
  })
}
