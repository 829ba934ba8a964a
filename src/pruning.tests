import file_details
import io
import server/scenarios { CommandResult, main_host, read_file }
import ./helpers {
  failure, files_in, kill_at, max_operations, on_host, printed, succeed, switchset, with_files,
}
import ./season {
  after_season, derby_set, gala_set, house_set, is_shown_pruned, names_in, pruned, swap_folders,
}

test "a pruned change stays in history, and only later ones can be undone" with scenarios {
  after_season(() => {
    expect switchset("prune 2") == pruned([1, 2]) and files_in("net") == derby_set
    expect swap_folders() == ["3"] and read_file("net/.switchset/swaps/3/core.conf") == "house"
    expect not files_in("net/.switchset").any((_, text) => text.contains("gala"))
    expect names_in("history") == ["1", "1/journal", "1/pruned", "2", "2/journal", "2/pruned"]

    first = "change 1: ended with the new set (pruned)"
    expect switchset("history") == printed([
      first,
      "change 2: ended with the new set (undoes change 1) (pruned)",
      "change 3: ended with the new set",
    ])
    expect switchset("history 1")
      == printed([first, "  remove aps/old.conf", "  replace core.conf"])
    expect switchset("undo 1") == failure(2, "change 1 was pruned, so it can't be undone")

    succeed(["undo 3", "commit"])
    expect files_in("net") == house_set
  })
}

test "only a change in history that's earlier than the latest can be pruned" with scenarios {
  after_season(() => {
    names = names_in("")
    for number in [-1, 0, 4] {
      expect switchset("prune {number}") == failure(2, "history has no change {number}")
    }

    expect switchset("prune 3") == failure(2, "change 3 is the latest, so it can't be pruned")
    expect names_in("") == names
  })
}

test "there's nothing to prune before the first change" with scenarios {
  with_files([("net/core.conf", "house")], () => {
    expect switchset("prune 1") == failure(2, "history has no change 1")
  })
}

test "each change is pruned once, even one whose undo is prepared" with scenarios {
  after_season(() => {
    expect switchset("prune 1") == pruned([1])
    expect switchset("prune 1") == pruned([])
    expect switchset("undo 2 core.conf").stdout.starts_with("change 4: prepared\n")
    expect switchset("prune 2") == pruned([2])
    expect switchset("prune 1") == pruned([]) and is_shown_pruned(2)
    expect switchset("undo 2") == failure(2, "change 2 was pruned, so it can't be undone")
    succeed(["commit"])
    expect files_in("net") == gala_set
  })
}

test "wherever the next preparation was killed, a pruned change's copies don't come back"
    with scenarios {
  set_time_limit(120s)
  after_season(() => {
    operation = each(1..=max_operations)
    was_killed = kill_at(operation, "prepare late")
    if operation == max_operations { expect not was_killed }
    if not was_killed or switchset("history 4").exit_code != 0 { return }

    expect switchset("prune 3") == pruned([1, 2, 3])
    succeed(["commit"])
    expect read_file("net/core.conf") == "late"
    expect names_in("history/3") == ["journal", "pruned"]
  })
}

test "copies that can't be deleted are named, and a later prune gets them" with scenarios {
  after_season(() => {
    on_host(() => file_details.chmod("net/.switchset/history/1/saved/new", 0o500))
    named = failure(3, "net/.switchset/history/1/saved/new/core.conf: access is denied")
    expect switchset("prune 2") == CommandResult { ..named, stdout: pruned([1, 2]).stdout }
    expect is_shown_pruned(1) and names_in("history/1/saved") == ["new", "new/core.conf"]
    expect names_in("history/2") == ["journal", "pruned"]
    expect switchset("prune 2") == named

    on_host(() => file_details.chmod("net/.switchset/history/1/saved/new", 0o700))
    expect switchset("prune 2") == pruned([])
    expect names_in("history/1") == ["journal", "pruned"]
  })
}

test "a change that can't be marked as pruned keeps its copies" with scenarios {
  after_season(() => {
    on_host(() => file_details.chmod("net/.switchset/history/2", 0o500))
    named = failure(3, "net/.switchset/history/2/pruned: access is denied")
    expect switchset("prune 2") == CommandResult { ..named, stdout: pruned([1]).stdout }
    expect not is_shown_pruned(2)
    succeed(["undo 2 core.conf", "commit"])
    expect files_in("net") == gala_set
  })
}

test "a full disk can be pruned" with scenarios {
  after_season(() => {
    main_host().edit_disk(disk => disk.free_bytes = 0)
    expect switchset("prune 2") == pruned([1, 2])
  })
}

test "a change's swap folder is numbered above those that were there when it was prepared"
    with scenarios {
  after_season(() => {
    succeed(["prepare late"])
    on_host(() => io.remove_tree("net/.switchset/swaps"))
    expect switchset("commit").stdout.ends_with(" .switchset/swaps/4\n")

    on_host(() => io.remove_tree("net/.switchset/swaps"))
    succeed(["undo 4"])
    expect switchset("commit").stdout.ends_with(" .switchset/swaps/1\n")
  })
}
