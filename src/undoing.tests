// Taking an earlier change back.
import file_details
import io
import server/scenarios { read_file, remove_file, write_file }
import ./helpers {
  Access, access_at, act_as, edited_in, failure, files_in, kill_at, kill_commit_at_intent,
  kill_once, max_operations, on_host, printed, served, set_access, succeed, switchset,
}
import ./show { house_set, in_house, show_change, show_set }

fn after_show(scene: fn()) {
  in_house(() => {
    succeed([show_change, "commit"])
    scene()
  })
}

fn expect_nothing_prepared() {
  expect switchset("history") == printed(["change 1: ended with the new set"])
}

test "an undo puts the house set back long afterward, and can itself be undone" with scenarios {
  after_show(() => {
    succeed(["prepare show", "discard"])
    on_host(() => {
      io.remove_tree("show")
      io.remove_tree("net/.switchset/swaps/1")
    })

    expect switchset("undo 1") == printed([
      "change 3: prepared",
      "  keep aps/gate.conf",
      "  add aps/old.conf",
      "  remove aps/stage.conf",
      "  replace core.conf",
    ])
    expect files_in("net") == show_set

    succeed(["commit"])
    expect files_in("net") == house_set
    expect switchset("history") == printed([
      "change 1: ended with the new set",
      "change 2: discarded",
      "change 3: ended with the new set (undoes change 1)",
    ])

    succeed(["undo 3", "commit"])
    expect files_in("net") == show_set
  })
}

test "an undo only displaces the edits that I name, and undoing it brings them back"
    with scenarios {
  after_show(() => {
    write_file("net/core.conf", "hotfix")
    write_file("net/aps/old.conf", "spare")
    edited_set = files_in("net")
    succeed(["discard"])
    expect switchset("undo 1") == failure(1, """
      change 1: its undo is refused, because of edits since it ended
        edited aps/old.conf
        edited core.conf
      Nothing has been prepared. To undo the edits too, run undo again and add these names.
      """)
    expect edited_in(switchset("undo 1 core.conf")) == ["aps/old.conf"]
    expect_nothing_prepared()

    listed = switchset("undo 1 core.conf aps/old.conf").stdout
    expect listed.starts_with("change 2: prepared\n") and listed.contains(" replace aps/old.conf\n")
    succeed(["commit"])
    expect files_in("net") == house_set
    succeed(["undo 2", "commit"])
    expect files_in("net") == edited_set
  })
}

test "a later change is an edit until it has been undone, but only of its own files"
    with scenarios {
  after_show(() => {
    write_file("late/core.conf", "late")
    write_file("bar/bar.conf", "bar")
    succeed(["prepare late", "commit", "prepare bar", "commit"])
    expect edited_in(switchset("undo 1")) == ["core.conf"]

    succeed(["undo 2", "commit", "undo 1", "commit"])
    var expected = copy house_set
    expected["bar.conf"] = "bar"
    expect files_in("net") == expected
  })
}

test "a deleted file has to be named too, even a kept one or one that was added" with scenarios {
  after_show(() => {
    for name, _ in show_set { remove_file("net/{name}") }
    expect edited_in(switchset("undo 1")) == show_set.keys()
    expect switchset("undo 1 {show_set.keys().join(" ")}") == printed([
      "change 2: prepared",
      "  add aps/gate.conf",
      "  add aps/old.conf",
      "  keep aps/stage.conf",
      "  add core.conf",
    ])

    write_file("net/aps/stage.conf", "show")
    expect edited_in(switchset("commit")) == ["aps/stage.conf"]
    remove_file("net/aps/stage.conf")
    succeed(["commit"])
    expect files_in("net") == house_set
    succeed(["undo 2", "commit"])
    expect files_in("net").is_empty()
  })
}

test "an undo brings back what a file held at preparation, and not an edit that was set aside"
    with scenarios {
  in_house(() => {
    succeed([show_change])
    write_file("net/aps/old.conf", "tweak")
    succeed(["resolve new aps/old.conf", "undo 1", "commit"])
    expect files_in("net") == house_set
    expect read_file("net/.switchset/swaps/1/aps/old.conf") == "tweak"
  })
}

test "a link or a folder is an edit that naming doesn't clear" with scenarios {
  after_show(() => {
    is_link = each(true, false)
    on_host(() => {
      place: Path = "net/aps/old.conf"
      if is_link { file_details.make_symlink("gate.conf", place) } else { io.make_folders(place) }
    })

    expect edited_in(switchset("undo 1")) == ["aps/old.conf"]
    expect switchset("undo 1 aps/old.conf") == failure(2, "net/aps/old.conf: not a regular file")
    expect_nothing_prepared()
  })
}

test "an undo that makes no sense is refused before it looks for edits" with scenarios {
  in_house(() => {
    expect switchset("undo 1") == failure(2, "history has no change 1")
    succeed([show_change, "discard", show_change, "resolve old", show_change, "commit"])
    write_file("net/core.conf", "hotfix")
    for number in [1, 2] {
      expect switchset("undo {number}") == failure(2, "change {number} didn't end with the new set")
    }

    expect switchset("undo 4") == failure(2, "history has no change 4")
    expect switchset("undo 3 a.conf") == failure(2, "a.conf: the change has no file of that name")

    succeed(["prepare show"])
    expect switchset("undo {each(3, 4)}")
      == failure(2, "change 4 is already prepared: commit or discard it first")
    kill_commit_at_intent()
    expect switchset("undo 3") == failure(2, "change 4 was interrupted: run recover first")
  })
}

test "a missing or damaged copy stops just the undo that needs it" with scenarios {
  after_show(() => {
    write_file("bar/bar.conf", "bar")
    old_copy = "saved/old/{each("aps/old.conf", "core.conf")}"
    path = "net/.switchset/{old_copy}"
    if each(true, false) { remove_file(path) } else { write_file(path, "mouse") }
    expect switchset("undo 1") == failure(3, "{path}: missing or damaged")
    expect_nothing_prepared()

    succeed(["prepare bar", "commit"])
    expect switchset("undo 1")
      == failure(3, "net/.switchset/history/1/{old_copy}: missing or damaged")
    succeed(["undo 2", "commit"])
    expect files_in("net") == show_set
  })
}

test "an undo needs neither the replacements nor the copy of a kept file" with scenarios {
  after_show(() => {
    on_host(() => io.remove_tree("net/.switchset/saved/new"))
    remove_file("net/.switchset/saved/old/aps/gate.conf")
    succeed(["undo 1", "commit"])
    expect files_in("net") == house_set
  })
}

test "a removed file only returns once I can give it the group that it left with" with scenarios {
  in_house(() => {
    set_access("net/aps/old.conf", Access { ..served, mode: 0o644 })
    act_as(5, 50)
    succeed([show_change])
    set_access("net/aps/old.conf", served)
    expect switchset("commit").exit_code == 0

    act_as(5, 6)
    expect switchset("undo 1").exit_code == 0
    refusal = switchset("commit")
    expect refusal.exit_code == 2 and files_in("net") == show_set
    expect refusal.stderr.contains("  net/aps/old.conf: it needs group 50\n")

    act_as(5, 50)
    expect switchset("commit").exit_code == 0 and files_in("net") == house_set
    expect access_at("net/aps/old.conf") == served
  })
}

test "an undo brings a removed file back without set-ID and sticky bits" with scenarios {
  in_house(() => {
    set_access("net/aps/old.conf", Access { ..served, mode: 0o7640 })
    succeed([show_change, "commit", "undo 1", "commit"])
    expect access_at("net/aps/old.conf") == served
  })
}

test "an undo leaves the folders that the change added" with scenarios {
  in_house(() => {
    write_file("show/foyer/bar.conf", "show")
    succeed([show_change, "commit", "undo 1", "commit"])
    expect files_in("net") == house_set
    on_host(() => expect io.list_names("net/foyer").is_empty())
  })
}

test "a file that returns as mine is named" with scenarios {
  after_show(() => {
    act_as(5, 6)
    expect switchset("undo 1").exit_code == 0
    expect switchset("commit").stderr
      .contains("net/aps/old.conf: its swap gives it owner:group 5:6 in place of 0:0\n")
    expect files_in("net") == house_set
  })
}

test "however its removal was interrupted, a file returns with the access that it left with"
    with scenarios {
  set_time_limit(120s)
  in_house(() => {
    succeed([show_change])
    set_access("net/aps/old.conf", served)
    operation = each(1..=max_operations)
    was_killed = kill_at(operation, "commit")
    if operation == max_operations { expect not was_killed }

    if read_file("net/aps/old.conf") is not none {
      set_access("net/aps/old.conf", Access { mode: 0o600, user: 7 })
    }

    left_with = access_at("net/aps/old.conf") else served
    _ = switchset("resolve new")
    on_host(() => io.remove_tree("net/.switchset/swaps"))
    succeed(["undo 1", "commit"])
    expect access_at("net/aps/old.conf") == left_with
  })
}

test "a file that came back and was removed again returns with its later access" with scenarios {
  in_house(() => {
    succeed([show_change])
    kill_once("commit", () => read_file("net/aps/old.conf") is none)
    kill_once("resolve old", () => read_file("net/aps/old.conf") is not none)
    set_access("net/aps/old.conf", served)
    succeed(["resolve new", "undo 1", "commit"])
    expect access_at("net/aps/old.conf") == served
  })
}

test "a file in a removed one's place keeps its own access" with scenarios {
  after_show(() => {
    write_file("net/aps/old.conf", "spare")
    set_access("net/aps/old.conf", served)
    succeed(["undo 1 aps/old.conf", "commit"])
    expect files_in("net") == house_set and access_at("net/aps/old.conf") == served
  })
}

test "a private folder and file that have been deleted don't return open to all" with scenarios {
  in_house(() => {
    set_access("net/aps", Access { mode: 0o700 })
    set_access("net/aps/gate.conf", served)
    succeed([show_change, "commit"])
    on_host(() => io.remove_tree("net/aps"))
    succeed(["undo 1 aps/gate.conf aps/stage.conf", "commit"])
    expect files_in("net") == house_set and access_at("net/aps") == Access { mode: 0o700 }
    expect access_at("net/aps/gate.conf") == served
  })
}
