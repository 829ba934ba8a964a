// Changes that remove a file.
import file_details
import io
import sim
import server/scenarios { power_loss, read_file, write_file }
import ./helpers {
  Access, access_at, act_as, edited_in, failure, files_in, kill_at, kill_commit_at_intent,
  kill_once, max_operations, on_host, printed, served, set_access, succeed, switchset,
}
import ./show { house_set, in_house, recover_show, show_change, show_set }

const old_conf = "net/aps/old.conf"

fn kill_commit_after_removal() { kill_once("commit", () => read_file(old_conf) is none) }

test "a removal is listed once among the others, and made by the commit" with scenarios {
  in_house(() => {
    expect switchset("{show_change} --remove aps/old.conf") == printed([
      "change 1: prepared",
      "  keep aps/gate.conf",
      "  remove aps/old.conf",
      "  add aps/stage.conf",
      "  replace core.conf",
    ])
    expect files_in("net") == house_set
    expect switchset("status").stdout.contains("  old aps/old.conf\n")

    succeed(["commit"])
    expect files_in("net") == show_set
    expect switchset("status").stdout.contains("  new aps/old.conf\n")

    write_file(old_conf, "house")
    expect edited_in(switchset("recover")) == ["aps/old.conf"]
  })
}

test "a change may only remove files, and leaves their folder" with scenarios {
  in_house(() => {
    on_host(() => io.make_folders("none"))
    expect switchset("prepare none --remove aps/old.conf --remove aps/gate.conf")
      == printed(["change 1: prepared", "  remove aps/gate.conf", "  remove aps/old.conf"])
    succeed(["commit"])
    on_host(() => expect io.list_names("net/aps").is_empty())
  })
}

test "only a regular file inside the folder can be removed, and not a replaced one" with scenarios {
  in_house(() => {
    on_host(() => {
      file_details.make_symlink("core.conf", "net/link.conf")
      file_details.make_symlink("aps", "net/linked")
    })

    for name in [
      "nothing.conf",
      "aps",
      "../show/core.conf",
      "./core.conf",
      "aps//old.conf",
      "aps/old.conf/",
      "/here/net/aps/old.conf",
      "core.conf/a",
      "link.conf",
      "linked/old.conf",
      "n".repeat(300),
    ] {
      refusal = switchset("prepare show --remove {name}")
      expect refusal.exit_code == 2 and refusal.stderr.ends_with("{name}: not a regular file\n")
    }

    expect switchset("prepare show --remove .switchset/journal")
      == failure(2, "net/.switchset/journal: that name is reserved for the engine's own files")
    expect switchset("prepare show --remove core.conf")
      == failure(2, "core.conf: it can't be both removed and replaced")
    expect switchset(show_change).stdout.starts_with("change 1: prepared\n")
  })
}

test "an edited file is only removed if I name it, and the edit is kept" with scenarios {
  in_house(() => {
    succeed([show_change])
    write_file(old_conf, "tweak")
    files = files_in("net")
    expect edited_in(switchset("commit")) == ["aps/old.conf"] and files_in("net") == files

    resolution = switchset("resolve new aps/old.conf")
    expect resolution.exit_code == 0 and resolution.stdout.ends_with(" .switchset/swaps/1\n")
    expect files_in("net") == show_set
    expect read_file("net/.switchset/swaps/1/aps/old.conf") == "tweak"
  })
}

test "a recovery goes back if a file is held open, before or after the removal" with scenarios {
  in_house(() => {
    succeed([show_change])
    is_removed = each(true, false)
    if is_removed { kill_commit_after_removal() } else { kill_commit_at_intent() }
    name = if is_removed { "core.conf" } else { "aps/old.conf" }
    on_host(() => {
      _editor = io.open_to_write(Path.inside("net", name) else panic("it's inside"))
      expect switchset("recover").stdout
        .ends_with("finished: net/{name} (a program has it open for writing): it's busy\n")
    })

    expect recover_show() == "old"
  })
}

test "whatever fails in a removal or on its way back, a recovery leaves a whole set"
    with scenarios {
  set_time_limit(120s)
  in_house(() => {
    succeed([show_change])
    (command, target) = each(("commit", "new"), ("resolve new", "new"), ("resolve old", "old"))
    if command != "commit" { kill_commit_after_removal() }
    run = simulate(() => switchset(command))
    _ = simulate(() => switchset("recover"))
    set = recover_show()
    if run.exit_code == 0 { expect set == target }
    power_loss()
    expect recover_show() == set
  })
}

test "a removed file that a power cut left under both its names isn't taken for an edit"
    with scenarios {
  in_house(() => {
    succeed([show_change])
    kill_commit_after_removal()
    on_host(() => {
      file_details.make_hard_link("net/.switchset/swaps/1/aps/old.conf", "net/aps/old.conf")
    })

    (command, set) = each(("recover", "new"), ("resolve new", "new"), ("resolve old", "old"))
    succeed([command])

    // The simulated disk lists a file under just one of its names, so this drops the other.
    on_host(() => io.remove_tree("net/.switchset/swaps/1"))
    expect recover_show() == set
  })
}

test "an edit at any moment of a removal stays in place, and is named" with scenarios {
  set_time_limit(120s)
  in_house(() => {
    succeed([show_change])
    operation = each(1..=max_operations)
    (_, edit_made) = sim.pause_at_file_operation(
      operation,
      1m,
      () => switchset("commit"),
      _ => write_file(old_conf, "edit"),
    )

    if operation == max_operations { expect edit_made is none }
    if edit_made is none { return }
    expect edited_in(switchset("recover")) == ["aps/old.conf"] and read_file(old_conf) == "edit"
  })
}

// The technician isn't in the file's group, and its mode changes after the preparation.
fn remove_served_file() {
  set_access("net/aps/old.conf", Access { ..served, mode: 0o644 })
  act_as(5, 6)
  expect switchset(show_change).exit_code == 0
  set_access("net/aps/old.conf", served)
  kill_commit_after_removal()
}

test "wherever the way back is killed, a removed file returns with the access that it left with"
    with scenarios {
  set_time_limit(120s)
  in_house(() => {
    remove_served_file()
    operation = each(1..=max_operations)
    was_killed = kill_at(operation, "resolve old")
    if operation == max_operations { expect not was_killed }

    _ = switchset(each("recover", "resolve old"))
    power_loss()
    if recover_show() == "old" { expect access_at("net/aps/old.conf") == served }
  })
}

test "whatever fails on the way back, a removed file returns with the access that it left with"
    with scenarios {
  set_time_limit(120s)
  in_house(() => {
    remove_served_file()
    for command in ["resolve old", "recover"] { _ = simulate(() => switchset(command)) }
    if recover_show() == "old" { expect access_at("net/aps/old.conf") == served }
  })
}

test "a chmod of a removed file in its slot doesn't change the access that it returns with"
    with scenarios {
  in_house(() => {
    set_access("net/aps/old.conf", served)
    act_as(5, 50)
    expect switchset(show_change).exit_code == 0
    kill_commit_at_intent()

    // It's a recovery that removes the file, after its mode has changed.
    left_with = Access { ..served, mode: 0o660 }
    set_access("net/aps/old.conf", left_with)
    kill_once("recover", () => read_file(old_conf) is none)
    set_access("net/.switchset/swaps/1/aps/old.conf", Access { ..served, mode: 0o600 })
    (group, commands) = each((50, "recover,undo 1,commit"), (6, "resolve old"))
    act_as(5, group)
    for command in commands.split(',') { expect switchset(command).exit_code == 0 }

    expect files_in("net") == house_set and access_at("net/aps/old.conf") == left_with
  })
}

test "on the way back, a removed file returns without set-ID and sticky bits" with scenarios {
  in_house(() => {
    set_access("net/aps/old.conf", Access { ..served, mode: 0o644 })
    act_as(5, each(6, 50))  // In group 6, a fresh copy can't have the file's group.
    expect switchset(show_change).exit_code == 0
    set_access("net/aps/old.conf", Access { ..served, mode: 0o7640 })
    kill_commit_after_removal()
    expect switchset("resolve old").exit_code == 0
    power_loss()
    expect recover_show() == "old" and access_at("net/aps/old.conf") == served
  })
}

test "going back brings the old bytes, and not an edit that resolve had removed" with scenarios {
  in_house(() => {
    set_access("net/aps/old.conf", served)
    act_as(5, 6)
    expect switchset(show_change).exit_code == 0
    write_file(old_conf, "tweak")
    kill_once("resolve new aps/old.conf", () => read_file(old_conf) is none)
    expect switchset("resolve old").stderr.contains("{old_conf}: its swap gives it owner:group 5:6")
    expect recover_show() == "old"
    expect read_file("net/.switchset/swaps/1/aps/old.conf") == "tweak"
  })
}
