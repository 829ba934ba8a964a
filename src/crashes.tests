// Kills, power cuts and failing disks, at every file operation of the real main.
import file_details
import io
import server/scenarios { power_loss }
import ./change { Version }
import ./helpers { files_in, is_kept, kill_at, max_operations, on_host, switchset }
import ./venue {
  Edit, File, is_new_set, is_old_set, kill_commit_halfway, live, make_edit, prepare, recover,
  set_live, with_venue,
}

test "whatever fails in a commit and its recovery, the next one leaves a whole set" with scenarios {
  with_venue(() => {
    prepare()
    commit = simulate(() => switchset("commit"))
    _ = simulate(() => switchset("recover"))
    set = recover()
    if commit.exit_code == 0 { expect set == "new" }

    power_loss()
    expect recover() == set
    if set == "old" { expect switchset("commit").exit_code == 0 and is_new_set() }
  })
}

test "whatever fails in a preparation, it's either complete or can be made again" with scenarios {
  with_venue(() => {
    preparation = simulate(() => switchset("prepare next"))
    power_loss()
    expect is_old_set()
    if preparation.exit_code != 0 and switchset("recover").stdout.starts_with("no change") {
      prepare()
    }

    expect recover() == "old"
    expect switchset("commit").exit_code == 0 and is_new_set()
  })
}

test "a recovery that's killed again and again still ends with a whole set" with scenarios {
  set_time_limit(120s)
  with_venue(() => {
    prepare()
    operation = each(1..=max_operations)
    was_killed = kill_at(operation, "commit")
    if operation == max_operations { expect not was_killed }

    var next = 1 + operation % 20
    while kill_at(next, "recover") { next += 20 }
    set = recover()
    power_loss()
    expect recover() == set
  })
}

test "an edit between a crash and the recovery is named, and nothing is touched" with scenarios {
  with_venue(() => {
    prepare()
    operation = each(1..=max_operations)
    was_killed = kill_at(operation, "commit")
    if operation == max_operations { expect not was_killed }

    for file in File.all {
      for kind in Edit.all {
        unedited = live(file)
        if make_edit(file, kind) == unedited { continue }
        files = File.all.map(other => live(other))
        recovery = switchset("recover")
        expect recovery.exit_code == 1 and recovery.stdout == ""
        expect recovery.stderr.lines().filter(line => line.starts_with("  "))
          == ["  edited {file.path}"]
        expect File.all.map(other => live(other)) == files
        set_live(file, unedited)
      }
    }

    // Undoing the edit clears the conflict.
    _ = recover()
  })
}

test "whatever fails in clearing a conflict, the edit survives and the set is whole"
    with scenarios {
  set_time_limit(120s)
  with_venue(() => {
    prepare()
    kill_commit_halfway()
    file = each(File.added, File.core)
    target = each(Version.all)
    set_live(file, "edit")

    command = "resolve {target.name} {file.path}"
    resolution = simulate(() => switchset(command))
    _ = simulate(() => switchset("recover"))

    // The conflict stands if the resolution ended before it wrote its journal. A power cut may
    // also have undone the killed commit's swap, which takes the edited file back to its slot.
    recovery = switchset("recover")
    if recovery.exit_code == 1 {
      expect resolution.exit_code != 0 and is_kept("edit")
      expect live(file) == "edit"
        or recovery.stderr.contains("{file.path} (see .switchset/swaps/1/{file.path})")
      expect switchset(command).exit_code == 0
    }

    expect recover() == target.name and is_kept("edit")
    power_loss()
    expect recover() == target.name and is_kept("edit")
  })
}

test "an added file that a power cut left under both its names isn't taken for an edit"
    with scenarios {
  with_venue(() => {
    prepare()
    kill_commit_halfway()
    on_host(() => {
      file_details.make_hard_link(
        "net/aps/east/bar.conf",
        "net/.switchset/swaps/1/aps/east/bar.conf",
      )
    })

    expect recover() == "new"
  })
}

test "whatever fails in going back to the old set, a recovery leaves a whole set" with scenarios {
  with_venue(() => {
    prepare()
    kill_commit_halfway()
    resolution = simulate(() => switchset("resolve old"))
    set = recover()
    if resolution.exit_code == 0 { expect set == "old" }
    power_loss()
    expect recover() == set
  })
}

test "an edit that a recovery has named stays in place through a power cut" with scenarios {
  with_venue(() => {
    prepare()
    kill_commit_halfway()
    set_live(:added, "edit")
    expect switchset("recover").exit_code == 1
    power_loss()
    expect live(:added) == "edit"
  })
}

type Intruder = link | folder | file

test "a link, a folder or a file that takes another's place after a crash is named" with scenarios {
  with_venue(() => {
    prepare()
    kill_commit_halfway()
    (path, named) = each(
      ("aps", "aps/gate.conf"),
      ("aps/east", "aps/east/bar.conf"),
      ("aps/east/bar.conf", "aps/east/bar.conf"),
      ("aps/gate.conf", "aps/gate.conf"),
      ("core.conf", "core.conf"),
    )

    intruder = each(Intruder.all)
    on_host(() => {
      place = Path.inside("net", path) else panic("it's inside")
      io.rename(place, "net/moved")
      match intruder {
        :link => file_details.make_symlink("/here/net/moved", place)
        :folder => io.make_folders(place)
        :file => io.save(place, "edit")
      }
    })

    files = files_in("net")
    recovery = switchset("recover")
    expect recovery.exit_code == 1 and recovery.stderr.contains("  edited {named}\n")
    expect files_in("net") == files
  })
}

test "a file that its writer never synced isn't taken for an edit after a power cut"
    with scenarios {
  with_venue(() => {
    on_host(() => io.open_to_write("net/aps/gate.conf").write_at(0, "gate 0"))
    prepare()
    kill_commit_halfway()
    power_loss()
    expect recover() == "new"
  })
}

test "an edit that resolve has set aside survives a power cut, though its writer never synced it"
    with scenarios {
  with_venue(() => {
    prepare()
    on_host(() => io.open_to_write("net/core.conf").write_at(0, "edited"))
    expect switchset("resolve new core.conf").exit_code == 0
    power_loss()
    expect is_kept("edited")
  })
}
