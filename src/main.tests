// These tests run the real main on a simulated machine.
import file_details
import io
import server/scenarios {
  CommandResult, main_host, read_file, remove_file, run_command, set_disk_fault, write_file,
}
import ./helpers { failure, on_host, printed, succeed, switchset, with_files }
import ./venue { File, is_new_set, is_old_set, kill_commit_halfway, live, prepare, with_venue }

fn make_link(target: Path, at: Path) { on_host(() => file_details.make_symlink(target, at)) }

test "prepare saves both versions, and changes no live file" with scenarios {
  with_venue(() => {
    expect switchset("prepare next") == CommandResult {
      stdout: """
        change 1: prepared
          add aps/east/bar.conf
          replace aps/gate.conf
          replace core.conf
          keep uplink.conf

        """,
    }

    expect is_old_set()
    expect read_file("net/.switchset/saved/old/core.conf") == "core 1"
    expect read_file("net/.switchset/saved/new/core.conf") == "core 2"
  })
}

test "a prepared change isn't replaced by another" with scenarios {
  with_venue(() => {
    prepare()
    write_file("next/core.conf", "core 3")
    expect switchset("prepare next")
      == failure(2, "change 1 is already prepared: commit or discard it first")
    expect read_file("net/.switchset/saved/new/core.conf") == "core 2"
  })
}

test "prepare refuses replacements that it can't use" with scenarios {
  with_venue(() => {
    on_host(() => io.make_folders("empty/aps"))
    expect switchset("prepare empty") == failure(2, "the folder of replacements has no files")

    write_file("sly/.SwitchSet/journal", "")
    expect switchset("prepare sly")
      == failure(2, "sly/.SwitchSet: that name is reserved for the engine's own files")

    write_file("clash/aps", "")
    expect switchset("prepare clash") == failure(2, "net/aps: not a regular file")

    write_file("below/core.conf/a", "")
    expect switchset("prepare below") == failure(2, "net/core.conf/a: not a regular file")

    make_link("core.conf", "next/link.conf")
    expect switchset("prepare next") == failure(2, "next/link.conf: not a regular file")

    make_link("core.conf", "net/link.conf")
    write_file("linked/link.conf", "")
    expect switchset("prepare linked") == failure(2, "net/link.conf: not a regular file")
  })
}

test "a missing folder is reported" with scenarios {
  with_venue(() => {
    expect switchset("prepare nowhere") == failure(3, "nowhere: no such file or folder")
    expect run_command("nowhere prepare next") == failure(3, "nowhere: no such file or folder")
  })
}

test "status shows which files have been edited since preparation" with scenarios {
  with_venue(() => {
    expect switchset("status") == CommandResult { stdout: "no change has been prepared\n" }
    prepare()
    remove_file("net/aps/gate.conf")
    write_file("net/core.conf", "core 2")
    expect switchset("status") == CommandResult {
      stdout: """
        change 1: prepared
          old aps/east/bar.conf
          edited aps/gate.conf
          edited core.conf
          same uplink.conf

        """,
    }
  })
}

test "discard keeps an edit, and the next change starts from it" with scenarios {
  with_venue(() => {
    expect switchset("discard") == failure(2, "no change is prepared")
    prepare()
    write_file("net/core.conf", "edit")
    expect switchset("discard") == CommandResult { stdout: "change 1: discarded\n" }
    expect read_file("net/core.conf") == "edit"

    expect switchset("prepare next").stdout.starts_with("change 2: prepared\n")
    expect switchset("status").stdout.contains("  old core.conf\n")
  })
}

test "a damaged journal stops every command" with scenarios {
  with_venue(() => {
    prepare()
    write_file("net/.switchset/journal", "")
    for command in [
      "prepare next", "commit", "recover", "resolve old", "status", "discard", "history", "undo 1",
    ] {
      expect switchset(command) == failure(3, "net/.switchset/journal: missing or damaged")
    }
  })
}

test "a file's name can't forge a line of the report" with scenarios {
  with_venue(() => {
    write_file("odd/a\nb", "")
    expect switchset("prepare odd").stdout == "change 1: prepared\n  add a\u{fffd}b\n"
  })
}

test "commit swaps in what was prepared, and keeps what it displaced" with scenarios {
  with_venue(() => {
    expect switchset("commit") == failure(2, "no change is prepared")
    prepare()
    write_file("next/core.conf", "written too late")
    write_file("net/readme", "edited, but not in the change")
    expect switchset("commit") == CommandResult {
      stdout: """
        change 1: the new set is in place
          the files that it displaced are in .switchset/swaps/1

        """,
    }

    expect is_new_set()
    expect read_file("net/readme") == "edited, but not in the change"
    expect read_file("net/.switchset/swaps/1/core.conf") == "core 1"
    expect switchset("commit") == failure(2, "no change is prepared")
  })
}

test "commit names every edited file, and swaps none" with scenarios {
  with_venue(() => {
    prepare()
    write_file("net/aps/east/bar.conf", "")
    remove_file("net/core.conf")
    write_file("net/uplink.conf", "uplinK")
    expect switchset("commit") == failure(1, """
      change 1: refused, because of edits since it was prepared
        edited aps/east/bar.conf
        edited core.conf
        edited uplink.conf
      Nothing has been swapped. To keep the edits, run discard and prepare again.
      To set the edits aside, run resolve old or resolve new with these names.
      """)
    expect File.all.map(file => live(file)) == ["", "gate 1", none, "uplinK"]
  })
}

test "a link to the same bytes is an edit, but writing them back isn't" with scenarios {
  with_venue(() => {
    prepare()
    remove_file("net/core.conf")
    write_file("net/twin", "core 1")
    make_link("twin", "net/core.conf")
    expect switchset("commit").stderr.contains("  edited core.conf\n")

    on_host(() => io.remove("net/core.conf"))  // remove_file doesn't remove a link.
    write_file("net/core.conf", "core 1")
    expect switchset("commit").exit_code == 0 and is_new_set()
  })
}

test "a damaged replacement is never committed" with scenarios {
  with_venue(() => {
    prepare()
    write_file("net/.switchset/saved/new/core.conf", "core 3")
    expect switchset("commit") == failure(3, """
      net/.switchset/saved/new/core.conf: missing or damaged
      This commit changed no configuration file.
      """)
    expect is_old_set()
  })
}

test "a journal that has gone missing isn't taken for a fresh start" with scenarios {
  with_venue(() => {
    prepare()
    expect switchset("commit").exit_code == 0
    remove_file("net/.switchset/journal")
    expect switchset("status") == failure(3, "net/.switchset/journal: missing or damaged")
  })
}

test "an interrupted change has to be ended before anything else" with scenarios {
  with_venue(() => {
    prepare()
    kill_commit_halfway()
    for command in ["prepare next", "commit", "discard"] {
      expect switchset(command) == failure(2, "change 1 was interrupted: run recover first")
    }

    expect switchset("status").stdout == """
      change 1: interrupted on its way to the new set
        new aps/east/bar.conf
        new aps/gate.conf
        old core.conf
        same uplink.conf

      """
    expect switchset("resolve old").stdout.starts_with("change 1: the old set is in place\n")
    expect is_old_set()
    expect switchset("resolve new") == failure(2, "no change is prepared")
  })
}

test "resolve sets aside only the edits that it's told to" with scenarios {
  with_venue(() => {
    prepare()
    write_file("net/core.conf", "edit 1")
    write_file("net/aps/gate.conf", "edit 2")
    expect switchset("resolve new cor.conf")
      == failure(2, "cor.conf: the change has no file of that name")
    refusal = switchset("resolve new core.conf")
    expect refusal.exit_code == 1 and refusal.stderr.contains("  edited aps/gate.conf\n")
    expect live(:core) == "edit 1" and live(:gate) == "edit 2"

    expect switchset("resolve new core.conf aps/gate.conf").exit_code == 0 and is_new_set()
    expect read_file("net/.switchset/swaps/1/core.conf") == "edit 1"
    expect read_file("net/.switchset/swaps/1/aps/gate.conf") == "edit 2"
  })
}

test "resolve copes with a folder that has gone, or has taken a file's place" with scenarios {
  with_venue(() => {
    prepare()
    on_host(() => io.remove_tree("net/aps"))
    remove_file("net/core.conf")
    write_file("net/core.conf/notes", "edit")
    expect switchset("resolve old aps/gate.conf core.conf").exit_code == 0 and is_old_set()
    expect read_file("net/.switchset/swaps/1/core.conf/notes") == "edit"
  })
}

test "a finished change is undone by preparing its old files" with scenarios {
  with_venue(() => {
    prepare()
    expect switchset("commit").exit_code == 0
    source = each("saved/old", "swaps/1")
    expect switchset("prepare net/.switchset/{source}").exit_code == 0
    expect switchset("commit").stdout.starts_with("change 2: the new set is in place\n")
    expect live(:core) == "core 1" and live(:gate) == "gate 1"
  })
}

test "deleting the displaced files once a change has ended isn't an edit" with scenarios {
  with_venue(() => {
    prepare()
    expect switchset("commit").exit_code == 0
    on_host(() => io.remove_tree("net/.switchset/swaps/1"))
    expect switchset("recover").stdout.starts_with("change 1: the new set is in place\n")
  })
}

test "a stray name among the swap folders doesn't stop a commit" with scenarios {
  with_venue(() => {
    prepare()
    write_file("net/.switchset/swaps/{each("notes", "-1", "9223372036854775807")}", "")
    expect switchset("commit").stdout.ends_with(" .switchset/swaps/1\n") and is_new_set()
  })
}

test "a commit that couldn't finish doesn't begin" with scenarios {
  with_venue(() => {
    prepare()
    main_host().edit_disk(disk => disk.supports_swaps = false)
    expect switchset("commit")
      == failure(2, "net/aps/east/bar.conf: its disk can't swap two files atomically")
    main_host().edit_disk(disk => disk.supports_swaps = true)

    on_host(() => file_details.chmod("net/aps", 0o555))
    expect switchset("commit") == failure(2, "net/aps/east/bar.conf: its folder can't be written")
    on_host(() => file_details.chmod("net/aps", 0o755))

    on_host(() => {
      _editor = io.open_to_write("net/core.conf")
      expect switchset("commit")
        == failure(2, "net/core.conf: another program has it open for writing")
    })

    make_link("../../next", "net/aps/east")
    expect switchset("resolve new aps/east/bar.conf")
      == failure(2, "net/aps/east/bar.conf: a link or a file is in the place of its folder")
    on_host(() => io.remove("net/aps/east"))

    main_host().edit_disk(disk => disk.mount("net/aps"))
    expect switchset("commit")
      == failure(2, "net/aps/east/bar.conf: it isn't on the same disk as .switchset")
    expect is_old_set() and switchset("status").stdout.starts_with("change 1: prepared\n")
  })
}

test "a commit that the disk stops before its journal says that it changed nothing" with scenarios {
  with_venue(() => {
    prepare()
    set_disk_fault(:full)
    stopped = switchset("commit")
    expect stopped.exit_code == 3 and stopped.stderr.contains("the disk is full\n")
    expect stopped.stderr.ends_with("\nThis commit changed no configuration file.\n")
    expect is_old_set() and not stopped.stderr.contains("mixed")
    set_disk_fault(:ok)
    expect switchset("commit").exit_code == 0 and is_new_set()
  })
}

test "a recovery that the disk stops says what to do next" with scenarios {
  with_venue(() => {
    prepare()
    kill_commit_halfway()
    set_disk_fault(:error)
    stopped = switchset("recover")
    expect stopped.exit_code == 3 and stopped.stderr.contains("\nThe set may be mixed.")
    set_disk_fault(:ok)
    expect switchset("recover").exit_code == 0 and is_new_set()
  })
}

// The change replaces both files.
fn with_two_files(scene: fn()) {
  files: [(Str, [u8])] = [
    ("net/aps/gate.conf", "old"),
    ("net/core.conf", "old"),
    ("next/aps/gate.conf", "new"),
    ("next/core.conf", "new"),
  ]

  with_files(files, scene)
}

test "a hidden replacement is in the change, and an empty folder isn't" with scenarios {
  with_two_files(() => {
    write_file("next/.vlans", "new")
    on_host(() => io.make_folders("next/spare"))
    expect switchset("prepare next") == printed([
      "change 1: prepared",
      "  add .vlans",
      "  replace aps/gate.conf",
      "  replace core.conf",
    ])

    succeed(["commit"])
    expect read_file("net/.vlans") == "new"
    on_host(() => expect not io.exists("net/spare"))
  })
}

test "a damaged journal stops a prune before it marks or deletes anything" with scenarios {
  with_two_files(() => {
    succeed(["prepare next", "commit", "undo 1"])
    write_file("net/.switchset/journal", "")
    expect switchset("prune 1") == failure(3, "net/.switchset/journal: missing or damaged")
    expect read_file("net/.switchset/history/1/saved/old/core.conf") == "old"
    expect read_file("net/.switchset/history/1/pruned") is none
  })
}

test "resolve only knows a file by the name that status gives it" with scenarios {
  with_two_files(() => {
    prepare()
    write_file("net/core.conf", "edit")
    expect switchset("resolve new ./core.conf")
      == failure(2, "./core.conf: the change has no file of that name")
    expect switchset("status")
      == printed(["change 1: prepared", "  old aps/gate.conf", "  edited core.conf"])
  })
}
