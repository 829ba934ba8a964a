// These tests run the real main on a simulated machine.
import file_details
import io
import server/scenarios {
  CommandResult, main_host, read_file, remove_file, run_command, write_file,
}
import ./venue { failure, is_old_set, prepare, starting_files, switchset }

fn with_venue(scene: fn()) {
  scenarios.run(main, autostart: false, files: starting_files, scene)
}

fn make_link(target: Path, at: Path) {
  main_host().run_function(() => file_details.make_symlink(target, at) catch e { panic("{e}") })
}

test "prepare saves both versions, and changes no live file" with scenarios {
  with_venue(() => {
    expect switchset("prepare next") == CommandResult {
      stdout: """
        change 1: prepared
          add aps/east/bar.conf
          replace aps/gate.conf
          replace core.conf
          keep uplink.conf

        """,
    }

    expect is_old_set()
    expect read_file("net/.switchset/saved/old/core.conf") == "core 1"
    expect read_file("net/.switchset/saved/new/core.conf") == "core 2"
  })
}

test "a prepared change isn't replaced by another" with scenarios {
  with_venue(() => {
    prepare()
    write_file("next/core.conf", "core 3")
    expect switchset("prepare next")
      == failure(2, "change 1 is already prepared: commit or discard it first")
    expect read_file("net/.switchset/saved/new/core.conf") == "core 2"
  })
}

test "prepare refuses replacements that it can't use" with scenarios {
  with_venue(() => {
    main_host().run_function(() => io.make_folders("empty/aps") catch e { panic("{e}") })
    expect switchset("prepare empty") == failure(2, "the folder of replacements has no files")

    write_file("sly/.SwitchSet/journal", "")
    expect switchset("prepare sly")
      == failure(2, "sly/.SwitchSet: that name is reserved for the engine's own files")

    write_file("clash/aps", "")
    expect switchset("prepare clash") == failure(2, "net/aps: not a regular file")

    write_file("below/core.conf/a", "")
    expect switchset("prepare below") == failure(2, "net/core.conf/a: not a regular file")

    make_link("core.conf", "next/link.conf")
    expect switchset("prepare next") == failure(2, "next/link.conf: not a regular file")

    make_link("core.conf", "net/link.conf")
    write_file("linked/link.conf", "")
    expect switchset("prepare linked") == failure(2, "net/link.conf: not a regular file")
  })
}

test "a missing folder is reported" with scenarios {
  with_venue(() => {
    expect switchset("prepare nowhere") == failure(3, "nowhere: no such file or folder")
    expect run_command("nowhere prepare next") == failure(3, "nowhere: no such file or folder")
  })
}

test "status shows which files have been edited since preparation" with scenarios {
  with_venue(() => {
    expect switchset("status") == CommandResult { stdout: "no change has been prepared\n" }
    prepare()
    remove_file("net/aps/gate.conf")
    write_file("net/core.conf", "core 2")
    expect switchset("status") == CommandResult {
      stdout: """
        change 1: prepared
          old aps/east/bar.conf
          edited aps/gate.conf
          edited core.conf
          same uplink.conf

        """,
    }
  })
}

test "discard keeps an edit, and the next change starts from it" with scenarios {
  with_venue(() => {
    expect switchset("discard") == failure(2, "no change is prepared")
    prepare()
    write_file("net/core.conf", "edit")
    expect switchset("discard") == CommandResult { stdout: "change 1: discarded\n" }
    expect read_file("net/core.conf") == "edit"

    expect switchset("prepare next").stdout.starts_with("change 2: prepared\n")
    expect switchset("status").stdout.contains("  old core.conf\n")
  })
}

test "a damaged journal stops every command" with scenarios {
  with_venue(() => {
    prepare()
    write_file("net/.switchset/journal", "")
    for command in ["prepare next", "status", "discard"] {
      expect switchset(command) == failure(3, "net/.switchset/journal: missing or damaged")
    }
  })
}

test "a file's name can't forge a line of the report" with scenarios {
  with_venue(() => {
    write_file("odd/a\nb", "")
    expect switchset("prepare odd").stdout == "change 1: prepared\n  add a\u{fffd}b\n"
  })
}
