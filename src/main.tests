// These tests run the real main on a simulated machine.
import file_details
import io
import server/scenarios { CommandResult, main_host, read_file, run_command, write_file }
import ./venue { failure, is_old_set, prepare, starting_files, switchset }

fn with_venue(scene: fn()) {
  scenarios.run(main, autostart: false, files: starting_files, scene)
}

fn make_link(target: Path, at: Path) {
  main_host().run_function(() => file_details.make_symlink(target, at) catch e { panic("{e}") })
}

test "prepare saves both versions, and changes no live file" with scenarios {
  with_venue(() => {
    expect switchset("prepare next") == CommandResult {
      stdout: """
        change 1: prepared
          add aps/east/bar.conf
          replace aps/gate.conf
          replace core.conf
          keep uplink.conf

        """,
    }

    expect is_old_set()
    expect read_file("net/.switchset/saved/old/core.conf") == "core 1"
    expect read_file("net/.switchset/saved/new/core.conf") == "core 2"
  })
}

test "a prepared change isn't replaced by another" with scenarios {
  with_venue(() => {
    prepare()
    write_file("next/core.conf", "core 3")
    expect switchset("prepare next")
      == failure(2, "change 1 is already prepared: commit or discard it first")
    expect read_file("net/.switchset/saved/new/core.conf") == "core 2"
  })
}

test "prepare refuses replacements that it can't use" with scenarios {
  with_venue(() => {
    main_host().run_function(() => io.make_folders("empty/aps") catch e { panic("{e}") })
    expect switchset("prepare empty") == failure(2, "the folder of replacements has no files")

    write_file("sly/.SwitchSet/journal", "")
    expect switchset("prepare sly")
      == failure(2, "sly/.SwitchSet: that name is reserved for the engine's own files")

    write_file("clash/aps", "")
    expect switchset("prepare clash") == failure(2, "net/aps: not a regular file")

    write_file("below/core.conf/a", "")
    expect switchset("prepare below") == failure(2, "net/core.conf/a: not a regular file")

    make_link("core.conf", "next/link.conf")
    expect switchset("prepare next") == failure(2, "next/link.conf: not a regular file")

    make_link("core.conf", "net/link.conf")
    write_file("linked/link.conf", "")
    expect switchset("prepare linked") == failure(2, "net/link.conf: not a regular file")
  })
}

test "a missing folder is reported" with scenarios {
  with_venue(() => {
    expect switchset("prepare nowhere") == failure(3, "nowhere: no such file or folder")
    expect run_command("nowhere prepare next") == failure(3, "nowhere: no such file or folder")
  })
}
