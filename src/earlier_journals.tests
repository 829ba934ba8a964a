// Changes from the earlier releases, which kept no history. The first noted no access either.
import server/scenarios { write_file }
import ./change { digest_of }
import ./helpers {
  Access, access_at, failure, kill_commit_at_intent, printed, set_access, succeed, switchset,
}
import ./venue {
  File, is_new_set, is_old_set, kill_commit_halfway, prepare, recover, set_live, with_venue,
}

fn content_json(contents: Str?) -> Text {
  text = contents else return `"absent"`
  "\{\"file\": \"{digest_of(text)}\"}"
}

fn entry_json(file: File) -> Text {
  "\{\"name\": \"{file.path}\", \"original\": {content_json(file.before)}, "
    + "\"replacement\": {content_json(file.after)}}"
}

fn step_json(file: File) -> Text {
  "\{\"entry\": {entry_json(file)}, \"outgoing\": {content_json(file.before)}, "
    + "\"incoming\": {content_json(file.after)}}"
}

fn prepared_json() -> Text { "\{\"prepared\": [{File.all.map(entry_json).join(", ")}]}" }

fn intent_json(phase: Str) -> Text {
  steps = File.all.map(step_json).join(", ")
  "\{\"{phase}\": \{\"target\": \"new\", \"folder\": 1, \"steps\": [{steps}]}}"
}

fn write_journal(number: Int, phase: Str) {
  body = "\{\"change\": {number}, \"phase\": {phase}}\n"
  write_file("net/.switchset/journal", "{digest_of(body)}\n{body}")
}

// Checks that the scene takes the prepared change to the new set, with each file's due access.
fn check_ends_with_new_set(scene: fn()) {
  with_venue(() => {
    set_access("net/core.conf", Access { mode: 0o640, group: 50 })
    prepare()
    scene()
    expect is_new_set() and access_at("net/core.conf") == Access { mode: 0o640, group: 50 }
    expect access_at("net/aps/east") == Access { mode: 0o755 }
    expect access_at("net/aps/east/bar.conf") == Access { mode: 0o644 }
  })
}

test "a change that the earlier release prepared still commits" with scenarios {
  check_ends_with_new_set(() => {
    write_journal(1, prepared_json())
    expect switchset("commit").exit_code == 0
  })
}

test "a commit that the earlier release was interrupted in still recovers" with scenarios {
  check_ends_with_new_set(() => {
    if each(true, false) { kill_commit_at_intent() } else { kill_commit_halfway() }
    write_journal(1, intent_json("swapping"))
    expect recover() == "new"
  })
}

test "history begins with the earlier release's latest change, which can be undone" with scenarios {
  with_venue(() => {
    prepare()
    match each("prepared", "swapping", "finished") {
      "prepared" => {
        write_journal(2, prepared_json())
        succeed(["commit"])
      }
      "swapping" => {
        kill_commit_halfway()
        write_journal(2, intent_json("swapping"))
        succeed(["recover"])
      }
      else => {
        succeed(["commit"])
        write_journal(2, intent_json("finished"))
      }
    }

    expect switchset("history") == printed(["change 2: ended with the new set"])
    if each(true, false) { succeed(["discard", "prepare next", "commit"]) }
    expect switchset("history").stdout.starts_with("change 2: ended with the new set\n")
    expect switchset("undo 1") == failure(2, "history has no change 1")
    set_live(:core, none)
    succeed(["undo 2 core.conf", "commit"])
    expect is_old_set() and access_at("net/core.conf") == Access { mode: 0o644 }
  })
}

test "a change that the earlier release discarded is in history, but can't be undone"
    with scenarios {
  with_venue(() => {
    succeed(["prepare next", "commit"])
    write_journal(2, `"discarded"`)
    succeed(["prepare next", "discard"])
    expect switchset("history") == printed(["change 2: discarded", "change 3: discarded"])
    expect switchset("history 2") == printed(["change 2: discarded"])
    expect switchset("undo 2") == failure(2, "change 2 didn't end with the new set")
  })
}
