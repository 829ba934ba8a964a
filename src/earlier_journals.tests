// Changes that were prepared or interrupted by the release whose journals noted no access.
import server/scenarios { write_file }
import ./change { digest_of }
import ./main
import ./venue {
  Access, File, access_at, is_new_set, kill_commit_at_intent, kill_commit_halfway, prepare, recover,
  set_access, starting_files, switchset,
}

fn content_json(contents: Str?) -> Text {
  text = contents else return `"absent"`
  "\{\"file\": \"{digest_of(text)}\"}"
}

fn entry_json(file: File) -> Text {
  "\{\"name\": \"{file.path}\", \"original\": {content_json(file.before)}, "
    + "\"replacement\": {content_json(file.after)}}"
}

fn step_json(file: File) -> Text {
  "\{\"entry\": {entry_json(file)}, \"outgoing\": {content_json(file.before)}, "
    + "\"incoming\": {content_json(file.after)}}"
}

fn write_journal(phase: Str) {
  body = "\{\"change\": 1, \"phase\": \{{phase}}}\n"
  write_file("net/.switchset/journal", "{digest_of(body)}\n{body}")
}

fn with_prepared_venue(scene: fn()) {
  scenarios.run(main.main, autostart: false, files: starting_files, () => {
    set_access("net/core.conf", Access { mode: 0o640, group: 50 })
    prepare()
    scene()
    expect is_new_set() and access_at("net/core.conf") == Access { mode: 0o640, group: 50 }
    expect access_at("net/aps/east") == Access { mode: 0o755 }
    expect access_at("net/aps/east/bar.conf") == Access { mode: 0o644 }
  })
}

test "a change that the earlier release prepared still commits" with scenarios {
  with_prepared_venue(() => {
    write_journal("\"prepared\": [{File.all.map(entry_json).join(", ")}]")
    expect switchset("commit").exit_code == 0
  })
}

test "a commit that the earlier release was interrupted in still recovers" with scenarios {
  with_prepared_venue(() => {
    if each(true, false) { kill_commit_at_intent() } else { kill_commit_halfway() }
    steps = File.all.map(step_json).join(", ")
    write_journal("\"swapping\": \{\"target\": \"new\", \"folder\": 1, \"steps\": [{steps}]}")
    expect recover() == "new"
  })
}
