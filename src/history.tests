// What the history command says.
import server/scenarios { CommandResult, read_file, remove_file, write_file }
import ./helpers { failure, files_in, kill_commit_at_intent, printed, succeed, switchset }
import ./show { in_house, show_change }

const show_files: List<Str> = [
  "  keep aps/gate.conf",
  "  remove aps/old.conf",
  "  add aps/stage.conf",
  "  replace core.conf",
]

fn expect_first_change(standing: Str) {
  (live, kept) = (files_in("net"), files_in("net/.switchset"))
  line = "change 1: {standing}"
  expect switchset("history").stdout.lines()[0] == line
  expect switchset("history 1") == printed([line, show_files.join("\n")])
  expect files_in("net") == live and files_in("net/.switchset") == kept
}

test "history knows no change that hasn't been prepared" with scenarios {
  in_house(() => {
    expect switchset("prepare show --remove nothing.conf").exit_code == 2
    expect switchset("history") == printed(["no change has been prepared"])
    expect switchset("history 1") == failure(2, "history has no change 1")
    succeed([show_change])
    for number in [-1, 0, 2] {
      expect switchset("history {number}") == failure(2, "history has no change {number}")
    }
  })
}

test "history follows a change that's under way, and changes nothing" with scenarios {
  in_house(() => {
    succeed([show_change])
    expect_first_change("prepared")
    kill_commit_at_intent()
    expect_first_change("interrupted on its way to the new set")
  })
}

test "history keeps how a change ended, through discards and later changes" with scenarios {
  in_house(() => {
    (command, standing) = each(
      ("commit", "ended with the new set"),
      ("resolve old", "ended with the old set"),
      ("discard", "discarded"),
    )

    succeed([show_change])
    for next in [command, "discard", "discard", "prepare show"] {
      succeed([next])
      expect_first_change(standing)
    }

    expect switchset("history") == printed(["change 1: {standing}", "change 2: prepared"])
  })
}

test "a damaged record is named, and neither hides nor stops other changes" with scenarios {
  in_house(() => {
    succeed([show_change, "commit", "prepare show", "discard"])
    record = "net/.switchset/history/1/journal"
    damage: Text? = each(none, "", read_file("net/.switchset/journal"))
    if damage is some(text) { write_file(record, text) } else { remove_file(record) }

    succeed(["prepare show", "history 2"])
    named = failure(3, "{record}: missing or damaged")
    expect switchset("history 1") == named
    expect switchset("history")
      == CommandResult { ..named, stdout: "change 2: discarded\nchange 3: prepared\n" }
  })
}

test "a journal that has gone missing doesn't start history again" with scenarios {
  in_house(() => {
    succeed([show_change, "discard", show_change])
    remove_file("net/.switchset/journal")
    expect switchset(show_change) == failure(3, "net/.switchset/journal: missing or damaged")
  })
}
