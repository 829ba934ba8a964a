// What a commit that fails says about the files has to be true, and mustn't be a false alarm.
import server/scenarios { CommandResult, main_host, read_file }
import ./helpers { switchset }
import ./venue { is_new_set, is_old_set, kill_commit_halfway, with_prepared_venue }

// More than a commit makes, counting those that only look.
const max_calls = 2000

// Tries a failure of each of the commit's calls to the disk.
fn commit_with_failure() -> CommandResult {
  call = each(0..=max_calls)
  main_host().edit_disk(disk => disk.failing_calls = [call])
  commit = switchset("commit")
  was_spared = main_host().edit_disk(disk => not replace(edit disk.failing_calls, []).is_empty())
  if call == max_calls { expect was_spared }
  commit
}

fn says_unchanged(run: CommandResult) -> Bool {
  run.stderr.contains("changed no configuration file")
}

fn says_mixed(run: CommandResult) -> Bool { run.stderr.contains("The set may be mixed") }

test "whichever call fails, a commit only warns of a mix once it has tried to write its journal"
    with scenarios {
  set_time_limit(120s)
  with_prepared_venue(() => {
    commit = commit_with_failure()
    if commit.exit_code == 0 {
      expect is_new_set()
      return
    }

    is_prepared = switchset("status").stdout.starts_with("change 1: prepared\n")
    failed_at_journal = read_file("net/.switchset/swaps/1/core.conf") is not none
      and commit.stderr.starts_with("switchset: net/.switchset/journal")
    has_begun = not is_prepared or failed_at_journal
    expect commit.exit_code == 3
    expect says_mixed(commit) == has_begun and says_unchanged(commit) == not has_begun
    if not has_begun { expect is_old_set() }
  })
}

test "whichever call fails once it has read the journal, a commit warns of an earlier run's mix"
    with scenarios {
  set_time_limit(120s)
  with_prepared_venue(() => {
    kill_commit_halfway()
    commit = commit_with_failure()
    is_unread = ["net", "net/.switchset/journal"].any(path => {
      commit.stderr.starts_with("switchset: {path}: ")
    })

    expect is_unread or says_mixed(commit) or commit.stderr.contains("was interrupted")
  })
}
