// Crashes in change 2, when change 1 has left a journal, saved copies and a swap folder behind.
import server/scenarios { power_loss, write_file }
import ./helpers { files_in, kill_at, max_operations, switchset }
import ./venue { prepare, with_venue }

type Files = Map<Text, Text>

// Change 2 either brings in further files, or goes back as README.md says to.
table Direction | source: Str {
  onward        | "later"
  back          | "net/.switchset/saved/old"
}

// The two versions of a change's files.
data Copies { originals: Files, replacements: Files }

// What to expect of change 2, worked out before it begins.
data Plan { prepare: Text, earlier: Copies, copies: Copies, old_set: Files, new_set: Files }

fn saved() -> Copies {
  Copies {
    originals: files_in("net/.switchset/saved/old"),
    replacements: files_in("net/.switchset/saved/new"),
  }
}

fn overlaid(take files: Files, changed: Files) -> Files {
  for name, text in changed { files[name] = text }
  files
}

fn after_first_change(direction: Direction, scene: fn(Plan)) {
  with_venue(() => {
    prepare()
    expect switchset("commit").exit_code == 0
    write_file("later/aps/east/bar.conf", "bar 3")
    write_file("later/core.conf", "core 3")
    write_file("later/dmz.conf", "dmz 3")

    old_set = files_in("net")
    replacements = files_in(direction.source)
    expect replacements.size == 3
    var originals = copy old_set
    originals.retain((name, _) => replacements.has(name))
    scene(Plan {
      prepare: "prepare {direction.source}",
      earlier: saved(),
      copies: Copies { originals, replacements },
      old_set,
      new_set: overlaid(old_set, replacements),
    })
  })
}

// Recovers, and checks the live files and the saved copies against the change and the set that it
// names. Returns its first line.
fn recover(plan: Plan) -> Text {
  recovery = switchset("recover")
  expect recovery.exit_code == 0
  outcome = recovery.stdout.lines()[0]
  (live, copies) = match outcome {
    "change 1: the new set is in place" => (plan.old_set, plan.earlier)
    "change 2: the old set is in place" => (plan.old_set, plan.copies)
    "change 2: the new set is in place" => (plan.new_set, plan.copies)
    else => panic("recover said {outcome}")
  }

  expect files_in("net") == live
  expect saved() == copies
  outcome
}

test "whatever fails in a later commit, the set is whole and can be changed back" with scenarios {
  set_time_limit(120s)
  after_first_change(each(Direction.all), plan => {
    displaced = files_in("net/.switchset/swaps/1")
    expect switchset(plan.prepare).exit_code == 0
    commit = simulate(() => switchset("commit"))
    _ = simulate(() => switchset("recover"))
    outcome = recover(plan)
    expect outcome.starts_with("change 2")
    if commit.exit_code == 0 { expect outcome.contains("the new set") }

    power_loss()
    expect recover(plan) == outcome
    if outcome.contains("the old set") { expect switchset("commit").exit_code == 0 }
    expect files_in("net") == plan.new_set
    expect files_in("net/.switchset/swaps/1") == displaced

    expect switchset("prepare net/.switchset/saved/old").exit_code == 0
    expect switchset("commit").stdout.starts_with("change 3: the new set is in place\n")
    expect files_in("net") == overlaid(plan.new_set, plan.copies.originals)
  })
}

test "whatever fails in a later preparation, the saved copies are the reported change's"
    with scenarios {
  set_time_limit(120s)
  after_first_change(each(Direction.all), plan => {
    preparation = simulate(() => switchset(plan.prepare))
    _ = simulate(() => switchset("recover"))
    outcome = recover(plan)
    if preparation.exit_code == 0 { expect outcome.starts_with("change 2") }

    power_loss()
    expect recover(plan) == outcome
    if outcome.starts_with("change 1") { expect switchset(plan.prepare).exit_code == 0 }
    expect switchset("commit").exit_code == 0
    expect recover(plan) == "change 2: the new set is in place"
  })
}

// The technician needn't think of running recover first.
test "going back can be asked for again after a kill at any moment" with scenarios {
  set_time_limit(120s)
  after_first_change(:back, plan => {
    operation = each(1..=max_operations)
    was_killed = kill_at(operation, plan.prepare)
    if operation == max_operations { expect not was_killed }

    // Nobody who looks finds just a part of a change's copies.
    left = saved()
    expect left == plan.earlier
      or left == plan.copies
      or (left.originals.is_empty() and left.replacements.is_empty())

    again = switchset(plan.prepare)
    expect again.exit_code == 0 or again.stderr.contains("change 2 is already prepared")
    expect switchset("commit").exit_code == 0
    expect recover(plan) == "change 2: the new set is in place"
  })
}

test "a preparation that finds the disk full leaves the way back as it was" with scenarios {
  after_first_change(:back, plan => {
    // It writes six copies, and then its journal.
    preparation = simulate(replay: "cut_short(file_write, 7)", () => switchset(plan.prepare))
    expect preparation.exit_code == 3 and preparation.stderr.contains("journal")
    expect recover(plan) == "change 1: the new set is in place"
  })
}
