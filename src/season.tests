// The venue for the tests of pruning. Change 1 replaced core.conf with gala and removed
// aps/old.conf, change 2 undid that, and change 3 replaced core.conf with derby.
import io
import server/scenarios { CommandResult, main_host }
import ./helpers { on_host, printed, succeed, switchset, with_files }

const season_files: [(Str, [u8])] = [
  ("net/aps/old.conf", "house"),
  ("net/core.conf", "house"),
  ("gala/core.conf", "gala"),
  ("derby/core.conf", "derby"),
  ("late/core.conf", "late"),
]

pub const house_set: Map<Text, Text> =
  Map.of_pairs([("aps/old.conf", "house"), ("core.conf", "house")])

pub const derby_set: Map<Text, Text> =
  Map.of_pairs([("aps/old.conf", "house"), ("core.conf", "derby")])

pub const gala_set: Map<Text, Text> = Map.of_pairs([("core.conf", "gala")])

pub fn after_season(scene: fn()) {
  with_files(season_files, () => {
    succeed(["prepare gala --remove aps/old.conf", "commit", "undo 1", "commit"])
    succeed(["prepare derby", "commit"])
    scene()
  })
}

// What a prune of these changes prints.
pub fn pruned(numbers: [Int]) -> CommandResult {
  if numbers.is_empty() { return printed(["nothing to prune"]) }
  CommandResult { stdout: numbers.map(number => "change {number}: pruned\n").join("") }
}

// Returns whether history shows that change as pruned.
pub fn is_shown_pruned(number: Int) -> Bool {
  switchset("history {number}").stdout.lines()[0].ends_with(" (pruned)")
}

// Every file and folder below one of the engine's own, or below .switchset itself for "".
pub fn names_in(folder: Str) -> List<Text> {
  main_host().run_function(() => {
    top = Path.inside("net/.switchset", folder) else "net/.switchset"
    (io.walk(top, enter: _ => true) catch e { panic("{e}") }).map(entry => entry.name)
  })
}

pub fn swap_folders() -> List<Text> {
  main_host().run_function(() => {
    io.list_names("net/.switchset/swaps") catch e {
      if e.reason is :missing { [] } else { panic("{e}") }
    }
  })
}

pub fn delete_by_hand(name: Str) {
  on_host(() => io.remove_tree(Path.inside("net/.switchset", name) else panic("it's inside")))
}
