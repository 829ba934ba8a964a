// The venue for the tests of removing, history and undoing. net/ has the house set, and the show
// change keeps one file, removes one, adds one and replaces one.
import ./helpers { files_in, switchset, with_files }

const house_files: [(Str, [u8])] = [
  ("net/aps/gate.conf", "house"),
  ("net/aps/old.conf", "house"),
  ("net/core.conf", "house"),
  ("show/aps/gate.conf", "house"),
  ("show/aps/stage.conf", "show"),
  ("show/core.conf", "show"),
]

pub const show_change = "prepare show --remove aps/old.conf"

pub const house_set: Map<Text, Text> =
  Map.of_pairs([("aps/gate.conf", "house"), ("aps/old.conf", "house"), ("core.conf", "house")])

pub const show_set: Map<Text, Text> =
  Map.of_pairs([("aps/gate.conf", "house"), ("aps/stage.conf", "show"), ("core.conf", "show")])

pub fn in_house(scene: fn()) { with_files(house_files, scene) }

// Recovers the show change, checks that the set that it names is in place, and returns that name.
pub fn recover_show() -> Text {
  recovery = switchset("recover")
  set = if recovery.stdout.contains("the new set is in place") { "new" } else { "old" }
  expect recovery.exit_code == 0
  expect recovery.stdout.starts_with("change 1: the {set} set is in place\n")
  expect files_in("net") == if set == "new" { show_set } else { house_set }
  set
}
