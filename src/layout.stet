// The names of the engine's own files, inside a configuration folder. Nothing here touches the
// disk.
//
//     .switchset/journal       the phase of the latest change (see journal.stet)
//     .switchset/saved/old/    what each of its files held at preparation
//     .switchset/saved/new/    its replacements
//     .switchset/pending/      the next saved/, until the journal says that its change is prepared
//     .switchset/draft/        a folder that's being filled, which a crash may leave behind
//     .switchset/closed-N/     one of those two, which root left and the first user couldn't remove
//     .switchset/swaps/N/      the slots of one commit (see change.Step)
//     .switchset/history/N/    an earlier change's last journal, and its saved/ or a mark, pruned
import ./change { Version }
import ./journal { Number }

pub const state_folder = ".switchset"
pub const journal_file = ".switchset/journal"
pub const saved_folder = ".switchset/saved"
pub const pending_folder = ".switchset/pending"
pub const draft_folder = ".switchset/draft"
pub const swaps_folder = ".switchset/swaps"
pub const history_folder = ".switchset/history"

const scratch_suffix = ".switchset-new"

// `folder` is saved/, or one that will be or has been.
pub fn copy_name(folder: Str, version: Version, name: Str) -> Text {
  "{folder}/{version.name}/{name}"
}

pub fn draft_name(name: Str) -> Text { "{draft_folder}/{name}" }

pub fn swap_folder(number: Number) -> Text { "{swaps_folder}/{number}" }

// Returns none for a name that the engine wouldn't give a swap folder.
pub fn swap_number(name: Str) -> Number? {
  number = try name.to_int()
  if number == Int.max_value() { none } else { Number.of(number) }
}

pub fn slot_name(folder: Number, name: Str) -> Text { "{swap_folder(folder)}/{name}" }

pub fn past_folder(number: Number) -> Text { "{history_folder}/{number}" }

pub fn past_journal(number: Number) -> Text { "{past_folder(number)}/journal" }

pub fn past_copies(number: Number) -> Text { "{past_folder(number)}/saved" }

pub fn pruned_mark(number: Number) -> Text { "{past_folder(number)}/pruned" }

// Where something of the engine's own is made, before it takes its name.
pub fn unfinished(name: Str) -> Text { "{name}{scratch_suffix}" }

// The same for a live folder, whose name may be too long to add to.
pub fn beside(name: Str) -> Text { path_below(parent_of(name), scratch_suffix) }

pub fn path_below(top: Str, name: Str) -> Text {
  if top.is_empty() or name.is_empty() { "{top}{name}" } else { "{top}/{name}" }
}

// Returns "" for a name at the top of the configuration folder.
pub fn parent_of(name: Str) -> Str {
  (parent, last) = name.cut_last('/')
  if last is none { "" } else { parent }
}

// For a/b/c, returns a and a/b.
pub fn folders_above(name: Str) -> List<Text> {
  var folders = List<Text>(), rest = parent_of(name)
  while not rest.is_empty() {
    folders.push(rest)
    rest = parent_of(rest)
  }

  folders.reversed()
}

// Returns each folder once.
pub fn folders_above_any(names: [Text]) -> List<Text> {
  Set.of(names.flat_map(name => folders_above(name))).keys()
}
