// The record of one change, and its layout on disk: a line with the SHA-256 of the rest, and then
// JSON. It's always replaced whole, so each change of phase is atomic.
import json { Json }
import ./access { Access, Creator }
import ./change { Content, Entry, Finding, Step, Version, digest_of }

// Changes and swap folders are both numbered from 1.
pub type Number = Int where it >= 1

// What a commit is about to do. `folder` is the swap folder that holds the steps' slots.
pub type Intent {
  pub readonly target: Version,
  pub readonly folder: Number,
  pub readonly steps: List<Step>,
  // With these, a recovery adds things just as the commit would have. Older journals lack them.
  pub readonly creator: Creator? = none,
  pub readonly missing_folders: List<Text> = [],
}
  // Every file is headed for the same set.
  claim every step in @steps { step.incoming == step.entry.content(@target) }

// Plans a step for each file, from what it was found to hold to the target set.
pub fn Intent.new(
  target: Version,
  folder: Number,
  found: [Finding],
  creator: Creator? = none,
  missing_folders: [Text] = [],
) -> Intent {
  claim result.target == target and result.folder == folder and result.steps.size == found.size
  claim every i in 0..found.size {
    result.steps[i].entry == found[i].entry and result.steps[i].outgoing == found[i].live
  }

  steps = found.map(file => {
    Step { entry: file.entry, outgoing: file.live, incoming: file.entry.content(target) }
  })

  Intent { target, folder, steps, creator, missing_folders }
}

pub type Phase =
  | prepared(List<Entry>)  // No live file has been touched.
  | swapping(Intent)       // Any of the steps may have been made.
  | finished(Intent)       // All the steps were made, checked and synced.
  | discarded              // It was dropped while it was only prepared, or after it had finished.

// The swap folder that a removed file went to, and the access that it had then.
pub data Removal { folder: Number, access: Access }

pub type Removals = Map<Text, Removal>  // by the file's name

pub type Dues = Map<Text, Access>  // by the file's name

pub data Journal {
  change: Number,
  phase: Phase,
  // The files that the change had taken out when this journal was saved. dues.stet says how this
  // and the next field are used.
  removals: Removals = Map(),
  // While it's swapping, the access that each file that has to move was last found to be due.
  // Older journals lack it.
  dues: Dues = Map(),
  // The phase that it was discarded in. Older journals lack it.
  discarded_in: Phase? = none,
  // The change that history begins with, if that's an earlier one.
  history_from: Number? = none,
  undoes: Number? = none,
  // Its swap folders have this number or a higher one, and any of an earlier change has a lower
  // one. A number is used again once its folder has been deleted. Older journals lack it.
  swaps_from: Number? = none,
}

// The swap folder of its latest intent.
pub fn Journal.last_folder(self) -> Number? {
  if @reached() is :swapping(intent) | :finished(intent) { intent.folder } else { none }
}

// Where its swap folders begin, or for an older journal, the first that it mentions.
pub fn Journal.first_folder(self) -> Number? {
  if @swaps_from is some(noted) { return noted }
  var first = try @last_folder()
  for _, removal in @removals { first = min(first, removal.folder) }
  first
}

pub spec fn Journal.begins_above(self, folder: Int) -> Bool {
  if @first_folder() is some(first) { folder < first } else { true }
}

// A change from an earlier release now notes where its swap folders begin. But an interrupted one
// may have some that it doesn't mention, which mustn't pass for those of the change before.
pub fn Journal.with_intent(self, intent: Intent) -> Journal {
  may_have_more = @phase is :swapping(_) and @previous() is not none
  swaps_from: Number? = if may_have_more { @swaps_from } else { @first_folder() else intent.folder }
  Journal { ..self, phase: :swapping(intent), swaps_from }
}

pub fn Journal.first_in_history(self) -> Number { @history_from else @change }

// Returns the change before this one, if that's in history.
pub fn Journal.previous(self) -> Number? {
  if @first_in_history() < @change { @change - 1 } else { none }
}

pub fn Journal.can_be_undone(self) -> Bool {
  @reached() is :finished(intent) and intent.target is :new
}

// How far the change got, whether or not it was then discarded.
pub fn Journal.reached(self) -> Phase {
  if @phase is :discarded and @discarded_in is some(earlier) { earlier } else { @phase }
}

// The files of the change as they were listed at preparation, even if it has been discarded.
pub fn Journal.listed(self) -> List<Entry> {
  match @reached() {
    :prepared(entries) => entries
    :swapping(intent) | :finished(intent) => intent.steps.map(step => step.entry)
    :discarded => []
  }
}

// Whether a `prepare` saved this for the change, as either version of the file.
pub spec fn Journal.prepared(self, name: Str, content: Content) -> Bool {
  @undoes is none and any entry in @listed() {
    entry.name == name and (content == entry.original or content == entry.replacement)
  }
}

pub spec fn Journal.is_swapping_in(self, folder: Int) -> Bool {
  @phase is :swapping(intent) and intent.folder == folder
}

// The files of the change, with both versions' digests.
pub spec fn Journal.entries(self) -> [Entry] {
  match @phase {
    :prepared(entries) => entries
    :swapping(intent) | :finished(intent) => intent.steps.map(step => step.entry)
    :discarded => []
  }
}

// Whether a run that found the journal `found` may save this one.
pub spec fn Journal.may_follow(self, found: Journal?) -> Bool {
  earlier = found else return @phase is :prepared(_) and @change == 1
  match @phase {
    :prepared(_) => earlier.phase is :finished(_) | :discarded and @change == earlier.change + 1
    :swapping(_) | :finished(_) => earlier.phase is :prepared(_) | :swapping(_)
      and @change == earlier.change
      and @entries() == earlier.entries()
    :discarded => earlier.phase is not :swapping(_) and @change == earlier.change
  }
}

// Whether history still says all that it did, once this journal has replaced `earlier`. What it
// says of an earlier change is in that one's record.
pub spec fn Journal.keeps_history(self, earlier: Journal) -> Bool {
  is_same_change = @change == earlier.change
  @first_in_history() == earlier.first_in_history()
    and (not is_same_change or @undoes == earlier.undoes)
    and (@phase is not :discarded or @reached() == earlier.reached())
}

pub Intent is Json
pub Journal is Json { is_saved = true }

pub fn encode(journal: Journal) -> List<u8> {
  body = "{json.pretty(json.encode(journal))}\n"
  concat([digest_of(body), "\n", body])
}

// Returns none if the bytes are damaged, or come from a version that this one can't read.
pub fn decode(saved: [u8]) -> Journal? {
  (checksum, rest) = saved.cut('\n')
  body = try rest
  if checksum != digest_of(body).bytes { return none }
  json.decode_saved<Journal>(body) catch _ { none }
}
