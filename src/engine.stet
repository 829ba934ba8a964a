// The engine's operations. Each starts from the journal, so it can follow a crash of any other.
import io
import ./access { Access }
import ./change { Entry, Finding, Step, Version }
import ./dues { Basis, after_crash, basis_of, due_access, note_dues, removals_after, renew_access }
import ./history
import ./journal { Intent, Journal, Number, Removals }
import ./layout { slot_name, state_folder }
import ./report
import ./store { Blocked, DamagedCopy, LaterEdits, Midway, NotAFile, Store }
import ./survey { look_at_step, survey, survey_since, was_seen_in_place }

// A request that makes no sense as things stand. Nothing has been changed.
pub type Refusal =
  | nothing_prepared
  | already_prepared(Number)
  | unfinished(Number)
  | no_replacements
  | reserved_name(Text)
  | removed_and_replaced(Text)
  | not_in_change(Text)
  | unknown_change(Int)
  | not_undoable(Number)
  | pruned(Number)
  | latest_change(Number)

// Files that have been edited since preparation, and the journal as it stands.
pub data Conflict { record: Journal, edited: List<Finding> }

// The system refuses to move a file, so trying again won't help, though the disk is sound.
pub data Stuck { cause: io.Error }

// A file won't move, so an interrupted change has been left as it was.
pub data StillInterrupted { file: Blocked }

// Why the new set was given up, and the swaps that had been planned for it.
pub data Setback { cause: io.Error, abandoned: Intent }

// The journal that says which set is in place, and the setback if that isn't the one aimed for.
pub data Ending { record: Journal, setback: Setback? = none }

// Saves each file below `replacements` as the new version of the live file with the same name, and
// notes what that holds now. The `removed` files have no new version.
pub fn prepare(store: Store, replacements: Path, removed: [Text]) -> (Number, List<Entry>) {
  // It never plans to remove a file that hasn't been named.
  claim before Store.save(_, saved) {
    every entry in saved.entries() { entry.replacement is :file(_) or removed.has(entry.name) }
  }

  latest = resume(store)
  number = next_number(latest)
  source = io.Folder.open_to_read(replacements)
  replaced = Set.of(replacement_names(source))
  for name in removed { check_removable(store, name, replaced) }
  names = replaced.union(Set.of(removed)).keys().sorted()
  prove every name in names { replaced.has(name) or removed.has(name) }
  if names.is_empty() { fail Refusal.no_replacements }
  entries = store.save_copies(source, names, replaced)
  record_preparation(store, latest, number, entries, undoes: none)
  (number, entries)
}

// Prepares the change that takes an earlier one's files back to what they held when that was
// prepared. Only the `named` files may have been edited since it ended.
pub fn undo(store: Store, change: Int, named: [Text]) -> (Number, List<Entry>) {
  // It only undoes a change that ended with the new set. It lists just that change's files, each
  // headed for what it held before, and only plans to displace what that left or what's been named.
  claim before Store.save(_, saved) {
    last history.find(_, _, _) returned undone
      and undone.change == change
      and undone.reached() is :finished(ended)
      and ended.target is :new
      and saved.undoes == undone.change
      and saved.phase is :prepared(planned)
      and planned.size == ended.steps.size
      and every i in 0..planned.size { takes_back(planned[i], ended.steps[i].entry, named) }
  }

  claim before Store.save(_, _) {
    last Store.is_pruned(_, asked) returned false and asked == change
  }

  latest = resume(store)
  if Number.of(change) is some(past) and store.is_pruned(past) { fail Refusal.pruned(past) }
  number = next_number(latest)
  undone = history.find(store, latest, change)
  if not undone.can_be_undone() { fail Refusal.not_undoable(undone.change) }
  found = check_undo(store, undone, named)
  entries = store.save_reversal(undone, is_latest: latest?.change == undone.change, found: found)
  record_preparation(store, latest, number, entries, undoes: undone.change)
  (number, entries)
}

spec fn takes_back(planned: Entry, earlier: Entry, named: [Text]) -> Bool {
  planned.name == earlier.name
    and planned.replacement == earlier.original
    and (planned.original == earlier.replacement or named.has(planned.name))
}

// Returns what the change's files hold now, unless that's something that the undo mustn't displace.
fn check_undo(store: Store, undone: Journal, named: [Text]) -> List<Finding> {
  claim if succeeds and undone.reached() is :finished(ended) {
    result.size == ended.steps.size and every i in 0..result.size {
      result[i].entry == ended.steps[i].entry
        and (result[i].live == result[i].entry.replacement or named.has(result[i].entry.name))
    }
  }

  entries = undone.listed()
  for name in named {
    if not entries.any(entry => entry.name == name) { fail Refusal.not_in_change(name) }
  }

  found = survey_since(store, entries)
  edited = found.filter(file => file.is_edited() and not named.has(file.entry.name))
  if not edited.is_empty() {
    fail LaterEdits { change: undone.change, names: edited.map(file => file.entry.name) }
  }

  for file in found {
    if file.live is :other { fail NotAFile { path: store.path_of(file.entry.name) } }
  }

  found
}

// Makes a change of the pending copies. The last change is in history before its journal is
// replaced, and its copies only move after that, so a crash loses neither.
fn record_preparation(
  store: Store,
  latest: Journal?,
  number: Number,
  entries: [Entry],
  undoes: Number?,
) {
  store.sync_files(entries)
  if latest is some(ended) { store.archive(ended) }
  history_from = latest?.first_in_history()
  swaps_from = store.unused_swap_number()
  record = Journal { change: number, phase: :prepared(entries), history_from, undoes, swaps_from }
  store.save(record)
  store.adopt_copies(record.previous())
}

// Loads the journal, and finishes a preparation that stopped after saving it. In any other phase,
// pending copies are from one that stopped before that, and belong to no change. It also finishes a
// folder that a commit was adding, which its owner may not be able to look into yet.
fn resume(store: Store) -> Journal? {
  record = try store.load()
  if record.phase is :prepared(_) { store.adopt_copies(record.previous()) }
  if record.phase is :swapping(intent) {
    store.finish_folders(intent) catch e { fail Midway { reason: e.unquoted() } }
  }

  record
}

// There's only one change at a time, so a new one has to wait for the last to end.
fn next_number(latest: Journal?) -> Number {
  record = latest else return 1
  match record.phase {
    :prepared(_) => fail Refusal.already_prepared(record.change)
    :swapping(_) => fail Refusal.unfinished(record.change)
    :finished(_) | :discarded => {
      record.change.checked_add(1) else panic("nobody makes 2^63 changes")
    }
  }
}

fn replacement_names(source: io.Folder) -> List<Text> {
  var names = List<Text>()
  for found in source.walk(enter: _ => true) {
    path = source.name_of(found.name)
    if is_reserved(found.name) { fail Refusal.reserved_name(path) }
    if found.stat.kind is :folder { continue }
    if found.stat.kind is not :file { fail NotAFile { path } }
    names.push(found.name)
  }

  names
}

fn check_removable(store: Store, name: Str, replaced: Set<Text>) {
  if is_reserved(name) { fail Refusal.reserved_name(store.path_of(name)) }
  if replaced.has(name) { fail Refusal.removed_and_replaced(name) }
  if not store.has_file(name) { fail NotAFile { path: store.path_of(name) } }
}

// Some disks ignore case.
fn is_reserved(name: Str) -> Bool { name.lower_ascii().split('/').has(state_folder) }

// Swaps in the new set, or goes back to the old one if a file won't move.
pub fn commit(store: Store) -> Ending {
  // It never plans to displace an edit. It displaces what each file held at preparation, and if it
  // has to go back, the replacements.
  claim before Store.save(_, saved) {
    if saved.phase is :swapping(intent) {
      if carry_out failed Stuck(_) {
        intent.target is :old and every step in intent.steps {
          step.outgoing == step.entry.original or step.outgoing == step.entry.replacement
        }
      } else {
        intent.target is :new
          and every step in intent.steps { step.outgoing == step.entry.original }
      }
    }
  }

  record = resume(store) else fail Refusal.nothing_prepared
  if record.phase is :swapping(_) { fail Refusal.unfinished(record.change) }
  if record.phase is not :prepared(_) { fail Refusal.nothing_prepared }
  intent = begin(store, record, :new, [])
  finish_or_undo(store, record, intent) catch io.Error(e) { fail Midway { reason: e.unquoted() } }
}

// Ends a prepared or interrupted change with the chosen set. Edits of the files in `set_aside` go
// to the swap folder, and an edit of any other file is still refused.
pub fn resolve(store: Store, target: Version, set_aside: [Text]) -> Ending {
  claim before begin(_, _, chosen, named) {
    if carry_out failed Stuck(_) {
      chosen is :old and named.is_empty()
    } else {
      chosen == target and named == set_aside
    }
  }

  found = resume(store) else fail Refusal.nothing_prepared
  record = match found.phase {
    :prepared(_) => found
    :swapping(abandoned) => abandon(store, after_crash(store, found, abandoned), abandoned)
    :finished(_) | :discarded => fail Refusal.nothing_prepared
  }

  intent = begin(store, record, target, set_aside) catch Blocked(file) {
    if record.phase is :swapping(_) { fail StillInterrupted { file } }
    fail file
  }

  finish_or_undo(store, record, intent)
}

// Returns the journal for a new intent to follow, with the files that this one has taken out.
fn abandon(store: Store, record: Journal, intent: Intent) -> Journal {
  // The new journal will describe the files as they are, so a power cut mustn't undo a swap.
  store.sync_swaps(intent)
  removals = removals_after(store, intent, record.removals)
  Journal { ..record.with_intent(intent), removals }
}

// Ends a commit that had written its journal, and otherwise only checks the files. Returns none if
// there has never been a change.
pub fn recover(store: Store) -> Ending? {
  // It never leaves a commit unfinished, or succeeds if its last look at the files found an edit.
  claim if succeeds and result is some(ended) {
    ended.record.phase is not :swapping(_)
      and last survey(_, _) returned seen
      and every file in seen { not file.is_edited() }
  }

  claim if succeeds and result is some(ended) { was_seen_in_place(ended.record.phase) }

  record = try resume(store)
  if record.phase is :swapping(intent) {
    // Even a refusal should leave the files where a power cut will find them.
    store.sync_swaps(intent)
    renewed = renew_access(store, after_crash(store, record, intent), intent)
    return finish_or_undo(store, renewed, intent)
  }

  refuse(record, survey(store, record.phase).filter(file => file.is_edited()))
  Ending { record }
}

// A file that can't be swapped in is still old, so the old set may be within reach all the same.
fn finish_or_undo(store: Store, record: Journal, intent: Intent) -> Ending {
  // It only gives up the new set, and only if a file was stuck.
  claim before begin(_, _, target, set_aside) {
    intent.target is :new and target is :old and set_aside.is_empty() and carry_out failed Stuck(_)
  }

  // A file that's stuck on the way to the new set never ends the run without a try at going back.
  claim if intent.target is :new { not carry_out failed Stuck(_) or go_back called }

  // It ends with the set that was aimed for, or else with the old one and a setback.
  claim if succeeds {
    result.record.phase is :finished(ended)
      and ended.target == if result.setback is none { intent.target } else { Version.old }
  }

  finished = carry_out(store, record, intent) catch Stuck(stuck) {
    if intent.target is :old { fail stuck }
    undone = go_back(store, record, intent) catch e {
      io.print_error("switchset: {report.shown(stuck.cause.unquoted())}")
      match e {
        Blocked(file) => fail Midway { reason: report.blocked(file) }
        DamagedCopy(file) => fail Midway { reason: report.damaged(file.path) }
        else => fail e
      }
    }

    return Ending { record: undone, setback: Setback { cause: stuck.cause, abandoned: intent } }
  }

  Ending { record: finished }
}

fn go_back(store: Store, earlier: Journal, abandoned: Intent) -> Journal {
  record = abandon(store, earlier, abandoned)
  carry_out(store, record, begin(store, record, :old, []))
}

// A removal is never refused over a group, so going back mustn't cost the file one.
fn reclaim_removed(store: Store, intent: Intent, removals: Removals) {
  // Only a slot that was just found still waiting is touched.
  claim before Store.reclaim(_, folder, step) {
    folder == intent.folder
      and last look_at_step(_, intent, step) returned file
      and file.progress is :waiting
  }

  if intent.target is :new { return }
  for step in intent.steps {
    removal = removals.get(step.entry.name) else continue
    if step.outgoing is :file(_) { continue }  // A file in its place is replaced as usual.
    if look_at_step(store, intent, step).progress is :waiting {
      store.reclaim(intent.folder, step, removal)
    }
  }
}

fn refuse(record: Journal, edited: [Finding]) {
  if not edited.is_empty() { fail Conflict { record, edited } }
}

// Checks the files for edits, and writes the intent journal.
fn begin(store: Store, record: Journal, target: Version, set_aside: [Text]) -> Intent {
  // It only goes ahead if each file that was found edited has been named.
  claim before write_intent(_, _, _, planned) {
    last survey(_, record.phase) returned seen and seen == planned and every file in seen {
      file.progress is :waiting | :done or set_aside.has(file.entry.name)
    }
  }

  // The change keeps its files and their digests.
  claim before Store.save(_, saved) {
    if record.phase is :prepared(_) | :swapping(_) { saved.entries() == record.entries() }
  }

  claim if succeeds { result.target == target }

  found = survey(store, record.phase)
  for name in set_aside {
    if not found.any(file => file.entry.name == name) { fail Refusal.not_in_change(name) }
  }

  refuse(record, found.filter(file => file.is_edited() and not set_aside.has(file.entry.name)))
  write_intent(store, record, target, found)
}

// Once the journal is saved, a recovery heads for `target`, whatever happens to this run.
fn write_intent(store: Store, record: Journal, target: Version, found: [Finding]) -> Intent {
  // The journal plans to displace just what its caller found, and not a later edit.
  claim before Store.save(_, saved) {
    saved.phase is :swapping(intent)
      and intent.target == target
      and intent.steps.size == found.size
      and every i in 0..found.size {
        intent.steps[i].entry == found[i].entry and intent.steps[i].outgoing == found[i].live
      }
  }

  // It's still the same change, with the same place in history.
  claim before Store.save(_, saved) {
    saved.change == record.change
      and saved.history_from == record.history_from
      and saved.undoes == record.undoes
  }

  moving = found.filter(file => file.live != file.entry.content(target)).map(file => file.entry)
  names = moving.map(entry => entry.name)
  store.check_swappable(names)
  entries = found.map(file => file.entry)

  // An interrupted change has to be ended, whatever that costs a file.
  guarded = if record.phase is :prepared(_) { moving } else { [] }
  basis = Basis { creator: store.creator(found, target), removals: record.removals }
  dues = note_dues(store, moving, basis)
  lowest = record.swaps_from else 1
  folder = store.fill_slots(entries, target, basis, guarded, lowest)
  store.sync_files(entries)
  intent = Intent.new(target, folder, found, basis.creator, store.missing_folders(names))

  // A save that fails may still have been made.
  store.save(Journal { ..record.with_intent(intent), dues }) catch e {
    fail Midway { reason: e.unquoted() }
  }

  intent
}

// Makes the swaps that are still waiting. Each step's progress can be read from the disk, so their
// order doesn't matter, and one sync at the end keeps the time with a mixed set short.
fn carry_out(store: Store, earlier: Journal, intent: Intent) -> Journal {
  // No swap is made unless a look at all the files found no edit.
  claim before Store.swap(_, _, _) {
    last survey(_, :swapping(intent)) returned seen
      and every file in seen { file.progress is :waiting | :done }
  }

  // The change is only recorded as finished once its swaps are synced, and all were seen to be
  // done.
  claim before Store.save(_, _) {
    Store.sync_swaps(_, intent) returned _
      and after advance(_, _, _, _) returned _ { Store.sync_swaps(_, intent) returned _ }
      and last survey(_, :swapping(intent)) returned seen
      and seen.size == intent.steps.size
      and every file in seen { file.progress is :done }
  }

  claim if succeeds {
    result.phase == :finished(intent) and Store.save(_, result) returned _
  }

  record = earlier.with_intent(intent)
  refuse(record, survey(store, record.phase).filter(file => file.is_edited()))
  store.make_parents(intent) catch e {
    if is_refusal(e) { fail Stuck { cause: e } } else { fail e }
  }

  reclaim_removed(store, intent, record.removals)
  for step in intent.steps { advance(store, record, intent, step) }
  store.sync_swaps(intent)
  refuse(record, survey(store, record.phase).filter(file => file.progress is not :done))
  removals = removals_after(store, intent, record.removals)
  finished = Journal { ..record, phase: :finished(intent), removals, dues: Map() }
  store.save(finished)
  finished
}

// An editor doesn't take our lock, so an edit can still come between the look and the swap. That's
// why the live file is swapped out, where it can be checked, and not overwritten.
fn advance(store: Store, record: Journal, intent: Intent, step: Step) {
  // A file is only swapped in straight after a look that found it as the journal expects, and the
  // incoming version in its slot. The only other swap puts back what that one caught.
  claim before Store.swap(_, folder, made) {
    folder == intent.folder
      and made.entry == step.entry
      and if Store.swap called {
        last Store.slot_content(_, intent.folder, step) returned caught
          and caught != step.outgoing
          and made.outgoing == step.incoming
          and made.incoming == caught
      } else {
        made == step
          and Store.content(_, step.entry.name) returned step.outgoing
          and last Store.slot_content(_, intent.folder, step) returned step.incoming
      }
  }

  // A file is only swapped in if its slot was just found with the access that it's due, or if it
  // has been named.
  claim before Store.swap(_, _, _) {
    Store.swap called
      or (last due_access(_, step.entry) returned due
        and last Store.access_of_copy(
          _,
          slot_name(intent.folder, step.entry.name),
        ) returned incoming
        and (has_its_due(due, incoming) or was_named(store.path_of(step.entry.name))))
  }

  // It only carries on if what has been swapped out is what the journal expected, and not an edit.
  claim if succeeds {
    last Store.slot_content(_, intent.folder, step) returned step.outgoing
  }

  file = look_at_step(store, intent, step)
  if file.progress is :done { return }
  if file.is_edited() { fail Conflict { record, edited: [file] } }

  // The file is named before the swap, or a kill could leave that unsaid.
  slot = slot_name(intent.folder, step.entry.name)
  due = due_access(store, step.entry, basis_of(record, intent))
  incoming = store.access_of_copy(slot, step.entry.name)
  name_other_access(store, step, due, incoming)
  store.swap(intent.folder, step) catch e {
    // The swap fails if the file has just been created or removed.
    again = look_at_step(store, intent, step)
    if again.is_edited() { fail Conflict { record, edited: [again] } }
    if is_refusal(e) { fail Stuck { cause: e } }
    fail e
  }

  displaced = store.slot_content(intent.folder, step)
  if displaced != step.outgoing {
    store.swap(intent.folder, Step { ..step, outgoing: step.incoming, incoming: displaced })
    store.sync_swaps(intent)
    fail Conflict { record, edited: [look_at_step(store, intent, step)] }
  }

  // A chown or a chmod can come between the look and the swap too.
  outgoing = store.access_of_copy(slot, step.entry.name)
  if outgoing != due { name_other_access(store, step, outgoing, incoming) }
}

// Set-ID and sticky bits don't count, and a file that's being removed has nothing coming in.
spec fn has_its_due(due: Access?, incoming: Access?) -> Bool {
  (some(owed), some(found)) = (due, incoming) else return true
  (found.mode & 0o777) == (owed.mode & 0o777)
    and found.user == owed.user
    and found.group == owed.group
    and found.acl == owed.acl
}

spec fn was_named(path: Str) -> Bool {
  any report.other_access(named, _, _) returned warning {
    named == path and io.print_error("switchset: {warning}") called
  }
}

fn name_other_access(store: Store, step: Step, due: Access?, incoming: Access?) {
  if due is some(before) and incoming is some(after) and not before.is_like(after) {
    warning = report.other_access(store.path_of(step.entry.name), before, after)
    io.print_error("switchset: {warning}")
  }
}

fn is_refusal(error: io.Error) -> Bool {
  error.reason is :busy | :denied | :read_only | :cross_device | :unsupported
}

// Returns the latest change and the state of its files, or none if there has never been one.
pub fn inspect(store: Store) -> (Journal, List<Finding>)? {
  record = try store.load()
  (record, survey(store, record.phase))
}

// Drops the latest change, and leaves the live files as they are, with any edits.
pub fn discard(store: Store) -> Number {
  record = resume(store) else fail Refusal.nothing_prepared
  if record.phase is :swapping(_) { fail Refusal.unfinished(record.change) }
  store.save(Journal { ..record, phase: :discarded, discarded_in: record.reached() })
  record.change
}
