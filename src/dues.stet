// What access a file is due once it's swapped in. The first of these that applies wins:
//
// 1. The live file's. It's read afresh each time, since someone may have changed it.
// 2. `Journal.removals`, if this change has taken the file out. That has the access it left with.
// 3. `Entry.access`, if anything else has deleted it. That's from when the change was prepared, or
//    if an undo brings the file back, it's what 2 or 3 gave in the undone change.
// 4. What the creator would get by making the file in its place, with `Entry.added_mode`.
//
// `Journal.dues` never decides. It notes these answers before the swaps begin, for a run that
// follows a crash. That run takes from it what a file had that has since been taken out, and
// compares it with what each waiting file is due now. It can't trust a slot for either, since a
// chmod or a chgrp may have reached that.
import ./access { Access, Creator }
import ./change { Entry }
import ./journal { Dues, Intent, Journal, Removal, Removals }
import ./layout { copy_name, saved_folder, slot_name }
import ./store { Store, creator_of }

// What a file's due depends on, apart from its entry and the disk.
pub data Basis { creator: Creator, removals: read Removals }

pub fn basis_of(record: Journal, intent: Intent) -> Basis {
  Basis { creator: creator_of(intent), removals: record.removals }
}

// Returns none if there's nothing to go by, as when an older journal's file has been deleted.
pub fn due_access(store: Store, entry: Entry, basis: Basis) -> Access? {
  if store.access(entry.name) is some(live) { return live }
  if basis.removals.get(entry.name) is some(removal) { return removal.access }
  if entry.original is not :absent or entry.access is not none { return entry.access }

  // An older journal left an added file's mode to its saved copy.
  mode = try (entry.added_mode else store.access(copy_name(saved_folder, :new, entry.name))?.mode)
  inheritance = try store.inheritance(entry.name)
  inheritance.new_access(basis.creator, mode)
}

// Returns the `Entry.access` of a deleted file that an undo brings back. `earlier` is its entry in
// the undone change.
pub fn due_after_undo(undone: Journal, earlier: Entry) -> Access? {
  undone.removals.get(earlier.name)?.access else earlier.access
}

pub fn note_dues(store: Store, entries: [Entry], basis: Basis) -> Dues {
  var dues = Dues()
  for entry in entries {
    if due_access(store, entry, basis) is some(due) { dues[entry.name] = due }
  }

  dues
}

// Adds to an interrupted run's journal the files that it took out.
pub fn after_crash(store: Store, record: Journal, intent: Intent) -> Journal {
  if intent.target is :old { return record }
  Journal { ..record, removals: with_taken_out(store, intent, record.removals, noted: record.dues) }
}

// Brings the removals up to date with the swaps that this run has made.
pub fn removals_after(store: Store, intent: Intent, take removals: Removals) -> Removals {
  match intent.target {
    :new => with_taken_out(store, intent, removals, noted: Dues())
    :old => without_returned(store, intent, removals)
  }
}

// Adds each file that this intent has taken out, with its `noted` access, or else its slot's. If
// an earlier intent took out a file of that name, that one's access stands.
fn with_taken_out(store: Store, intent: Intent, take removals: Removals, noted: Dues) -> Removals {
  for step in intent.steps {
    name = step.entry.name
    if step.incoming is not :absent or removals.has(name) { continue }
    if store.slot_content(intent.folder, step) is not :file(_) { continue }
    left_with = copy noted.get(name) else store.access(slot_name(intent.folder, name))
    if left_with is some(access) { removals[name] = Removal { folder: intent.folder, access } }
  }

  removals
}

// Drops each removed file that this way back has returned.
fn without_returned(store: Store, intent: Intent, take removals: Removals) -> Removals {
  for step in intent.steps {
    name = step.entry.name
    if step.entry.replacement is not :absent { continue }
    if store.slot_content(intent.folder, step) != step.incoming {
      _ = removals.swap_remove(name)
      continue
    }

    // It's still waiting, and `Store.reclaim` may have brought the file itself to this slot.
    in_slot = store.access(slot_name(intent.folder, name)) else continue
    edit removal = removals.get(name) else continue
    if not removal.access.changes_hands(in_slot) { removal.folder = intent.folder }
  }

  removals
}
