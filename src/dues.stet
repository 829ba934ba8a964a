// What access a file is due once it's swapped in. The first of these that applies wins:
//
// 1. The live file's. It's read afresh each time, since someone may have changed it.
// 2. `Journal.removals`, if this change has taken the file out. That has the access it left with.
// 3. `Entry.access`, if anything else has deleted it. That's from when the change was prepared, or
//    if an undo brings the file back, it's what 2 or 3 gave in the undone change.
// 4. What the creator would get by making the file in its place, with `Entry.added_mode`.
//
// `Journal.dues` never decides. It notes these answers before the swaps begin, for a run that
// follows a crash. That run takes from it what a file had that has since been taken out, and
// compares it with what each waiting file is due now. It can't trust a slot for either, since a
// chmod or a chgrp may have reached that.
import ./access { Access, Creator }
import ./change { Entry }
import ./journal { Dues, Intent, Journal, Number, Removal, Removals }
import ./layout { copy_name, saved_folder, slot_name }
import ./store { Store, creator_of }
import ./survey { look_at_step }

// What a file's due depends on, apart from its entry and the disk.
pub data Basis { creator: Creator, removals: read Removals }

pub fn basis_of(record: Journal, intent: Intent) -> Basis {
  Basis { creator: creator_of(intent), removals: record.removals }
}

// Returns none if there's nothing to go by, as when an older journal's file has been deleted.
pub fn due_access(store: Store, entry: Entry, basis: Basis) -> Access? {
  if store.access(entry.name) is some(live) { return live }
  if basis.removals.get(entry.name) is some(removal) { return removal.access }
  if entry.original is not :absent or entry.access is not none { return entry.access }

  // An older journal left an added file's mode to its saved copy.
  mode = try (entry.added_mode else store.access(copy_name(saved_folder, :new, entry.name))?.mode)
  inheritance = try store.inheritance(entry.name)
  inheritance.new_access(basis.creator, mode)
}

// Returns the `Entry.access` of a deleted file that an undo brings back. `earlier` is its entry in
// the undone change.
pub fn due_after_undo(undone: Journal, earlier: Entry) -> Access? {
  undone.removals.get(earlier.name)?.access else earlier.access
}

pub fn note_dues(store: Store, entries: [Entry], basis: Basis) -> Dues {
  var dues = Dues()
  for entry in entries {
    if due_access(store, entry, basis) is some(due) { dues[entry.name] = due }
  }

  dues
}

// Adds to an interrupted run's journal the files that it took out.
pub fn after_crash(store: Store, record: Journal, intent: Intent) -> Journal {
  if intent.target is :old { return record }
  Journal { ..record, removals: with_taken_out(store, intent, record.removals, noted: record.dues) }
}

// Brings the removals up to date with the swaps that this run has made.
pub fn removals_after(store: Store, intent: Intent, take removals: Removals) -> Removals {
  match intent.target {
    :new => with_taken_out(store, intent, removals, noted: Dues())
    :old => without_returned(store, intent, removals)
  }
}

// Adds each file that this intent has taken out, with its `noted` access, or else its slot's. If
// an earlier intent took out a file of that name, that one's access stands.
fn with_taken_out(store: Store, intent: Intent, take removals: Removals, noted: Dues) -> Removals {
  for step in intent.steps {
    name = step.entry.name
    if step.incoming is not :absent or removals.has(name) { continue }
    if store.slot_content(intent.folder, step) is not :file(_) { continue }
    left_with = copy noted.get(name) else store.access(slot_name(intent.folder, name))
    if left_with is some(access) { removals[name] = Removal { folder: intent.folder, access } }
  }

  removals
}

// Drops each removed file that this way back has returned.
fn without_returned(store: Store, intent: Intent, take removals: Removals) -> Removals {
  for step in intent.steps {
    name = step.entry.name
    if step.entry.replacement is not :absent { continue }
    if store.slot_content(intent.folder, step) != step.incoming {
      _ = removals.swap_remove(name)
      continue
    }

    // It's still waiting, and `Store.reclaim` may have brought the file itself to this slot.
    in_slot = store.access(slot_name(intent.folder, name)) else continue
    edit removal = removals.get(name) else continue
    if not removal.access.changes_hands(in_slot) { removal.folder = intent.folder }
  }

  removals
}

// Why a waiting slot may not have the access that its file is due.
type Drift =
  | due_changed   // The live file, or an added one's folder, has been given other access.
  | slot_differs  // The due is as noted, but the slot has been changed or never had all of it.
  | not_noted     // The slot differs, and an older journal can't say why.

// The slots were filled before the crash, which may be long ago. Gives each that's still waiting
// the access that its file is due now, and returns the journal, with that noted.
pub fn renew_access(store: Store, record: Journal, intent: Intent) -> Journal {
  // Only a slot that was found still waiting is refilled, and with the same version.
  claim before Store.refill_slots(_, folder, entries, version) {
    folder == intent.folder and version == intent.target and every entry in entries {
      any look_at_step(_, _, step) returned file {
        step.entry == entry and intent.steps.has(step) and file.progress is :waiting
      }
    }
  }

  basis = basis_of(record, intent)
  var stale = List<Entry>(), dues = copy record.dues
  for step in intent.steps {
    name = step.entry.name
    due = due_access(store, step.entry, basis) else continue
    drift = find_drift(store, intent.folder, name, due, record.dues.get(name)) else continue

    // Any other slot holds a file that was live, or an edit. The look comes last, as it's slow.
    if look_at_step(store, intent, step).progress is not :waiting { continue }
    if drift is :due_changed { dues[name] = due }
    if step.incoming is :absent { continue }  // A removal has nothing in its slot.
    if not mend_in_place(store, intent.folder, name, due, drift) { stale.push(step.entry) }
  }

  if stale.is_empty() and dues == record.dues { return record }
  store.refill_slots(intent.folder, stale, intent.target, basis)

  // Like any slot, a refilled one has to be durable before its swap.
  store.sync_swaps(intent)
  renewed = Journal { ..record, dues }
  if dues != record.dues { store.save(renewed) }
  renewed
}

fn find_drift(store: Store, folder: Number, name: Str, due: Access, noted: Access?) -> Drift? {
  if noted is not none and not due.is_like(noted) { return :due_changed }
  if not store.slot_differs(folder, name, due) { return none }
  if noted is none { :not_noted } else { :slot_differs }
}

// Returns false if the slot needs a fresh copy.
fn mend_in_place(store: Store, folder: Number, name: Str, due: Access, drift: Drift) -> Bool {
  match drift {
    // A file ends up the same whether or not the `chgrp -R` that changed it reached its slot too.
    :due_changed | :not_noted => false
    // A fresh copy might lose an owner or a group that the slot still has.
    :slot_differs => {
      store.restore_mode(folder, name, due)
      not store.slot_differs(folder, name, due)
    }
  }
}
