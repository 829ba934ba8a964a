// Frees the space that earlier changes take. A change is marked as pruned before any of its files
// goes, and each run deletes whatever is left, so it can follow a crash of another.
import io
import ./change { Content }
import ./engine { Refusal }
import ./journal { Journal, Number }
import ./layout { past_copies, path_below, swap_folder }
import ./leftovers { Leftovers }
import ./store { DamagedCopy, Store }

pub data Outcome {
  newly_pruned: List<Number> = [],
  kept_edits: List<Text> = [],  // their paths
  failures: List<io.Error> = [],
}

// Prunes change `through`, and every earlier one in history.
pub fn prune(store: Store, through: Int) -> Outcome {
  claim never uses Store.swap
  claim never uses Store.save_record

  // It only marks the changes that were asked for, and never the latest.
  claim before Store.mark_pruned(_, marked) {
    last Store.load(_) returned some(found)
      and found.first_in_history() <= marked <= through < found.change
  }

  // A change loses nothing until it has been marked.
  claim before delete_copies(_, number) { Store.mark_pruned(_, number) returned _ }
  claim before delete_slots(_, _) {
    last Store.load(_) returned some(found)
      and every number in found.first_in_history()..=through { was_marked(number) }
  }

  // Only a swap folder that's numbered below those of each later change is touched.
  claim before delete_slots(_, folder) {
    last Store.load(_) returned some(found)
      and found.begins_above(folder)
      and every Store.load_past(_, _) returned record {
        record.change <= through or record.begins_above(folder)
      }
  }

  // A file there only goes if a `prepare` saved its bytes, for a change that's being pruned.
  claim before delete_slots(_, _, known) {
    known.through == through and has_only_prepared_versions(known)
  }

  latest = store.load() else fail Refusal.unknown_change(through)
  if through == latest.change { fail Refusal.latest_change(latest.change) }
  if not latest.first_in_history() <= through < latest.change {
    fail Refusal.unknown_change(through)
  }

  // A preparation that was killed may not have moved the last change's copies to history yet.
  if latest.phase is :prepared(_) { store.adopt_copies(latest.previous()) }

  leftovers = find_leftovers(store, latest, through)
  folders = store.synced_swap_numbers().filter(folder => leftovers.has_folder(folder))

  var outcome = Outcome {}
  for number in latest.first_in_history()..=through {
    is_new = store.mark_pruned(number) catch e {
      outcome.failures.push(e)
      return outcome
    }

    if is_new { outcome.newly_pruned.push(number) }
    delete_copies(store, number, edit outcome) catch e { outcome.failures.push(e) }
  }

  for folder in folders {
    delete_slots(store, folder, leftovers, edit outcome) catch e { outcome.failures.push(e) }
  }

  outcome
}

spec fn was_marked(number: Int) -> Bool {
  any Store.mark_pruned(_, marked) returned _ { marked == number }
}

// A record that's missing or damaged is left out, so it vouches for no folder or file.
fn find_leftovers(store: Store, latest: Journal, through: Int) -> Leftovers {
  require through < latest.change
  claim if succeeds {
    result.through == through
      and result.spares(latest)
      and every Store.load_past(_, _) returned record { result.spares(record) }
  }

  claim if succeeds { has_only_prepared_versions(result) }

  var leftovers = Leftovers(through, latest.first_in_history())
  for number in latest.first_in_history()..latest.change {
    invariant leftovers.through == through and has_only_prepared_versions(leftovers)
    invariant every Store.load_past(_, _) returned earlier { leftovers.spares(earlier) }

    record = store.load_past(number) catch DamagedCopy(_) { continue }
    leftovers.add(record)
  }

  leftovers.add(latest)
  leftovers
}

spec fn has_only_prepared_versions(leftovers: Leftovers) -> Bool {
  every name: Text, content: Content {
    not leftovers.has_version(name, content)
      or any Store.load_past(_, _) returned record {
        record.change <= leftovers.through and record.prepared(name, content)
      }
  }
}

// One file that won't go doesn't keep the others.
fn delete_copies(store: Store, number: Number, edit outcome: Outcome) {
  claim before Store.delete(_, from, _) { from == past_copies(number) }

  top = past_copies(number)
  for name in store.files_below(top) {
    store.delete(top, name) catch e { outcome.failures.push(e) }
  }

  store.delete_empty_folders(top)
}

// A slot may have the only copy of an edit, which no command destroys.
fn delete_slots(store: Store, folder: Number, leftovers: Leftovers, edit outcome: Outcome) {
  claim before Store.delete(_, from, name) {
    from == swap_folder(folder)
      and last Store.content(_, path_below(from, name)) returned found
      and leftovers.has_version(name, found)
  }

  top = swap_folder(folder)
  for name in store.files_below(top) {
    slot = path_below(top, name)
    {
      // One that's closed to this user may be an edit too.
      found = store.content(slot) catch io.Error { reason: :denied, .. } { Content.other }
      if leftovers.has_version(name, found) {
        store.delete(top, name)
      } else {
        outcome.kept_edits.push(store.path_of(slot))
      }
    } catch e {
      outcome.failures.push(e)
    }
  }

  store.delete_empty_folders(top)
}
