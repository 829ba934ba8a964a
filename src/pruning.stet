// Frees the space that earlier changes take. A change is marked as pruned before any of its files
// goes, and each run deletes whatever is left, so it can follow a crash of another.
import io
import ./engine { Refusal }
import ./history
import ./journal { Number }
import ./leftovers { Leftovers }
import ./store { Store, past_copies, path_below, swap_folder }

pub data Outcome {
  newly_pruned: List<Number> = [],
  kept_edits: List<Text> = [],  // their paths
  failures: List<io.Error> = [],
}

// Prunes change `through`, and every earlier one in history.
pub fn prune(store: Store, through: Int) -> Outcome {
  latest = store.load() else fail Refusal.unknown_change(through)
  if through == latest.change { fail Refusal.latest_change(latest.change) }
  if not latest.first_in_history() <= through < latest.change {
    fail Refusal.unknown_change(through)
  }

  // A preparation that was killed may not have moved the last change's copies to history yet.
  if latest.phase is :prepared(_) { store.adopt_copies(latest.previous()) }

  // A record that's missing or damaged vouches for nothing, so less is deleted.
  var leftovers = Leftovers(through, latest.first_in_history())
  _ = history.each_change(store, latest, (record, _) => leftovers.add(record))
  folders = store.synced_swap_numbers().filter(folder => leftovers.has_folder(folder))

  var outcome = Outcome {}
  for number in latest.first_in_history()..=through {
    is_new = store.mark_pruned(number) catch e {
      outcome.failures.push(e)
      return outcome
    }

    if is_new { outcome.newly_pruned.push(number) }
    delete_copies(store, number, edit outcome) catch e { outcome.failures.push(e) }
  }

  for folder in folders {
    delete_slots(store, folder, leftovers, edit outcome) catch e { outcome.failures.push(e) }
  }

  outcome
}

// One file that won't go doesn't keep the others.
fn delete_copies(store: Store, number: Number, edit outcome: Outcome) {
  top = past_copies(number)
  for name in store.files_below(top) {
    store.delete(top, name) catch e { outcome.failures.push(e) }
  }

  store.delete_empty_folders(top)
}

// A slot may have the only copy of an edit, which no command destroys.
fn delete_slots(store: Store, folder: Number, leftovers: Leftovers, edit outcome: Outcome) {
  top = swap_folder(folder)
  for name in store.files_below(top) {
    slot = path_below(top, name)
    {
      if leftovers.has_version(name, store.content(slot)) {
        store.delete(top, name)
      } else {
        outcome.kept_edits.push(store.path_of(slot))
      }
    } catch e {
      outcome.failures.push(e)
    }
  }

  store.delete_empty_folders(top)
}
