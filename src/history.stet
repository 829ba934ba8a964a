// Finds the changes that have been made. Nothing here writes.
import ./engine { Refusal }
import ./journal { Journal }
import ./store { DamagedCopy, Store }

// Passes on each change's journal and whether it's pruned, oldest first. Returns the journals that
// are missing or damaged.
pub fn each_change(store: Store, latest: Journal, visit: fn(Journal, Bool)) -> List<DamagedCopy> {
  var damaged = List<DamagedCopy>()
  for number in latest.first_in_history()..latest.change {
    record = store.load_past(number) catch DamagedCopy(file) {
      damaged.push(file)
      continue
    }

    visit(record, store.is_pruned(number))
  }

  visit(latest, false)
  damaged
}

pub fn find(store: Store, latest: Journal?, number: Int) -> Journal {
  claim if succeeds { result.change == number }

  record = latest else fail Refusal.unknown_change(number)
  if not record.first_in_history() <= number <= record.change {
    fail Refusal.unknown_change(number)
  }

  if number == record.change { record } else { store.load_past(number) }
}
