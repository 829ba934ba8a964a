// The engine's operations. Each starts from the journal, so it can follow a crash of any other.
import io
import ./change { Entry, Finding }
import ./journal { Journal, Number }
import ./store { NotAFile, Store }
import ./survey { survey }

// A request that makes no sense as things stand. Nothing has been changed.
pub type Refusal =
  | nothing_prepared
  | already_prepared(Number)
  | unfinished(Number)
  | no_replacements
  | reserved_name(Text)

// Saves each file below `replacements` as the new version of the live file with the same name, and
// notes what that holds now.
pub fn prepare(store: Store, replacements: Path) -> (Number, List<Entry>) {
  number = next_number(store.load())
  source = io.Folder.open_to_read(replacements)
  entries = store.save_copies(source, replacement_names(source))
  store.save(Journal { change: number, phase: :prepared(entries) })
  (number, entries)
}

// There's only one change at a time, so a new one has to wait for the last to end.
fn next_number(latest: Journal?) -> Number {
  record = latest else return 1
  match record.phase {
    :prepared(_) => fail Refusal.already_prepared(record.change)
    :swapping(_) => fail Refusal.unfinished(record.change)
    :finished(_) | :discarded => record.change + 1
  }
}

fn replacement_names(source: io.Folder) -> List<Text> {
  var names = List<Text>()
  for found in source.walk(enter: _ => true) {
    path = source.name_of(found.name)

    // Some disks ignore case.
    if found.name.lower_ascii().split('/').has(store.state_folder) {
      fail Refusal.reserved_name(path)
    }

    if found.stat.kind is :folder { continue }
    if found.stat.kind is not :file { fail NotAFile { path } }
    names.push(found.name)
  }

  if names.is_empty() { fail Refusal.no_replacements }
  names
}

// Returns the latest change and the state of its files, or none if there has never been one.
pub fn inspect(store: Store) -> (Journal, List<Finding>)? {
  record = try store.load()
  (record, survey(store, record.phase))
}

// Drops the latest change, and leaves the live files as they are, with any edits.
pub fn discard(store: Store) -> Number {
  record = store.load() else fail Refusal.nothing_prepared
  if record.phase is :swapping(_) { fail Refusal.unfinished(record.change) }
  store.save(Journal { change: record.change, phase: :discarded })
  record.change
}
