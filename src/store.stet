// A configuration folder on disk, and the engine's own files inside it, which layout.stet names.
// This file opens the folder and reads from it. Each of the store's other jobs has a part.
part store/journals, store/copies, store/drafts, store/slots, store/swapping
part store/added_folders, store/deleting, store/first_user

import file_changes
import file_details
import io
import unix { FileInfo, Process, ProcessControl }
import ./access { Access, Creator, Id, Inheritance, Mode }
import ./change { Content, Entry, Finding, Step, Version, content_of, digest_of }
import ./file_access
import ./journal { Dues, Intent, Journal, Number, Removal, Removals }
import ./layout {
  beside, copy_name, draft_folder, draft_name, folders_above, folders_above_any, history_folder,
  journal_file, parent_of, past_copies, past_folder, past_journal, path_below, pending_folder,
  pruned_mark, saved_folder, slot_name, state_folder, swap_folder, swap_number, swaps_folder,
  unfinished,
}
import ./regular_file
import ./report

// A saved copy, or the journal, is missing or isn't as the engine wrote it.
pub data DamagedCopy { path: Text }
pub data DamagedJournal { path: Text }

// Something failed while a change was under way, so the set may be mixed.
pub data Midway { reason: Text }

// Something that a change needs to be a regular file is a link, a folder or a device.
pub data NotAFile { path: Text }

// Files that no longer hold what the change that's to be undone left there.
pub data LaterEdits { change: Number, names: List<Text> }

// Other runs wait for as long as a Store is open.
pub type Store {
  path: Path,
  folder: io.Folder,
  lock: io.Lock,
  first_user: Access?,  // that of .switchset, if this is root and that's somebody else's
}

pub fn Store.open(path: Path) -> Store {
  folder = io.Folder.open_to_edit(path)
  lock = folder.lock()
  first_user = first_user_of(folder)
  Store { path, folder, lock, first_user }
}

// Returns a file's path as the technician would write it.
pub fn Store.path_of(self, name: Str) -> Text { @folder.name_of(name) }

// Returns what a name in the configuration folder holds now.
pub fn Store.content(self, name: Str) -> Content {
  // This lists the reasons itself, so that a slip in `is_something_else` would break it.
  claim if succeeds {
    match result {
      :file(digest) => last io.Folder.read(_, name) returned bytes and digest == digest_of(bytes)
      :absent => any io.Folder.read(_, path) failed e { path == name and e.reason is :missing }
      :other => any io.Folder.read(_, path) failed e {
        path == name and e.reason is :link | :is_folder | :not_file | :not_folder
      }
    }
  }

  bytes = @folder.read(name) catch e {
    if e.reason is :missing { return :absent }
    if regular_file.is_something_else(e) { return :other }
    fail e
  }

  content_of(bytes)
}

// Returns whether a name that the technician gave is that of a regular file inside the folder.
pub fn Store.has_file(self, name: Str) -> Bool {
  found = @folder.stat(name) catch io.Error { reason: :invalid | :link, .. } { none }
  found?.kind is some(:file)
}

pub fn Store.dues(self, entries: [Entry], creator: Creator, removals: Removals) -> Dues {
  var dues = Dues()
  for entry in entries {
    if @due_access(entry, creator, removals) is some(due) { dues[entry.name] = due }
  }

  dues
}

// Returns the access that a file should have once it's swapped in. That's the live file's, or what
// that had if it has gone, or what an added one would get if it were created in its place.
pub fn Store.due_access(self, entry: Entry, creator: Creator, removals: Removals) -> Access? {
  if @access(entry.name) is some(live) { return live }
  if removals.get(entry.name) is some(removal) { return removal.access }
  if entry.original is not :absent or entry.access is not none { return entry.access }
  mode = try (entry.added_mode else @access(copy_name(saved_folder, :new, entry.name))?.mode)
  inheritance = try @inheritance(entry.name)
  inheritance.new_access(creator, mode)
}

// Brings the removals from before this intent up to date with the swaps that it has made.
pub fn Store.removals_after(self, intent: Intent, take removals: Removals) -> Removals {
  for step in intent.steps {
    if step.entry.replacement is not :absent { continue }
    name = step.entry.name
    has_moved = @slot_content(intent.folder, step) != step.incoming
    if intent.target is :old and has_moved { _ = removals.swap_remove(name) }

    in_slot = @access(slot_name(intent.folder, name)) else continue
    if intent.target is :new and has_moved and not removals.has(name) {
      removals[name] = Removal { folder: intent.folder, access: in_slot }
    } else if intent.target is :old and edit removals.get(name) is some(removal) {
      // `reclaim` may have brought it here.
      if not removal.access.changes_hands(in_slot) { removal.folder = intent.folder }
    }
  }

  removals
}

// Returns none unless there's a regular file of that name.
pub fn Store.access(self, name: Str) -> Access? { file_access.of_file(@folder, name) }

// The same for a copy of the live file `name`, which is what a failure names.
pub fn Store.access_of_copy(self, at: Str, name: Str) -> Access? {
  @access(at) catch e { fail @folder.error(name, e.reason) }
}

fn Store.read_regular(self, name: Str) -> List<u8>? {
  @folder.read(name) catch io.Error { reason: :missing, .. } { none }
}

fn Store.read_copy(self, name: Str) -> List<u8> {
  @folder.read(name) catch e {
    if e.reason is :missing or regular_file.is_something_else(e) { fail @damaged(name) }
    fail e
  }
}

fn Store.damaged(self, name: Str) -> DamagedCopy { DamagedCopy { path: @path_of(name) } }
