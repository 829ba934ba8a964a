// A configuration folder on disk, and the engine's own files inside it, which layout.stet names.
// This file opens the folder and reads from it. Each of the store's other jobs has a part.
part store/journals, store/copies, store/drafts, store/slots, store/swapping
part store/added_folders, store/deleting, store/first_user

import file_changes
import file_details
import io
import unix { FileInfo, Process, ProcessControl }
import ./access { Access, Creator, Id, Inheritance, Mode }
import ./change { Content, Entry, Finding, Step, Version, content_of, digest_of }
import ./dues { Basis, due_access, due_after_undo }
import ./file_access
import ./journal { Intent, Journal, Number, Removal }
import ./layout {
  beside, copy_name, draft_folder, draft_name, folders_above, folders_above_any, history_folder,
  journal_file, parent_of, past_copies, past_folder, past_journal, path_below, pending_folder,
  pruned_mark, saved_folder, slot_name, state_folder, swap_folder, swap_number, swaps_folder,
  unfinished,
}
import ./regular_file
import ./report

// A saved copy, or the journal, is missing or isn't as the engine wrote it.
pub data DamagedCopy { path: Text }
pub data DamagedJournal { path: Text }

// Something failed while a change was under way, so the set may be mixed.
pub data Midway { reason: Text }

// Something that a change needs to be a regular file is a link, a folder or a device.
pub data NotAFile { path: Text }

// Files that no longer hold what the change that's to be undone left there.
pub data LaterEdits { change: Number, names: List<Text> }

// Other runs wait for as long as a Store is open.
pub type Store {
  path: Path,
  folder: io.Folder,
  lock: io.Lock,
  first_user: Access?,  // that of .switchset, if this is root and that's somebody else's
}

pub fn Store.open(path: Path) -> Store {
  folder = io.Folder.open_to_edit(path)
  lock = folder.lock()
  first_user = first_user_of(folder)
  Store { path, folder, lock, first_user }
}

// Returns a file's path as the technician would write it.
pub fn Store.path_of(self, name: Str) -> Text { @folder.name_of(name) }

// Returns what a name in the configuration folder holds now.
pub fn Store.content(self, name: Str) -> Content {
  // This lists the reasons itself, so that a slip in `is_something_else` would break it.
  claim if succeeds {
    match result {
      :file(digest) => last io.Folder.read(_, name) returned bytes and digest == digest_of(bytes)
      :absent => any io.Folder.read(_, path) failed e { path == name and e.reason is :missing }
      :other => any io.Folder.read(_, path) failed e {
        path == name and e.reason is :link | :is_folder | :not_file | :not_folder
      }
    }
  }

  bytes = @folder.read(name) catch e {
    if e.reason is :missing { return :absent }
    if regular_file.is_something_else(e) { return :other }
    fail e
  }

  content_of(bytes)
}

// Returns whether a name that the technician gave is that of a regular file inside the folder.
pub fn Store.has_file(self, name: Str) -> Bool {
  found = @folder.stat(name) catch io.Error { reason: :invalid | :link, .. } { none }
  found?.kind is some(:file)
}

// Returns none unless there's a regular file of that name.
pub fn Store.access(self, name: Str) -> Access? { file_access.of_file(@folder, name) }

// The same for a copy of the live file `name`, which is what a failure names.
pub fn Store.access_of_copy(self, at: Str, name: Str) -> Access? {
  @access(at) catch e { fail @folder.error(name, e.reason) }
}

fn Store.read_regular(self, name: Str) -> List<u8>? {
  @folder.read(name) catch io.Error { reason: :missing, .. } { none }
}

fn Store.read_copy(self, name: Str) -> List<u8> {
  @folder.read(name) catch e {
    if e.reason is :missing or regular_file.is_something_else(e) { fail @damaged(name) }
    fail e
  }
}

fn Store.damaged(self, name: Str) -> DamagedCopy { DamagedCopy { path: @path_of(name) } }
