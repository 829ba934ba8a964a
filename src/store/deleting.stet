// Marks changes as pruned, and deletes their files. pruning.stet decides which.
part of store

pub fn Store.is_pruned(self, number: Number) -> Bool { @folder.exists(pruned_mark(number)) }

// Durably marks a change as pruned, and returns false if it was already. The mark is an empty file,
// which appears in one step and needs no room on a disk that has filled up.
pub fn Store.mark_pruned(self, number: Number) -> Bool {
  claim if succeeds {
    io.Folder.exists(_, pruned_mark(number)) returned true
      or io.Folder.open_to_write(_, pruned_mark(number), create: true) returned _
  }

  claim if succeeds {
    io.Folder.sync(_, past_folder(number)) returned _ and after io.Folder.open_to_write returned _ {
      io.Folder.sync(_, past_folder(number)) returned _
    }
  }

  @make_past_folder(number)
  is_new = not @is_pruned(number)
  if is_new {
    _ = @folder.open_to_write(pruned_mark(number), durable: false)
  }

  @folder.sync(past_folder(number))  // A run that was killed may have made it.
  is_new
}

// Returns the names of everything below one of the engine's folders but the folders. A link or a
// file that's in that one's place is listed as "".
pub fn Store.files_below(self, top: Str) -> List<Text> {
  found = @folder.stat(top) else return []
  if found.kind is not :folder { return [""] }
  entries = @folder.walk(top, enter: _ => true)
  entries.filter(entry => entry.stat.kind is not :folder).map(entry => entry.name)
}

// It isn't durable until `delete_empty_folders`.
pub fn Store.delete(self, top: Str, name: Str) {
  claim before io.Folder.remove(_, removed) { removed == path_below(top, name) }

  @folder.remove(path_below(top, name), durable: false)
}

// Deletes the folders below `top` that hold no file, and then that one if it's empty.
pub fn Store.delete_empty_folders(self, top: Str) {
  if @folder.stat(top)?.kind is some(:folder) {
    var kept = List<Text>()
    for entry in reverse @folder.walk(top, enter: _ => true) {
      name = path_below(top, entry.name)
      if not @folder.remove_folder_if_empty(name, durable: false) { kept.push(name) }
    }

    // A file that stays may be closed to this user.
    if not @folder.remove_folder_if_empty(top, durable: false) {
      kept.push(top)
      file_changes.sync_reachable(@folder, kept)
    }
  }

  @folder.sync(parent_of(top))
}
