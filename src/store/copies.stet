// Saves both versions of a change's files as it's prepared, and moves the last change's to history.
part of store

const both_versions: [Str] = [Version.old.name, Version.new.name]

// Durably saves these live files, and `source`'s version of each that's `replaced`. The others are
// to be removed. The last change's copies stay where they are until `adopt_copies`.
pub fn Store.save_copies(
  self,
  source: io.Folder,
  names: [Text],
  replaced: Set<Text>,
) -> List<Entry> {
  claim before io.Folder.rename(_, from, to) {
    (from == draft_folder and to == pending_folder) or sets_aside(from, to)
  }

  claim if succeeds {
    result.map(entry => entry.name) == names and every entry in result {
      if replaced.has(entry.name) {
        Store.draft_copies(_, _, entry.name) returned entry and entry.replacement is :file(_)
      } else {
        Store.draft_removal(_, entry.name) returned entry
      }
    }
  }

  // Configurations hold passwords, and a copy isn't protected by the folder that its original is
  // in.
  @folder.make_folders(state_folder, mode: 0o700)
  @start_draft(DraftPlan { subfolders: both_versions, names, source, from: "" })
  entries = names.map(name => {
    if replaced.has(name) { @draft_copies(source, name) } else { @draft_removal(name) }
  })

  @make_draft_pending()
  entries
}

// Does the same for the change that takes the files of `undone` back, from what they were `found`
// to hold.
pub fn Store.save_reversal(
  self,
  undone: Journal,
  is_latest: Bool,
  found: [Finding],
) -> List<Entry> {
  claim before io.Folder.rename(_, from, to) {
    (from == draft_folder and to == pending_folder) or sets_aside(from, to)
  }

  claim if succeeds {
    result.size == found.size and every i in 0..result.size { reverses(result[i], found[i]) }
  }

  copies = if is_latest { copy saved_folder } else { past_copies(undone.change) }
  names = found.map(file => file.entry.name)
  @start_draft(DraftPlan {
    subfolders: both_versions,
    names,
    source: @folder,
    from: "{copies}/old",
  })

  entries = found.map(file => @draft_reversal(undone, copies, file))
  @make_draft_pending()
  entries
}

fn Store.make_draft_pending(self) {
  @folder.sync_tree(draft_folder)
  @clear(pending_folder, durable: true)
  @folder.rename(draft_folder, pending_folder)
}

// Puts the pending copies, if there are any, in place of the `previous` change's, which go to
// history. If it isn't in history, they're moved away before they're removed, so that saved/ never
// holds just a part of a set.
pub fn Store.adopt_copies(self, previous: Number?) {
  if not @folder.exists(pending_folder) { return }
  @clear(draft_folder, durable: false)
  if previous is some(number) {
    @make_past_folder(number)
    if @folder.exists(saved_folder) { @folder.rename(saved_folder, past_copies(number)) }
    @folder.sync(past_folder(number))  // A run that was killed may have moved them.
  } else if @folder.exists(saved_folder) {
    @folder.rename(saved_folder, draft_folder)
  }

  @folder.rename(pending_folder, saved_folder)
  @clear(draft_folder, durable: false)
}

fn Store.draft_copies(self, source: io.Folder, name: Str) -> Entry {
  // The entry has the digests of the bytes that were read from each folder, and then copied.
  claim if succeeds {
    result.name == name
      and result.replacement is :file(_)
      and was_read(source, name, result.replacement)
      and was_drafted(copy_name(draft_folder, :new, name), result.replacement)
      and was_read(@folder, name, result.original)
      and was_drafted(copy_name(draft_folder, :old, name), result.original)
  }

  replacement = source.read(name)
  new_copy = copy_name(draft_folder, :new, name)
  if @content(name) is :other { fail NotAFile { path: @folder.name_of(name) } }

  original = @read_regular(name) else {
    file = @write_draft(new_copy, replacement)
    withheld = @hand_over_copy(file, source, name)
    file.close()
    added_mode = (file_access.mode_of(source, name) & 0o777) | 0o400
    @set_draft_mode(new_copy, added_mode)
    folder_modes = @copy_folder_modes(source, name, withheld)
    return Entry {
      name,
      original: :absent,
      replacement: content_of(replacement),
      folder_modes,
      added_mode,
    }
  }

  access = @access(name)
  _ = @write_copy(copy_name(draft_folder, :old, name), original, name, access, like: name)
  _ = @write_copy(new_copy, replacement, name, access, like: name)
  Entry { name, original: content_of(original), replacement: content_of(replacement), access }
}

fn Store.draft_removal(self, name: Str) -> Entry {
  claim if succeeds {
    result.name == name
      and result.replacement is :absent
      and was_read(@folder, name, result.original)
      and was_drafted(copy_name(draft_folder, :old, name), result.original)
  }

  original = @read_regular(name) else fail NotAFile { path: @path_of(name) }
  _ = @write_copy(copy_name(draft_folder, :old, name), original, name, @access(name), like: name)
  @removal_entry(name, content_of(original))
}

fn Store.removal_entry(self, name: Str, original: Content) -> Entry {
  if original is :absent { return Entry { name, original, replacement: :absent } }
  folder_modes = folders_above(name).map(folder => file_access.mode_of(@folder, folder))
  Entry { name, original, replacement: :absent, access: @access(name), folder_modes }
}

fn Store.draft_reversal(self, undone: Journal, copies: Str, file: Finding) -> Entry {
  claim if succeeds { reverses(result, file) }
  claim if succeeds {
    was_read(@folder, result.name, result.original)
      and was_drafted(copy_name(draft_folder, :old, result.name), result.original)
      and was_drafted(copy_name(draft_folder, :new, result.name), result.replacement)
  }

  name = file.entry.name
  live = @read_regular(name)
  original: Content = if live is some(bytes) { content_of(bytes) } else { :absent }
  if original != file.live { fail LaterEdits { change: undone.change, names: [name] } }
  if live is some(bytes) {
    _ = @write_copy(copy_name(draft_folder, :old, name), bytes, name, @access(name), like: name)
  }

  replacement = file.entry.original
  if replacement is :absent { return @removal_entry(name, original) }

  // A file that holds its old bytes already doesn't need its copy.
  old_copy = copy_name(copies, :old, name)
  restored = match take live {
    some(bytes) if original == replacement => bytes
    else => @read_copy(old_copy)
  }

  if content_of(restored) != replacement { fail @damaged(old_copy) }
  new_copy = copy_name(draft_folder, :new, name)
  if original is not :absent {
    access = @access(name)
    _ = @write_copy(new_copy, restored, name, access, like: name)
    return Entry { name, original, replacement, access }
  }

  // An older journal noted no access, so the file is then added with its copy's mode.
  access = due_after_undo(undone, file.entry)
  due = copy access else @access(old_copy)
  _ = @write_copy(new_copy, restored, name, due, like: old_copy)
  added_mode = if access is none { due?.mode } else { none }
  Entry { name, original, replacement, access, folder_modes: file.entry.folder_modes, added_mode }
}

// Returns the modes of the folders above a replacement. Their copies get them too, for when the
// change is prepared again from there, unless .switchset is shared and others have to be able to
// remove them. Those that are `withheld` from the first user stay closed.
fn Store.copy_folder_modes(self, source: io.Folder, name: Str, withheld: [Text]) -> List<Mode> {
  is_shared = (file_access.mode_of(@folder, state_folder) & 0o022) != 0
  var modes = List<Mode>()
  for folder in folders_above(name) {
    mode = file_access.mode_of(source, folder)
    its_copy = copy_name(draft_folder, :new, folder)
    if not is_shared and not withheld.has(folder) { @set_draft_mode(its_copy, mode | 0o700) }

    modes.push(mode)
  }

  modes
}

spec fn reverses(entry: Entry, file: Finding) -> Bool {
  entry.name == file.entry.name
    and entry.original == file.live
    and entry.replacement == file.entry.original
}

spec fn was_read(folder: io.Folder, name: Str, content: Content) -> Bool {
  if content is :absent {
    any io.Folder.read(from, path) failed e {
      from.name_of(path) == folder.name_of(name) and e.reason is :missing
    }
  } else {
    any io.Folder.read(from, path) returned bytes {
      from.name_of(path) == folder.name_of(name) and content_of(bytes) == content
    }
  }
}
