// Fills the swap folders, and reads their slots. A slot ends up holding a file that was live, so
// only one that's still waiting is ever refilled.
part of store

// A file that would lose a group that matters, and that group.
pub data LostGroup { path: Text, group: Id }

pub data Lockout { files: List<LostGroup> }

// Durably fills a new swap folder with one version of these files, and returns its number, which is
// `lowest` or above. It makes none if one of the `guarded` files would lose a group that matters.
pub fn Store.fill_slots(
  self,
  entries: [Entry],
  version: Version,
  basis: Basis,
  guarded: [Entry],
  lowest: Number,
) -> Number {
  claim before io.Folder.rename_new(_, from, _) {
    from == draft_folder and last Store.draft_slots(_, entries, version) returned _
  }

  claim if succeeds {
    io.Folder.rename_new(_, draft_folder, swap_folder(result), durable: true) returned _
  }

  @draft_slots(entries, version, basis)
  lost = guarded.filter_map(entry => @lost_group(entry, basis))
  if not lost.is_empty() { fail Lockout { files: lost } }

  @make_lasting_folder(swaps_folder)
  number = max(@next_swap_number(), lowest)
  @folder.rename_new(draft_folder, swap_folder(number))
  number
}

// Only the system knows which groups this user can give a file, so this looks at the draft.
fn Store.lost_group(self, entry: Entry, basis: Basis) -> LostGroup? {
  drafted = try @access_of_copy(draft_name(entry.name), entry.name)
  due = try due_access(self, entry, basis)
  if not due.loses_group(drafted) { return none }
  LostGroup { path: @path_of(entry.name), group: due.group }
}

// Fills these files' slots again, each in one atomic call. It isn't durable until `sync_swaps`.
pub fn Store.refill_slots(self, folder: Number, entries: [Entry], version: Version, basis: Basis) {
  claim before io.Folder.swap(_, from, to) {
    last Store.draft_slots(_, entries, version) returned _ and any entry in entries {
      from == draft_name(entry.name) and to == slot_name(folder, entry.name)
    }
  }

  @draft_slots(entries, version, basis)
  for entry in entries {
    slot = slot_name(folder, entry.name)
    if not @folder.swap(draft_name(entry.name), slot, durable: false) {
      fail @folder.error(slot, :unsupported)
    }
  }
}

fn Store.draft_slots(self, entries: [Entry], version: Version, basis: Basis) {
  // Nothing goes in a slot but bytes with the digest that was prepared for that file and version.
  claim before Store.write_draft(_, at, bytes) {
    any entry in entries {
      at == draft_name(entry.name) and content_of(bytes) == entry.content(version)
    }
  }

  claim if succeeds {
    every entry in entries { was_drafted(draft_name(entry.name), entry.content(version)) }
  }

  claim if succeeds {
    after Store.write_draft returned _ { io.Folder.sync_tree(_, draft_folder) returned _ }
  }

  names = entries.map(entry => entry.name)
  from = "{saved_folder}/{version.name}"
  @start_draft(DraftPlan { subfolders: [""], names, source: @folder, from })
  for entry in entries { @draft_slot(entry, version, basis) }
  @folder.sync_tree(draft_folder)
}

fn Store.draft_slot(self, entry: Entry, version: Version, basis: Basis) {
  slot = draft_name(entry.name)
  if entry.content(version) is :absent {
    return @folder.make_folders(parent_of(slot), durable: false)
  }

  saved = copy_name(saved_folder, version, entry.name)
  bytes = @read_regular(saved) else fail @damaged(saved)
  if content_of(bytes) != entry.content(version) { fail @damaged(saved) }

  // The live file's attributes may have changed since the copy was saved.
  live = @content(entry.name)
  like = if live is :file(_) { entry.name } else { saved }
  due = due_access(self, entry, basis) else @access(saved)
  lost = @write_copy(slot, bytes, entry.name, due, like)
  if live == entry.content(version) { return }
  for key in lost {
    io.print_error("switchset: {report.lost_attribute(@path_of(entry.name), key)}")
  }
}

// Returns what a step's slot holds now. A power cut during a move can leave the file under both its
// names, and it then counts as being at the live one only.
pub fn Store.slot_content(self, folder: Number, step: Step) -> Content {
  claim if succeeds {
    Store.content(_, slot_name(folder, step.entry.name)) returned result
      or (result is :absent
        and step.is_move()
        and Store.is_second_name(
          _,
          slot_name(folder, step.entry.name),
          step.entry.name,
        ) returned true)
  }

  slot = slot_name(folder, step.entry.name)
  if step.is_move() and @is_second_name(slot, step.entry.name) { :absent } else { @content(slot) }
}

fn Store.is_second_name(self, slot: Str, name: Str) -> Bool {
  claim if succeeds and result {
    any io.Folder.stat(_, slot_path) returned some(at_slot) {
      slot_path == slot and any io.Folder.stat(_, live_path) returned some(at_name) {
        live_path == name and at_name.is_same_file(at_slot)
      }
    }
  }

  in_slot = @folder.stat(slot) else return false
  live = @folder.stat(name) catch io.Error { reason: :link, .. } { none }
  live is some(file) and file.is_same_file(in_slot)
}

// Returns whether a file's slot holds a regular file without the access that it's due.
pub fn Store.slot_differs(self, folder: Number, name: Str, due: Access) -> Bool {
  in_slot = @access_of_copy(slot_name(folder, name), name) else return false
  not due.is_like(in_slot)
}

// Durably gives a slot its due mode, without set-ID and sticky bits, if it has its due owner and
// group and this user may. A fresh copy might not be able to have those.
pub fn Store.restore_mode(self, folder: Number, name: Str, due: Access) {
  claim before file_details.set_metadata(_, path) { path == slot_name(folder, name) }

  slot = slot_name(folder, name)
  found = @access_of_copy(slot, name) else return
  if due.changes_hands(found) { return }
  if found.mode != due.plain().mode {
    file_details.set_metadata(@folder, slot, mode: due.plain().mode) catch e {
      if e.reason is :denied { return }
      fail @folder.error(name, e.reason)
    }
  }

  @folder.sync(slot)  // A run that was killed may have changed it.
}

// Has a removed file itself wait in its slot for the way back, if this user couldn't give the fresh
// copy there its access. The two hold the same bytes, so the step's progress doesn't change.
pub fn Store.reclaim(self, folder: Number, step: Step, removal: Removal) {
  claim before io.Folder.swap(_, from, to) {
    from == slot_name(removal.folder, step.entry.name)
      and to == slot_name(folder, step.entry.name)
      and last Store.content(_, from) returned step.incoming
  }

  removed = slot_name(removal.folder, step.entry.name)
  slot = slot_name(folder, step.entry.name)
  if removal.access.is_like(@access(slot)) { return }
  if @content(removed) != step.incoming { return }
  @restore_mode(removal.folder, step.entry.name, removal.access)
  if not removal.access.is_like(@access(removed)) { return }
  if not @folder.swap(removed, slot) { fail @folder.error(step.entry.name, :unsupported) }
}

// Returns the swap folders' numbers, lowest first.
fn Store.swap_numbers(self) -> List<Number> {
  names = @folder.list_names(swaps_folder) catch io.Error { reason: :missing, .. } { [] }
  names.filter_map(name => swap_number(name)).sorted()
}

// The same, once a power cut can't bring back a folder that a killed run had deleted.
pub fn Store.synced_swap_numbers(self) -> List<Number> {
  @folder.sync(swaps_folder)
  @swap_numbers()
}

fn Store.next_swap_number(self) -> Number {
  highest = @swap_numbers().last() else return 1
  highest.checked_add(1) else panic("swap_number leaves room for one more")
}

// Returns a number above every swap folder's, even one that a power cut would have brought back.
pub fn Store.unused_swap_number(self) -> Number {
  number = @next_swap_number()
  @folder.sync(swaps_folder)
  number
}
