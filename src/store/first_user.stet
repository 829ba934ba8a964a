// What root makes in another user's .switchset is handed over to that user, or they'd be locked out
// of it. Root can be killed at any moment, so a folder changes hands while it's still empty.
//
// Copies of a file keep that file's access, and so do those of a folder that may be closed to the
// first user. For anyone but root, nothing here changes an owner.
part of store

const may_read = 4
const may_enter = 1
const may_add = 3

// Returns the access of .switchset, if this is root and that's somebody else's.
fn first_user_of(folder: io.Folder) -> Access? {
  if Process.user() != 0 { return none }
  found = file_access.of_folder(folder, state_folder) catch e {
    fail folder.error(journal_file, e.reason)
  }

  if found is some(access) and access.user != 0 { access } else { none }
}

// Makes an empty folder in .switchset with this access.
fn Store.make_folder_for(self, name: Str, due: Access) {
  @folder.make_folders(name, mode: 0o700, durable: false)
  folder = @folder.subfolder(name)
  _ = file_access.give(folder.handle, folder.name, due)
}

// Durably makes a folder in .switchset that's going to stay. An empty one of root's would be in the
// first user's way, so it only takes its name once it's theirs.
fn Store.make_lasting_folder(self, name: Str) {
  if @first_user is some(owner) and not @folder.exists(name) {
    @folder.remove_tree(unfinished(name), durable: false)
    @make_folder_for(unfinished(name), owner)
    @folder.sync(unfinished(name))
    @folder.rename(unfinished(name), name)
  }

  @folder.make_folders(name)
}

fn Store.make_past_folder(self, number: Number) {
  if @first_user is not none { @make_lasting_folder(history_folder) }
  @make_lasting_folder(past_folder(number))
}

// Makes the folders below `top` that drafts of these files need. Each is as open as its live
// folder, or if there's none, as the one that the bytes come from, which is below `from` in
// `source`.
fn Store.hand_over_folders(self, top: Str, names: [Text], source: io.Folder, from: Str) {
  owner = @first_user else return
  @make_folder_for(top, owner)
  for name in folders_above_any(names) {
    model = file_access.of_folder(@folder, name)
      else file_access.of_folder(source, path_below(from, name))
    due = if model is some(its) and not its.surely_lets(owner.user, may_enter) {
      its
    } else {
      owner
    }

    @make_folder_for(path_below(top, name), due)
  }
}

// Whether root has kept this folder in .switchset from its first user.
fn Store.is_withheld(self, name: Str) -> Bool {
  @first_user is some(owner) and file_access.of_folder(@folder, name)?.user != owner.user
}

// The copy of an added file is the first user's if they could have read the replacement.
fn Store.hand_over_copy(self, file: io.File, source: io.Folder, name: Str) {
  owner = @first_user else return
  replacement = file_access.of_file(source, name) else fail source.error(name, :missing)
  if replacement.surely_lets(owner.user, may_read) {
    _ = file_access.try_chown(file.handle, user: owner.user, group: owner.group)
  } else {
    _ = file_access.give(file.handle, file.name, replacement.plain())
  }
}

// Returns whose the files and folders are that these swaps add. Root adds them for the first user,
// who has to read them back and take them out again, provided that user could have added them all.
pub fn Store.creator(self, found: [Finding], target: Version) -> Creator {
  own = this_creator()
  owner = @first_user else return own
  for file in found {
    if file.live is :file(_) or file.entry.content(target) is :absent { continue }
    if not @could_add(owner.user, file.entry.name, target) { return own }
  }

  Creator { user: owner.user, group: owner.group, umask: own.umask & 0o077 }
}

fn Store.could_add(self, user: Id, name: Str, version: Version) -> Bool {
  saved = copy_name(saved_folder, version, name)
  parent = @deepest_folder(name) else return false
  lets(file_access.of_folder(@folder, parent), user, may_add)
    and lets(@access(saved), user, may_read)
    and folders_above(saved)
      .all(above => lets(file_access.of_folder(@folder, above), user, may_enter))
}

fn lets(found: Access?, user: Id, wanted: Int) -> Bool {
  found is some(access) and access.surely_lets(user, wanted)
}
