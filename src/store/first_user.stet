// What root makes in another user's .switchset is handed over to that user, or they'd be locked out
// of it. Root can be killed at any moment, so a folder changes hands while it's still empty. Copies
// of a file keep that file's access, and so do those of a folder that may be closed to the first
// user.
//
// No other part asks who is running. Each kind of thing that a run makes has one function here,
// which begins with what it comes to for anyone but root:
//
//     a journal                   journal_access
//     a folder that stays         make_lasting_folder
//     the draft's folders         make_draft_folders
//     an added file's copy        hand_over_copy
//     added files and folders     creator
part of store

const may_read = 4
const may_enter = 1
const may_add = 3

// Returns the access of .switchset, if this is root and that's somebody else's.
fn first_user_of(folder: io.Folder) -> Access? {
  if Process.user() != 0 { return none }

  // Anyone else first finds that .switchset can't be read as they load the journal. Naming that
  // gives root the same answer, and shows that the run never learnt how far the change has got.
  found = file_access.of_folder(folder, state_folder) catch e {
    fail folder.error(journal_file, e.reason)
  }

  if found is some(access) and access.user != 0 { access } else { none }
}

// Returns the access to save a journal with, or none for that of any new file.
fn Store.journal_access(self, name: Str) -> Access? {
  owner = @first_user else return @access(name)
  Access { ..owner, mode: owner.mode & 0o666 }
}

// Durably makes a folder that's going to stay. It's directly in .switchset, or else its `parent`
// is.
fn Store.make_lasting_folder(self, name: Str, parent: Str? = none) {
  owner = @first_user else return @folder.make_folders(name)
  if parent is some(above) { @make_lasting_folder_for(above, owner) }
  @make_lasting_folder_for(name, owner)
}

// An empty folder of root's would be in the first user's way, so it only takes its name once it's
// theirs.
fn Store.make_lasting_folder_for(self, name: Str, owner: Access) {
  if not @folder.exists(name) {
    @folder.remove_tree(unfinished(name), durable: false)
    @make_folder_for(unfinished(name), owner)
    @folder.sync(unfinished(name))
    @folder.rename(unfinished(name), name)
  }

  @folder.make_folders(name)  // This syncs it, whoever made it.
}

// Makes the draft. Root also makes the folders below it now, where anyone else makes each as they
// write the first file in it.
fn Store.make_draft_folders(self, plan: DraftPlan?) {
  owner = @first_user else return @folder.make_folders(draft_folder, durable: false)
  @make_folder_for(draft_folder, owner)
  files = plan else return
  for subfolder in files.subfolders {
    top = path_below(draft_folder, subfolder)
    @make_folder_for(top, owner)
    for name in folders_above_any(files.names) {
      @make_folder_for(path_below(top, name), @draft_folder_access(name, files, owner))
    }
  }
}

// A folder's copy is as open as the live folder, or if there's none, as the one that the bytes come
// from.
fn Store.draft_folder_access(self, name: Str, plan: DraftPlan, owner: Access) -> Access {
  model = file_access.of_folder(@folder, name)
    else file_access.of_folder(plan.source, path_below(plan.from, name))
  if model is some(its) and not its.surely_lets(owner.user, may_enter) { its } else { owner }
}

// Makes an empty folder in .switchset with this access.
fn Store.make_folder_for(self, name: Str, due: Access) {
  @folder.make_folders(name, mode: 0o700, durable: false)
  folder = @folder.subfolder(name)
  _ = file_access.give(folder.handle, folder.name, due)
}

// The copy of an added file is the first user's if they could have read the replacement. Returns
// the folders above it whose copies are withheld from them.
fn Store.hand_over_copy(self, file: io.File, source: io.Folder, name: Str) -> List<Text> {
  owner = @first_user else return []
  replacement = file_access.of_file(source, name) else fail source.error(name, :missing)
  if replacement.surely_lets(owner.user, may_read) {
    _ = file_access.try_chown(file.handle, user: owner.user, group: owner.group)
  } else {
    _ = file_access.give(file.handle, file.name, replacement.plain())
  }

  folders_above(name).filter(folder => {
    file_access.of_folder(@folder, copy_name(draft_folder, :new, folder))?.user != owner.user
  })
}

// Returns whose the files and folders are that these swaps add. Root adds them for the first user,
// who has to read them back and take them out again, provided that user could have added them all.
pub fn Store.creator(self, found: [Finding], target: Version) -> Creator {
  own = this_creator()
  owner = @first_user else return own
  for file in found {
    if file.live is :file(_) or file.entry.content(target) is :absent { continue }
    if not @could_add(owner.user, file.entry.name, target) { return own }
  }

  Creator { user: owner.user, group: owner.group, umask: own.umask & 0o077 }
}

fn Store.could_add(self, user: Id, name: Str, version: Version) -> Bool {
  saved = copy_name(saved_folder, version, name)
  parent = @deepest_folder(name) else return false
  lets(file_access.of_folder(@folder, parent), user, may_add)
    and lets(@access(saved), user, may_read)
    and folders_above(saved)
      .all(above => lets(file_access.of_folder(@folder, above), user, may_enter))
}

fn lets(found: Access?, user: Id, wanted: Int) -> Bool {
  found is some(access) and access.surely_lets(user, wanted)
}
