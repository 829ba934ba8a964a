// Makes the live folders that added files need.
part of store

// Returns the folders that would have to be made for these files.
pub fn Store.missing_folders(self, names: [Text]) -> List<Text> {
  folders_above_any(names).filter(name => not @folder.exists(name))
}

data Parent { needed_by: Text, mode: Mode = 0o777 }

// Makes the folders that new files need. Each is durable before anything goes in it, or a power cut
// could take the folder away with the file after the file had left its slot.
pub fn Store.make_parents(self, intent: Intent) {
  var parents = Map<Text, Parent>()
  for step in intent.steps {
    if step.outgoing is not :absent or step.incoming is :absent { continue }
    for depth, name in folders_above(step.entry.name) {
      edit parent = parents.get_or_insert(name, Parent { needed_by: step.entry.name })
      if step.entry.folder_modes.get(depth) is some(noted) { parent.mode = noted }
    }
  }

  for name, parent in parents {
    if not @folder.exists(name) {
      @add_folder(name, parent.mode, creator_of(intent)) catch e {
        fail io.Error { ..e, path: "{@path_of(parent.needed_by)} (its folder can't be made)" }
      }
    }

    @folder.make_folders(name)  // This syncs it, whoever made it.
  }
}

// One that someone else has just made is left as it is.
fn Store.add_folder(self, name: Str, mode: Mode, creator: Creator) {
  own = this_creator()
  if own.user == creator.user and own.group == creator.group {
    @create_folder(name, mode, creator) catch io.Error { reason: :exists, .. } {}
  } else {
    @add_folder_for(name, mode, creator)
  }
}

// A folder that's for someone else only takes its name once it's theirs.
fn Store.add_folder_for(self, name: Str, mode: Mode, creator: Creator) {
  claim before io.Folder.rename_new(_, from, to) { from == beside(name) and to == name }

  at = beside(name)
  @drop_unnamed_folder(name)
  @create_folder(at, mode, creator)
  group = @inheritance(name)?.group else creator.group
  _ = file_access.try_chown(@folder.subfolder(at).handle, user: creator.user, group: group)
  @folder.sync(at)
  @folder.rename_new(at, name) catch e {
    @drop_unnamed_folder(name)
    if e.reason is not :exists { fail e }
  }
}

// A folder is created in its place, so the system gives it its group and ACL. Its mode is set by
// the umask and not by a chmod, which drops the set-group-ID bit unless this user is in that group.
fn Store.create_folder(self, name: Str, mode: Mode, creator: Creator) {
  path = @path.inside(name) else fail @folder.error(name, :invalid)
  own_umask = ProcessControl.umask(creator.umask & 0o077)
  file_details.make_folder(path, (mode & 0o1777) | 0o700, durable: false) catch e {
    _ = ProcessControl.umask(own_umask)
    fail @folder.error(name, e.reason)
  }

  _ = ProcessControl.umask(own_umask)
  @let_owner_in(name, creator)
}

fn Store.drop_unnamed_folder(self, name: Str) {
  claim before io.Folder.remove_folder_if_empty(_, removed) { removed == beside(name) }

  found = @folder.stat(beside(name)) catch io.Error { reason: :link, .. } { none }
  if found?.kind is some(:folder) { _ = @folder.remove_folder_if_empty(beside(name)) }
}

// Finishes any added folder that a crash left as the system made it, or drops it if it has no name.
pub fn Store.finish_folders(self, intent: Intent) {
  for name in intent.missing_folders {
    @drop_unnamed_folder(name)
    @let_owner_in(name, creator_of(intent))
  }
}

// Gives an added folder's owner the mode bits that its parent's default ACL held back. If it has
// any others, then someone chose them.
fn Store.let_owner_in(self, name: Str, creator: Creator) {
  inheritance = @inheritance(name) else return
  given = inheritance.new_access(Creator { ..creator, umask: 0 }, 0o700).mode
  if given == 0o700 { return }
  mode = file_access.mode_of_folder(@folder, name) else return
  if (mode & 0o700) != given { return }
  file_details.set_metadata(@folder, name, mode: mode | 0o700)
  @folder.sync(name)
}

// Returns what's handed down to a new file or folder of that name, or none if there can't be one.
pub fn Store.inheritance(self, name: Str) -> Inheritance? {
  parent = try @deepest_folder(name)
  if parent.is_empty() {
    file_access.handed_down_by(@folder)
  } else {
    file_access.handed_down_by(@folder.subfolder(parent))
  }
}

// Returns the deepest folder above a name that exists, or none if something else is in one's place.
fn Store.deepest_folder(self, name: Str) -> Text? {
  var parent = ""
  for next in folders_above(name) {
    stat = @folder.stat(next) else break
    if stat.kind is not :folder { return none }
    parent = next
  }

  parent
}

pub fn this_creator() -> Creator {
  // The umask can only be read by setting it.
  umask = ProcessControl.umask(0o777)
  _ = ProcessControl.umask(umask)
  Creator { user: Process.user(), group: Process.group(), umask }
}

pub fn creator_of(intent: Intent) -> Creator { intent.creator else this_creator() }
