// Copies and slots are written in draft/, which only takes their folder's name once it's complete.
part of store

// The files that a draft is going to hold: these `names`, in each of its `subfolders`, where "" is
// the draft itself. Their bytes come from the folder `from` in `source`.
data DraftPlan { subfolders: [Str], names: [Text], source: read io.Folder, from: Str }

fn Store.start_draft(self, plan: DraftPlan? = none) {
  @clear(draft_folder, durable: false)
  @make_draft_folders(plan)
}

// Removes `draft` or `pending`. If root was killed and left a closed folder in it, the first user
// can't, and moves it out of the way.
fn Store.clear(self, name: Str, durable: Bool) {
  claim before io.Folder.remove_tree(_, removed) { removed == name }
  claim before io.Folder.rename(_, from, to) {
    from == name
      and to.starts_with(".switchset/closed-")
      and last io.Folder.exists(_, to) returned false
  }

  @folder.remove_tree(name, durable: durable) catch e {
    if e.reason is not :denied
        or file_access.of_folder(@folder, state_folder)?.user != Process.user() {
      fail e
    }

    for number in 1..Int.max_value() {
      aside = "{state_folder}/closed-{number}"
      if not @folder.exists(aside) { return @folder.rename(name, aside) }
    }
  }
}

pub spec fn sets_aside(from: Str, to: Str) -> Bool {
  (from == ".switchset/draft" or from == ".switchset/pending")
    and to.starts_with(".switchset/closed-")
}

// Writes a new file that's private to this user.
fn Store.write_draft(self, at: Str, bytes: [u8]) -> io.File {
  claim if succeeds {
    result.name == @folder.name_of(at)
      and last io.File.add(file, added) returned _
      and file.name == result.name
      and added == bytes
  }

  @folder.make_folders(parent_of(at), durable: false)
  file = @folder.create_new(at, replacing: none, mode: 0o600)
  file.add(bytes)
  file
}

spec fn was_drafted(name: Str, content: Content) -> Bool {
  content is :absent
    or any Store.write_draft(_, at, bytes) returned _ {
      at == name and content_of(bytes) == content
    }
}

// Writes a version of the live file `name`, with as much of its `due` access as this user can give,
// and the attributes of the file `like`. Returns the names of those that it couldn't be given.
fn Store.write_copy(self, at: Str, bytes: [u8], name: Str, due: Access?, like: Str) -> List<Text> {
  file = @write_draft(at, bytes)
  lost = @pass_on(file, due, like) catch e {
    fail io.Error { ..e, path: "{@path_of(name)} (its access can't be copied)" }
  }

  file.close()
  lost
}

fn Store.pass_on(self, file: io.File, due: Access?, like: Str) -> List<Text> {
  lost = if regular_file.open(@folder, like) is some(from) {
    file_access.copy_attributes(from, file)
  } else {
    []
  }

  if due is some(access) and not file_access.give(file.handle, file.name, access.plain()) {
    _ = file_access.give(file.handle, file.name, access.without_group())
  }

  lost
}

fn Store.set_draft_mode(self, name: Str, mode: Mode) {
  file_details.set_metadata(@folder, name, mode: mode)
}
