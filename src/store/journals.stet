// Reads and saves the latest change's journal, and those in history.
part of store

// Returns none if no change has ever been prepared.
pub fn Store.load(self) -> Journal? {
  // Only a journal that isn't there counts as none, and any other has been read and synced.
  claim if succeeds {
    if result is none {
      any io.Folder.read(_, path) failed e { path == journal_file and e.reason is :missing }
    } else {
      last io.Folder.read(_, journal_file) returned bytes
        and journal.decode(bytes) returned result
        and io.Folder.sync(_, state_folder) returned _
    }
  }

  saved = @read_regular(journal_file) else {
    if @folder.exists(swaps_folder) or @folder.exists(history_folder) {
      fail DamagedJournal { path: @path_of(journal_file) }
    }

    return none
  }

  loaded = journal.decode(saved) else fail DamagedJournal { path: @path_of(journal_file) }

  // The last run may have been killed before it synced this journal. If we acted on it, a power cut
  // could then bring the previous one back.
  @folder.sync(state_folder) catch e {
    if loaded.phase is :swapping(_) { fail Midway { reason: e.unquoted() } } else { fail e }
  }

  loaded
}

pub fn Store.save(self, record: Journal) {
  claim if succeeds {
    last journal.encode(record) returned bytes
      and Store.save_record(_, journal_file, bytes) returned _
  }

  @save_record(journal_file, journal.encode(record))
}

// Durably copies the latest change's journal to history. The copy isn't read until the next change
// is prepared, so it does no harm if that never happens.
pub fn Store.archive(self, record: Journal) {
  claim before Store.save_record(_, name) { name == past_journal(record.change) }
  claim if succeeds {
    last journal.encode(record) returned bytes
      and Store.save_record(_, past_journal(record.change), bytes) returned _
  }

  @make_past_folder(record.change)
  @save_record(past_journal(record.change), journal.encode(record))
}

fn Store.make_past_folder(self, number: Number) {
  @make_lasting_folder(past_folder(number), parent: history_folder)
}

// Durably replaces a journal in one step. It keeps its access, for those who share .switchset, but
// if this user can't give it its group, it's saved all the same, like any new file.
fn Store.save_record(self, name: Str, bytes: [u8]) {
  claim before io.Folder.create_new(_, at) { at == unfinished(name) }
  claim before io.Folder.remove_tree(_, at) { at == unfinished(name) }
  claim before io.Folder.rename(_, from, to) {
    from == unfinished(name)
      and to == name
      and last io.File.add(file, added) returned _
      and file.name == @folder.name_of(from)
      and added == bytes
      and last io.File.sync(synced) returned _
      and synced.name == file.name
  }

  claim if succeeds {
    io.Folder.rename(_, unfinished(name), name, durable: true) returned _
  }

  {
    due = @journal_access(name)
    @folder.remove_tree(unfinished(name), durable: false)
    mode = due.map(access => access.mode & 0o777)
    file = @folder.create_new(unfinished(name), replacing: none, mode: mode)
    file.add(bytes)
    if due is some(access) { _ = file_access.give(file.handle, file.name, access.plain()) }
    file.sync()
    @folder.rename(unfinished(name), name)
  } catch e {
    fail @folder.error(name, e.reason)
  }
}

// Returns the last journal of a change before the latest.
pub fn Store.load_past(self, number: Number) -> Journal {
  claim if succeeds { result.change == number }

  name = past_journal(number)
  record = journal.decode(@read_copy(name)) else fail @damaged(name)
  if record.change != number { fail @damaged(name) }
  record
}
