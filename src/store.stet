// A configuration folder on disk, and the engine's own files inside it, which layout.stet names.
//
// A slot ends up holding a file that was live, so only one that's still waiting is ever refilled.
part first_user

import file_changes
import file_details
import io
import unix { FileInfo, Process, ProcessControl }
import ./access { Access, Creator, Id, Inheritance, Mode }
import ./change { Content, Entry, Finding, Step, Version, content_of, digest_of }
import ./journal { Dues, Intent, Journal, Number, Removal, Removals }
import ./layout {
  beside, copy_name, draft_folder, draft_name, folders_above, folders_above_any, history_folder,
  journal_file, parent_of, past_copies, past_folder, past_journal, path_below, pending_folder,
  pruned_mark, saved_folder, slot_name, state_folder, swap_folder, swap_number, swaps_folder,
  unfinished,
}
import ./report
import ./rights

// A saved copy, or the journal, is missing or isn't as the engine wrote it.
pub data DamagedCopy { path: Text }
pub data DamagedJournal { path: Text }

// Something failed while a change was under way, so the set may be mixed.
pub data Midway { reason: Text }

// Something that a change needs to be a regular file is a link, a folder or a device.
pub data NotAFile { path: Text }

// Files that no longer hold what the change that's to be undone left there.
pub data LaterEdits { change: Number, names: List<Text> }

// Why a file can't be swapped.
pub table Obstacle | reason: Str {
  no_swaps         | "its disk can't swap two files atomically"
  other_disk       | "it isn't on the same disk as .switchset"
  no_folder        | "a link or a file is in the place of its folder"
  protected        | "its folder can't be written"
  being_written    | "another program has it open for writing"
}

pub data Blocked { path: Text, obstacle: Obstacle }

// A file that would lose a group that matters, and that group.
pub data LostGroup { path: Text, group: Id }

pub data Lockout { files: List<LostGroup> }

// Other runs wait for as long as a Store is open.
pub type Store {
  path: Path,
  folder: io.Folder,
  lock: io.Lock,
  first_user: Access?,  // that of .switchset, if this is root and that's somebody else's
}

pub fn Store.open(path: Path) -> Store {
  folder = io.Folder.open_to_edit(path)
  lock = folder.lock()
  first_user = first_user_of(folder)
  Store { path, folder, lock, first_user }
}

// Returns a file's path as the technician would write it.
pub fn Store.path_of(self, name: Str) -> Text { @folder.name_of(name) }

// Returns none if no change has ever been prepared.
pub fn Store.load(self) -> Journal? {
  // Only a journal that isn't there counts as none, and any other has been read and synced.
  claim if succeeds {
    if result is none {
      any io.Folder.read(_, path) failed e { path == journal_file and e.reason is :missing }
    } else {
      last io.Folder.read(_, journal_file) returned bytes
        and journal.decode(bytes) returned result
        and io.Folder.sync(_, state_folder) returned _
    }
  }

  saved = @read_regular(journal_file) else {
    if @folder.exists(swaps_folder) or @folder.exists(history_folder) {
      fail DamagedJournal { path: @path_of(journal_file) }
    }

    return none
  }

  loaded = journal.decode(saved) else fail DamagedJournal { path: @path_of(journal_file) }

  // The last run may have been killed before it synced this journal. If we acted on it, a power cut
  // could then bring the previous one back.
  @folder.sync(state_folder) catch e {
    if loaded.phase is :swapping(_) { fail Midway { reason: e.unquoted() } } else { fail e }
  }

  loaded
}

pub fn Store.save(self, record: Journal) {
  claim if succeeds {
    last journal.encode(record) returned bytes
      and Store.save_record(_, journal_file, bytes) returned _
  }

  @save_record(journal_file, journal.encode(record))
}

// Durably copies the latest change's journal to history. The copy isn't read until the next change
// is prepared, so it does no harm if that never happens.
pub fn Store.archive(self, record: Journal) {
  claim before Store.save_record(_, name) { name == past_journal(record.change) }
  claim if succeeds {
    last journal.encode(record) returned bytes
      and Store.save_record(_, past_journal(record.change), bytes) returned _
  }

  @make_past_folder(record.change)
  @save_record(past_journal(record.change), journal.encode(record))
}

// Durably replaces a journal in one step. It keeps its access, for those who share .switchset, but
// if this user can't give it its group, it's saved all the same, like any new file.
fn Store.save_record(self, name: Str, bytes: [u8]) {
  claim before io.Folder.create_new(_, at) { at == unfinished(name) }
  claim before io.Folder.remove_tree(_, at) { at == unfinished(name) }
  claim before io.Folder.rename(_, from, to) {
    from == unfinished(name)
      and to == name
      and last io.File.add(file, added) returned _
      and file.name == @folder.name_of(from)
      and added == bytes
      and last io.File.sync(synced) returned _
      and synced.name == file.name
  }

  claim if succeeds {
    io.Folder.rename(_, unfinished(name), name, durable: true) returned _
  }

  {
    due = @first_user.map(owner => Access { ..owner, mode: owner.mode & 0o666 }) else @access(name)
    @folder.remove_tree(unfinished(name), durable: false)
    mode = due.map(access => access.mode & 0o777)
    file = @folder.create_new(unfinished(name), replacing: none, mode: mode)
    file.add(bytes)
    if due is some(access) { _ = rights.give(file.handle, file.name, access.plain()) }
    file.sync()
    @folder.rename(unfinished(name), name)
  } catch e {
    fail @folder.error(name, e.reason)
  }
}

// Returns the last journal of a change before the latest.
pub fn Store.load_past(self, number: Number) -> Journal {
  claim if succeeds { result.change == number }

  name = past_journal(number)
  record = journal.decode(@read_copy(name)) else fail @damaged(name)
  if record.change != number { fail @damaged(name) }
  record
}

pub fn Store.is_pruned(self, number: Number) -> Bool { @folder.exists(pruned_mark(number)) }

// Durably marks a change as pruned, and returns false if it was already. The mark is an empty file,
// which appears in one step and needs no room on a disk that has filled up.
pub fn Store.mark_pruned(self, number: Number) -> Bool {
  claim if succeeds {
    io.Folder.exists(_, pruned_mark(number)) returned true
      or io.Folder.open_to_write(_, pruned_mark(number), create: true) returned _
  }

  claim if succeeds {
    io.Folder.sync(_, past_folder(number)) returned _ and after io.Folder.open_to_write returned _ {
      io.Folder.sync(_, past_folder(number)) returned _
    }
  }

  @make_past_folder(number)
  is_new = not @is_pruned(number)
  if is_new {
    _ = @folder.open_to_write(pruned_mark(number), durable: false)
  }

  @folder.sync(past_folder(number))  // A run that was killed may have made it.
  is_new
}

// Returns the names of everything below one of the engine's folders but the folders. A link or a
// file that's in that one's place is listed as "".
pub fn Store.files_below(self, top: Str) -> List<Text> {
  found = @folder.stat(top) else return []
  if found.kind is not :folder { return [""] }
  entries = @folder.walk(top, enter: _ => true)
  entries.filter(entry => entry.stat.kind is not :folder).map(entry => entry.name)
}

// It isn't durable until `delete_empty_folders`.
pub fn Store.delete(self, top: Str, name: Str) {
  claim before io.Folder.remove(_, removed) { removed == path_below(top, name) }

  @folder.remove(path_below(top, name), durable: false)
}

// Deletes the folders below `top` that hold no file, and then that one if it's empty.
pub fn Store.delete_empty_folders(self, top: Str) {
  if @folder.stat(top)?.kind is some(:folder) {
    var kept = List<Text>()
    for entry in reverse @folder.walk(top, enter: _ => true) {
      name = path_below(top, entry.name)
      if not @folder.remove_folder_if_empty(name, durable: false) { kept.push(name) }
    }

    // A file that stays may be closed to this user.
    if not @folder.remove_folder_if_empty(top, durable: false) {
      kept.push(top)
      file_changes.sync_reachable(@folder, kept)
    }
  }

  @folder.sync(parent_of(top))
}

// Returns what a name in the configuration folder holds now.
pub fn Store.content(self, name: Str) -> Content {
  claim if succeeds {
    match result {
      :file(digest) => last io.Folder.read(_, name) returned bytes and digest == digest_of(bytes)
      :absent => any io.Folder.read(_, path) failed e { path == name and e.reason is :missing }
      :other => any io.Folder.read(_, path) failed e {
        path == name and e.reason is :link | :is_folder | :not_file | :not_folder
      }
    }
  }

  bytes = @folder.read(name) catch e {
    if e.reason is :missing { return :absent }
    if e.reason is :link | :is_folder | :not_file | :not_folder { return :other }
    fail e
  }

  content_of(bytes)
}

// Returns whether a name that the technician gave is that of a regular file inside the folder.
pub fn Store.has_file(self, name: Str) -> Bool {
  found = @folder.stat(name) catch io.Error { reason: :invalid | :link, .. } { none }
  found?.kind is some(:file)
}

// Returns what a step's slot holds now. A power cut during a move can leave the file under both its
// names, and it then counts as being at the live one only.
pub fn Store.slot_content(self, folder: Number, step: Step) -> Content {
  claim if succeeds {
    Store.content(_, slot_name(folder, step.entry.name)) returned result
      or (result is :absent
        and step.is_move()
        and Store.is_second_name(
          _,
          slot_name(folder, step.entry.name),
          step.entry.name,
        ) returned true)
  }

  slot = slot_name(folder, step.entry.name)
  if step.is_move() and @is_second_name(slot, step.entry.name) { :absent } else { @content(slot) }
}

fn Store.is_second_name(self, slot: Str, name: Str) -> Bool {
  claim if succeeds and result {
    any io.Folder.stat(_, slot_path) returned some(at_slot) {
      slot_path == slot and any io.Folder.stat(_, live_path) returned some(at_name) {
        live_path == name and at_name.is_same_file(at_slot)
      }
    }
  }

  in_slot = @folder.stat(slot) else return false
  live = @folder.stat(name) catch io.Error { reason: :link, .. } { none }
  live is some(file) and file.is_same_file(in_slot)
}

// Durably saves these live files, and `source`'s version of each that's `replaced`. The others are
// to be removed. The last change's copies stay where they are until `adopt_copies`.
pub fn Store.save_copies(
  self,
  source: io.Folder,
  names: [Text],
  replaced: Set<Text>,
) -> List<Entry> {
  claim before io.Folder.rename(_, from, to) {
    (from == draft_folder and to == pending_folder) or sets_aside(from, to)
  }

  claim if succeeds {
    result.map(entry => entry.name) == names and every entry in result {
      if replaced.has(entry.name) {
        Store.draft_copies(_, _, entry.name) returned entry and entry.replacement is :file(_)
      } else {
        Store.draft_removal(_, entry.name) returned entry
      }
    }
  }

  // Configurations hold passwords, and a copy isn't protected by the folder that its original is
  // in.
  @folder.make_folders(state_folder, mode: 0o700)
  @start_draft()
  for version in Version.all {
    @hand_over_folders(draft_name(version.name), names, source, "")
  }

  entries = names.map(name => {
    if replaced.has(name) { @draft_copies(source, name) } else { @draft_removal(name) }
  })

  @make_draft_pending()
  entries
}

// Does the same for the change that takes the files of `undone` back, from what they were `found`
// to hold.
pub fn Store.save_reversal(
  self,
  undone: Journal,
  is_latest: Bool,
  found: [Finding],
) -> List<Entry> {
  claim before io.Folder.rename(_, from, to) {
    (from == draft_folder and to == pending_folder) or sets_aside(from, to)
  }

  claim if succeeds {
    result.size == found.size and every i in 0..result.size { reverses(result[i], found[i]) }
  }

  copies = if is_latest { copy saved_folder } else { past_copies(undone.change) }
  @start_draft()
  names = found.map(file => file.entry.name)
  for version in Version.all {
    @hand_over_folders(draft_name(version.name), names, @folder, "{copies}/old")
  }

  entries = found.map(file => @draft_reversal(undone, copies, file))
  @make_draft_pending()
  entries
}

fn Store.make_draft_pending(self) {
  @folder.sync_tree(draft_folder)
  @clear(pending_folder, durable: true)
  @folder.rename(draft_folder, pending_folder)
}

// Puts the pending copies, if there are any, in place of the `previous` change's, which go to
// history. If it isn't in history, they're moved away before they're removed, so that saved/ never
// holds just a part of a set.
pub fn Store.adopt_copies(self, previous: Number?) {
  if not @folder.exists(pending_folder) { return }
  @clear(draft_folder, durable: false)
  if previous is some(number) {
    @make_past_folder(number)
    if @folder.exists(saved_folder) { @folder.rename(saved_folder, past_copies(number)) }
    @folder.sync(past_folder(number))  // A run that was killed may have moved them.
  } else if @folder.exists(saved_folder) {
    @folder.rename(saved_folder, draft_folder)
  }

  @folder.rename(pending_folder, saved_folder)
  @clear(draft_folder, durable: false)
}

fn Store.draft_copies(self, source: io.Folder, name: Str) -> Entry {
  // The entry has the digests of the bytes that were read from each folder, and then copied.
  claim if succeeds {
    result.name == name
      and result.replacement is :file(_)
      and was_read(source, name, result.replacement)
      and was_drafted(copy_name(draft_folder, :new, name), result.replacement)
      and was_read(@folder, name, result.original)
      and was_drafted(copy_name(draft_folder, :old, name), result.original)
  }

  replacement = source.read(name)
  new_copy = copy_name(draft_folder, :new, name)
  if @content(name) is :other { fail NotAFile { path: @folder.name_of(name) } }

  original = @read_regular(name) else {
    file = @write_draft(new_copy, replacement)
    @hand_over_copy(file, source, name)
    file.close()
    added_mode = (mode_in(source, name) & 0o777) | 0o400
    @set_draft_mode(new_copy, added_mode)
    folder_modes = @copy_folder_modes(source, name)
    return Entry {
      name,
      original: :absent,
      replacement: content_of(replacement),
      folder_modes,
      added_mode,
    }
  }

  access = @access(name)
  _ = @write_copy(copy_name(draft_folder, :old, name), original, name, access, like: name)
  _ = @write_copy(new_copy, replacement, name, access, like: name)
  Entry { name, original: content_of(original), replacement: content_of(replacement), access }
}

fn Store.draft_removal(self, name: Str) -> Entry {
  claim if succeeds {
    result.name == name
      and result.replacement is :absent
      and was_read(@folder, name, result.original)
      and was_drafted(copy_name(draft_folder, :old, name), result.original)
  }

  original = @read_regular(name) else fail NotAFile { path: @path_of(name) }
  _ = @write_copy(copy_name(draft_folder, :old, name), original, name, @access(name), like: name)
  @removal_entry(name, content_of(original))
}

fn Store.removal_entry(self, name: Str, original: Content) -> Entry {
  if original is :absent { return Entry { name, original, replacement: :absent } }
  folder_modes = folders_above(name).map(folder => mode_in(@folder, folder))
  Entry { name, original, replacement: :absent, access: @access(name), folder_modes }
}

spec fn reverses(entry: Entry, file: Finding) -> Bool {
  entry.name == file.entry.name
    and entry.original == file.live
    and entry.replacement == file.entry.original
}

fn Store.draft_reversal(self, undone: Journal, copies: Str, file: Finding) -> Entry {
  claim if succeeds { reverses(result, file) }
  claim if succeeds {
    was_read(@folder, result.name, result.original)
      and was_drafted(copy_name(draft_folder, :old, result.name), result.original)
      and was_drafted(copy_name(draft_folder, :new, result.name), result.replacement)
  }

  name = file.entry.name
  live = @read_regular(name)
  original: Content = if live is some(bytes) { content_of(bytes) } else { :absent }
  if original != file.live { fail LaterEdits { change: undone.change, names: [name] } }
  if live is some(bytes) {
    _ = @write_copy(copy_name(draft_folder, :old, name), bytes, name, @access(name), like: name)
  }

  replacement = file.entry.original
  if replacement is :absent { return @removal_entry(name, original) }

  // A file that holds its old bytes already doesn't need its copy.
  old_copy = copy_name(copies, :old, name)
  restored = match take live {
    some(bytes) if original == replacement => bytes
    else => @read_copy(old_copy)
  }

  if content_of(restored) != replacement { fail @damaged(old_copy) }
  new_copy = copy_name(draft_folder, :new, name)
  if original is not :absent {
    access = @access(name)
    _ = @write_copy(new_copy, restored, name, access, like: name)
    return Entry { name, original, replacement, access }
  }

  // An older journal noted no access, so the file is then added with its copy's mode.
  access = undone.removals.get(name)?.access else file.entry.access
  due = copy access else @access(old_copy)
  _ = @write_copy(new_copy, restored, name, due, like: old_copy)
  added_mode = if access is none { due?.mode } else { none }
  Entry { name, original, replacement, access, folder_modes: file.entry.folder_modes, added_mode }
}

// Returns the modes of the folders above a replacement. Their copies get them too, for when the
// change is prepared again from there, unless .switchset is shared and others have to be able to
// remove them.
fn Store.copy_folder_modes(self, source: io.Folder, name: Str) -> List<Mode> {
  is_shared = (mode_in(@folder, state_folder) & 0o022) != 0
  var modes = List<Mode>()
  for folder in folders_above(name) {
    mode = mode_in(source, folder)
    its_copy = copy_name(draft_folder, :new, folder)
    if not is_shared and not @is_withheld(its_copy) { @set_draft_mode(its_copy, mode | 0o700) }

    modes.push(mode)
  }

  modes
}

fn mode_in(folder: io.Folder, name: Str) -> Mode {
  found = file_details.metadata_in(folder, name) else fail folder.error(name, :missing)
  found.mode
}

spec fn was_read(folder: io.Folder, name: Str, content: Content) -> Bool {
  if content is :absent {
    any io.Folder.read(from, path) failed e {
      from.name_of(path) == folder.name_of(name) and e.reason is :missing
    }
  } else {
    any io.Folder.read(from, path) returned bytes {
      from.name_of(path) == folder.name_of(name) and content_of(bytes) == content
    }
  }
}

spec fn was_drafted(name: Str, content: Content) -> Bool {
  content is :absent
    or any Store.write_draft(_, at, bytes) returned _ {
      at == name and content_of(bytes) == content
    }
}

// Fails if a swap of one of these files is bound to, which would strand a commit halfway.
pub fn Store.check_swappable(self, names: [Text]) {
  disk_can_swap = @try_swap()
  for name in names {
    found: Obstacle? = if disk_can_swap { @obstacle(name) } else { :no_swaps }
    if found is some(obstacle) { fail Blocked { path: @folder.name_of(name), obstacle } }
  }
}

fn Store.try_swap(self) -> Bool {
  claim before io.Folder.swap(_, from, to) {
    from == ".switchset/draft/a" and to == ".switchset/draft/b"
  }

  @start_draft()
  for name in ["a", "b"] {
    @folder.make_folders("{draft_folder}/{name}", durable: false)
  }

  @folder.swap("{draft_folder}/a", "{draft_folder}/b", durable: false)
}

fn Store.obstacle(self, name: Str) -> Obstacle? {
  // Missing folders will be made in the deepest one that exists.
  parent = @deepest_folder(name) else return :no_folder
  if @folder.stat(parent)?.device != @folder.stat(state_folder)?.device { return :other_disk }
  if FileInfo.check_access(@path.inside(parent) else @path, :write) is :failed(reason) {
    if reason is :denied | :read_only { return :protected }
    fail @folder.error(parent, reason)
  }

  if @folder.is_open_for_writing(name) == true { return :being_written }
  none
}

// Returns the deepest folder above a name that exists, or none if something else is in one's place.
fn Store.deepest_folder(self, name: Str) -> Text? {
  var parent = ""
  for next in folders_above(name) {
    stat = @folder.stat(next) else break
    if stat.kind is not :folder { return none }
    parent = next
  }

  parent
}

// Durably fills a new swap folder with one version of these files, and returns its number, which is
// `lowest` or above. It makes none if one of the `guarded` files would lose a group that matters.
pub fn Store.fill_slots(
  self,
  entries: [Entry],
  version: Version,
  creator: Creator,
  removals: Removals,
  guarded: [Entry],
  lowest: Number,
) -> Number {
  claim before io.Folder.rename_new(_, from, _) {
    from == draft_folder and last Store.draft_slots(_, entries, version) returned _
  }

  claim if succeeds {
    io.Folder.rename_new(_, draft_folder, swap_folder(result), durable: true) returned _
  }

  @draft_slots(entries, version, creator, removals)
  lost = guarded.filter_map(entry => @lost_group(entry, creator, removals))
  if not lost.is_empty() { fail Lockout { files: lost } }

  @make_lasting_folder(swaps_folder)
  number = max(@next_swap_number(), lowest)
  @folder.rename_new(draft_folder, swap_folder(number))
  number
}

// Returns the swap folders' numbers, lowest first.
fn Store.swap_numbers(self) -> List<Number> {
  names = @folder.list_names(swaps_folder) catch io.Error { reason: :missing, .. } { [] }
  names.filter_map(name => swap_number(name)).sorted()
}

// The same, once a power cut can't bring back a folder that a killed run had deleted.
pub fn Store.synced_swap_numbers(self) -> List<Number> {
  @folder.sync(swaps_folder)
  @swap_numbers()
}

fn Store.next_swap_number(self) -> Number {
  highest = @swap_numbers().last() else return 1
  highest.checked_add(1) else panic("swap_number leaves room for one more")
}

// Returns a number above every swap folder's, even one that a power cut would have brought back.
pub fn Store.unused_swap_number(self) -> Number {
  number = @next_swap_number()
  @folder.sync(swaps_folder)
  number
}

// Only the system knows which groups this user can give a file, so this looks at the draft.
fn Store.lost_group(self, entry: Entry, creator: Creator, removals: Removals) -> LostGroup? {
  drafted = try @access_of_copy(draft_name(entry.name), entry.name)
  due = try @due_access(entry, creator, removals)
  if not due.loses_group(drafted) { return none }
  LostGroup { path: @path_of(entry.name), group: due.group }
}

// Returns whether a file's slot holds a regular file without the access that it's due.
pub fn Store.permissions_differ(self, folder: Number, name: Str, due: Access) -> Bool {
  in_slot = @access_of_copy(slot_name(folder, name), name) else return false
  not due.is_like(in_slot)
}

pub fn Store.dues(self, entries: [Entry], creator: Creator, removals: Removals) -> Dues {
  var dues = Dues()
  for entry in entries {
    if @due_access(entry, creator, removals) is some(due) { dues[entry.name] = due }
  }

  dues
}

// Returns the access that a file should have once it's swapped in. That's the live file's, or what
// that had if it has gone, or what an added one would get if it were created in its place.
pub fn Store.due_access(self, entry: Entry, creator: Creator, removals: Removals) -> Access? {
  if @access(entry.name) is some(live) { return live }
  if removals.get(entry.name) is some(removal) { return removal.access }
  if entry.original is not :absent or entry.access is not none { return entry.access }
  mode = try (entry.added_mode else @access(copy_name(saved_folder, :new, entry.name))?.mode)
  inheritance = try @inheritance(entry.name)
  inheritance.new_access(creator, mode)
}

// Brings the removals from before this intent up to date with the swaps that it has made.
pub fn Store.removals_after(self, intent: Intent, take removals: Removals) -> Removals {
  for step in intent.steps {
    if step.entry.replacement is not :absent { continue }
    name = step.entry.name
    has_moved = @slot_content(intent.folder, step) != step.incoming
    if intent.target is :old and has_moved { _ = removals.swap_remove(name) }

    in_slot = @access(slot_name(intent.folder, name)) else continue
    if intent.target is :new and has_moved and not removals.has(name) {
      removals[name] = Removal { folder: intent.folder, access: in_slot }
    } else if intent.target is :old and edit removals.get(name) is some(removal) {
      // `reclaim` may have brought it here.
      if not removal.access.changes_hands(in_slot) { removal.folder = intent.folder }
    }
  }

  removals
}

// Has a removed file itself wait in its slot for the way back, if this user couldn't give the fresh
// copy there its access. The two hold the same bytes, so the step's progress doesn't change.
pub fn Store.reclaim(self, folder: Number, step: Step, removal: Removal) {
  claim before io.Folder.swap(_, from, to) {
    from == slot_name(removal.folder, step.entry.name)
      and to == slot_name(folder, step.entry.name)
      and last Store.content(_, from) returned step.incoming
  }

  removed = slot_name(removal.folder, step.entry.name)
  slot = slot_name(folder, step.entry.name)
  if removal.access.is_like(@access(slot)) { return }
  if @content(removed) != step.incoming { return }
  @restore_mode(removal.folder, step.entry.name, removal.access)
  if not removal.access.is_like(@access(removed)) { return }
  if not @folder.swap(removed, slot) { fail @folder.error(step.entry.name, :unsupported) }
}

// Durably gives a slot its due mode, without set-ID and sticky bits, if it has its due owner and
// group and this user may. A fresh copy might not be able to have those.
pub fn Store.restore_mode(self, folder: Number, name: Str, due: Access) {
  claim before file_details.set_metadata(_, path) { path == slot_name(folder, name) }

  slot = slot_name(folder, name)
  found = @access_of_copy(slot, name) else return
  if due.changes_hands(found) { return }
  if found.mode != due.plain().mode {
    file_details.set_metadata(@folder, slot, mode: due.plain().mode) catch e {
      if e.reason is :denied { return }
      fail @folder.error(name, e.reason)
    }
  }

  @folder.sync(slot)  // A run that was killed may have changed it.
}

// Returns what's handed down to a new file or folder of that name, or none if there can't be one.
fn Store.inheritance(self, name: Str) -> Inheritance? {
  parent = try @deepest_folder(name)
  if parent.is_empty() {
    inheritance_in(@folder)
  } else {
    inheritance_in(@folder.subfolder(parent))
  }
}

fn inheritance_in(folder: io.Folder) -> Inheritance {
  found = file_details.metadata_of(folder)
  Inheritance {
    group: if (found.mode & 0o2000) != 0 { found.group } else { none },
    default_acl: rights.default_acl(folder),
  }
}

// Returns none unless there's a regular file of that name.
pub fn Store.access(self, name: Str) -> Access? { access_in(@folder, name) }

fn access_in(folder: io.Folder, name: Str) -> Access? {
  found = try (file_details.metadata_in(folder, name) catch io.Error { reason: :link, .. } { none })
  if found.kind is not :file { return none }
  acl = if open_regular(folder, name) is some(file) {
    rights.acl(file.handle, file.name)
  } else {
    none
  }

  Access { mode: found.mode, user: found.user, group: found.group, acl }
}

// The same for a copy of the live file `name`, which is what a failure names.
pub fn Store.access_of_copy(self, at: Str, name: Str) -> Access? {
  @access(at) catch e { fail @folder.error(name, e.reason) }
}

// Returns none if it's no longer a regular file. Its next look names that.
fn open_regular(folder: io.Folder, name: Str) -> io.File? {
  folder.open(name) catch e {
    if e.reason is :missing | :link | :is_folder | :not_file | :not_folder { return none }
    fail e
  }
}

// Fills these files' slots again, each in one atomic call. It isn't durable until `sync_swaps`.
pub fn Store.refill_slots(
  self,
  folder: Number,
  entries: [Entry],
  version: Version,
  creator: Creator,
  removals: Removals,
) {
  claim before io.Folder.swap(_, from, to) {
    last Store.draft_slots(_, entries, version) returned _ and any entry in entries {
      from == draft_name(entry.name) and to == slot_name(folder, entry.name)
    }
  }

  @draft_slots(entries, version, creator, removals)
  for entry in entries {
    slot = slot_name(folder, entry.name)
    if not @folder.swap(draft_name(entry.name), slot, durable: false) {
      fail @folder.error(slot, :unsupported)
    }
  }
}

fn Store.draft_slots(
  self,
  entries: [Entry],
  version: Version,
  creator: Creator,
  removals: Removals,
) {
  // Nothing goes in a slot but bytes with the digest that was prepared for that file and version.
  claim before Store.write_draft(_, at, bytes) {
    any entry in entries {
      at == draft_name(entry.name) and content_of(bytes) == entry.content(version)
    }
  }

  claim if succeeds {
    every entry in entries { was_drafted(draft_name(entry.name), entry.content(version)) }
  }

  claim if succeeds {
    after Store.write_draft returned _ { io.Folder.sync_tree(_, draft_folder) returned _ }
  }

  @start_draft()
  names = entries.map(entry => entry.name)
  @hand_over_folders(draft_folder, names, @folder, "{saved_folder}/{version.name}")
  for entry in entries { @draft_slot(entry, version, creator, removals) }
  @folder.sync_tree(draft_folder)
}

fn Store.draft_slot(self, entry: Entry, version: Version, creator: Creator, removals: Removals) {
  slot = draft_name(entry.name)
  if entry.content(version) is :absent {
    return @folder.make_folders(parent_of(slot), durable: false)
  }

  saved = copy_name(saved_folder, version, entry.name)
  bytes = @read_regular(saved) else fail @damaged(saved)
  if content_of(bytes) != entry.content(version) { fail @damaged(saved) }

  // The live file's attributes may have changed since the copy was saved.
  live = @content(entry.name)
  like = if live is :file(_) { entry.name } else { saved }
  due = @due_access(entry, creator, removals) else @access(saved)
  lost = @write_copy(slot, bytes, entry.name, due, like)
  if live == entry.content(version) { return }
  for key in lost {
    io.print_error("switchset: {report.lost_attribute(@path_of(entry.name), key)}")
  }
}

fn Store.set_draft_mode(self, name: Str, mode: Mode) {
  file_details.set_metadata(@folder, name, mode: mode)
}

// Returns the folders that would have to be made for these files.
pub fn Store.missing_folders(self, names: [Text]) -> List<Text> {
  folders_above_any(names).filter(name => not @folder.exists(name))
}

data Parent { needed_by: Text, mode: Mode = 0o777 }

// Makes the folders that new files need. Each is durable before anything goes in it, or a power cut
// could take the folder away with the file after the file had left its slot.
pub fn Store.make_parents(self, intent: Intent) {
  var parents = Map<Text, Parent>()
  for step in intent.steps {
    if step.outgoing is not :absent or step.incoming is :absent { continue }
    for depth, name in folders_above(step.entry.name) {
      edit parent = parents.get_or_insert(name, Parent { needed_by: step.entry.name })
      if step.entry.folder_modes.get(depth) is some(noted) { parent.mode = noted }
    }
  }

  for name, parent in parents {
    if not @folder.exists(name) {
      @add_folder(name, parent.mode, creator_of(intent)) catch e {
        fail io.Error { ..e, path: "{@path_of(parent.needed_by)} (its folder can't be made)" }
      }
    }

    @folder.make_folders(name)  // This syncs it, whoever made it.
  }
}

// A folder is created in its place, so the system gives it its group and ACL. Its mode is set by
// the umask and not by a chmod, which drops the set-group-ID bit unless this user is in that group.
fn Store.add_folder(self, name: Str, mode: Mode, creator: Creator) {
  claim before io.Folder.rename_new(_, from, to) { from == beside(name) and to == name }

  // One that's for someone else only takes its name once it's theirs.
  own = this_creator()
  is_handed_over = own.user != creator.user or own.group != creator.group
  at = if is_handed_over { beside(name) } else { copy name }
  if is_handed_over { @drop_unnamed_folder(name) }
  path = @path.inside(at) else fail @folder.error(name, :invalid)
  _ = ProcessControl.umask(creator.umask & 0o077)
  file_details.make_folder(path, (mode & 0o1777) | 0o700, durable: false) catch e {
    _ = ProcessControl.umask(own.umask)
    if e.reason is :exists and not is_handed_over { return }
    fail @folder.error(name, e.reason)
  }

  _ = ProcessControl.umask(own.umask)
  @let_owner_in(at, creator)
  if not is_handed_over { return }
  group = @inheritance(name)?.group else creator.group
  _ = rights.try_chown(@folder.subfolder(at).handle, user: creator.user, group: group)
  @folder.sync(at)
  @folder.rename_new(at, name) catch e {
    @drop_unnamed_folder(name)
    if e.reason is not :exists { fail e }
  }
}

fn Store.drop_unnamed_folder(self, name: Str) {
  claim before io.Folder.remove_folder_if_empty(_, removed) { removed == beside(name) }

  found = @folder.stat(beside(name)) catch io.Error { reason: :link, .. } { none }
  if found?.kind is some(:folder) { _ = @folder.remove_folder_if_empty(beside(name)) }
}

// Finishes any added folder that a crash left as the system made it, or drops it if it has no name.
pub fn Store.finish_folders(self, intent: Intent) {
  for name in intent.missing_folders {
    @drop_unnamed_folder(name)
    @let_owner_in(name, creator_of(intent))
  }
}

// Gives an added folder's owner the rights that its parent's default ACL held back. If it has any
// others, then someone chose them.
fn Store.let_owner_in(self, name: Str, creator: Creator) {
  inheritance = @inheritance(name) else return
  given = inheritance.new_access(Creator { ..creator, umask: 0 }, 0o700).mode
  if given == 0o700 { return }
  found = file_details.metadata_in(@folder, name) else return
  if found.kind is not :folder or (found.mode & 0o700) != given { return }
  file_details.set_metadata(@folder, name, mode: found.mode | 0o700)
  @folder.sync(name)
}

// Makes the live file and its slot trade places, in one atomic call that destroys neither. It isn't
// durable until `sync_swaps`.
pub fn Store.swap(self, folder: Number, step: Step) {
  // It only moves that file and its slot, and in the direction that the step needs.
  claim before io.Folder.swap(_, from, to) {
    not step.is_move() and from == slot_name(folder, step.entry.name) and to == step.entry.name
  }

  claim before io.Folder.rename_new(_, from, to) {
    its_slot = slot_name(folder, step.entry.name)
    (step.outgoing is :absent and from == its_slot and to == step.entry.name)
      or (step.incoming is :absent and from == step.entry.name and to == its_slot)
  }

  claim before io.Folder.remove(_, removed) {
    last Store.is_second_name(_, removed, _) returned true
  }

  name = step.entry.name
  slot = slot_name(folder, name)
  {
    if step.outgoing is :absent {
      @folder.rename_new(slot, name, durable: false)
    } else if step.incoming is :absent {
      // The library only checks this for a swap. It mustn't stop an added file on the way back.
      if step.entry.replacement is :absent and @folder.is_open_for_writing(name) == true {
        fail io.Error {
          path: "{@path_of(name)} (a program has it open for writing)",
          reason: :busy,
        }
      }

      if @is_second_name(slot, name) { @folder.remove(slot) }
      @folder.rename_new(name, slot, durable: false)
    } else if not @folder.swap(slot, name, durable: false) {
      fail @folder.error(name, :unsupported)
    }
  } catch e {
    // The library may blame the slot, which means nothing to the technician.
    has_note = e.path.starts_with("{@path_of(name)} (")
    fail if has_note { e } else { @folder.error(name, e.reason) }
  }
}

// Makes these live files durable as they are now. Whoever wrote one may never have synced it.
pub fn Store.sync_files(self, entries: [Entry]) {
  claim if succeeds {
    any file_changes.sync_reachable(_, paths) returned _ {
      every entry in entries { paths.has(entry.name) }
    }
  }

  names = entries.map(entry => entry.name)
  file_changes.sync_reachable(@folder, names)
  file_changes.sync_reachable(@folder, folders_above_any(names))
  @folder.sync()
}

// Makes every swap so far durable, including those of a run that was killed.
pub fn Store.sync_swaps(self, intent: Intent) {
  @sync_files(intent.steps.map(step => step.entry))
  slots = intent.steps.map(step => slot_name(intent.folder, step.entry.name))
  file_changes.sync_reachable(@folder, folders_above_any(slots))
}

fn Store.start_draft(self) {
  @clear(draft_folder, durable: false)
  if @first_user is some(owner) { return @make_folder_for(draft_folder, owner) }
  @folder.make_folders(draft_folder, durable: false)
}

// Writes a new file that's private to this user.
fn Store.write_draft(self, at: Str, bytes: [u8]) -> io.File {
  claim if succeeds {
    result.name == @folder.name_of(at)
      and last io.File.add(file, added) returned _
      and file.name == result.name
      and added == bytes
  }

  @folder.make_folders(parent_of(at), durable: false)
  file = @folder.create_new(at, replacing: none, mode: 0o600)
  file.add(bytes)
  file
}

// Writes a version of the live file `name`, with as much of its `due` access as this user can give,
// and the attributes of the file `like`. Returns the names of those that it couldn't be given.
fn Store.write_copy(self, at: Str, bytes: [u8], name: Str, due: Access?, like: Str) -> List<Text> {
  file = @write_draft(at, bytes)
  lost = @pass_on(file, due, like) catch e {
    fail io.Error { ..e, path: "{@path_of(name)} (its access can't be copied)" }
  }

  file.close()
  lost
}

fn Store.pass_on(self, file: io.File, due: Access?, like: Str) -> List<Text> {
  lost = if open_regular(@folder, like) is some(from) {
    rights.copy_attributes(from, file)
  } else {
    []
  }

  if due is some(access) and not rights.give(file.handle, file.name, access.plain()) {
    _ = rights.give(file.handle, file.name, access.without_group())
  }

  lost
}

fn Store.read_regular(self, name: Str) -> List<u8>? {
  @folder.read(name) catch io.Error { reason: :missing, .. } { none }
}

fn Store.read_copy(self, name: Str) -> List<u8> {
  @folder.read(name) catch e {
    if e.reason is :missing | :link | :is_folder | :not_file | :not_folder { fail @damaged(name) }
    fail e
  }
}

fn Store.damaged(self, name: Str) -> DamagedCopy { DamagedCopy { path: @path_of(name) } }

pub fn this_creator() -> Creator {
  // The umask can only be read by setting it.
  umask = ProcessControl.umask(0o777)
  _ = ProcessControl.umask(umask)
  Creator { user: Process.user(), group: Process.group(), umask }
}

pub fn creator_of(intent: Intent) -> Creator { intent.creator else this_creator() }
