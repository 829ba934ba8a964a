// Moves the live files, and makes that durable.
part of store

// Why a file can't be swapped.
pub table Obstacle | reason: Str {
  no_swaps         | "its disk can't swap two files atomically"
  other_disk       | "it isn't on the same disk as .switchset"
  no_folder        | "a link or a file is in the place of its folder"
  protected        | "its folder can't be written"
  being_written    | "another program has it open for writing"
}

pub data Blocked { path: Text, obstacle: Obstacle }

// Fails if a swap of one of these files is bound to, which would strand a commit halfway.
pub fn Store.check_swappable(self, names: [Text]) {
  disk_can_swap = @try_swap()
  for name in names {
    found: Obstacle? = if disk_can_swap { @obstacle(name) } else { :no_swaps }
    if found is some(obstacle) { fail Blocked { path: @folder.name_of(name), obstacle } }
  }
}

fn Store.try_swap(self) -> Bool {
  claim before io.Folder.swap(_, from, to) {
    from == ".switchset/draft/a" and to == ".switchset/draft/b"
  }

  @start_draft()
  for name in ["a", "b"] {
    @folder.make_folders("{draft_folder}/{name}", durable: false)
  }

  @folder.swap("{draft_folder}/a", "{draft_folder}/b", durable: false)
}

fn Store.obstacle(self, name: Str) -> Obstacle? {
  // Missing folders will be made in the deepest one that exists.
  parent = @deepest_folder(name) else return :no_folder
  if @folder.stat(parent)?.device != @folder.stat(state_folder)?.device { return :other_disk }
  if FileInfo.check_access(@path.inside(parent) else @path, :write) is :failed(reason) {
    if reason is :denied | :read_only { return :protected }
    fail @folder.error(parent, reason)
  }

  if @folder.is_open_for_writing(name) == true { return :being_written }
  none
}

// Makes the live file and its slot trade places, in one atomic call that destroys neither. It isn't
// durable until `sync_swaps`.
pub fn Store.swap(self, folder: Number, step: Step) {
  // It only moves that file and its slot, and in the direction that the step needs.
  claim before io.Folder.swap(_, from, to) {
    not step.is_move() and from == slot_name(folder, step.entry.name) and to == step.entry.name
  }

  claim before io.Folder.rename_new(_, from, to) {
    its_slot = slot_name(folder, step.entry.name)
    (step.outgoing is :absent and from == its_slot and to == step.entry.name)
      or (step.incoming is :absent and from == step.entry.name and to == its_slot)
  }

  claim before io.Folder.remove(_, removed) {
    last Store.is_second_name(_, removed, _) returned true
  }

  name = step.entry.name
  slot = slot_name(folder, name)
  {
    if step.outgoing is :absent {
      @folder.rename_new(slot, name, durable: false)
    } else if step.incoming is :absent {
      // The library only checks this for a swap. It mustn't stop an added file on the way back.
      if step.entry.replacement is :absent and @folder.is_open_for_writing(name) == true {
        fail @held_open(name)
      }

      if @is_second_name(slot, name) { @folder.remove(slot) }
      @folder.rename_new(name, slot, durable: false)
    } else if not @folder.swap(slot, name, durable: false) {
      fail @folder.error(name, :unsupported)
    }
  } catch e {
    // Any other failure may blame the slot, which means nothing to the technician.
    fail if e == @held_open(name) { e } else { @folder.error(name, e.reason) }
  }
}

// How the library's swap fails at a live file that's open for writing, and so how a removal does.
fn Store.held_open(self, name: Str) -> io.Error {
  io.Error { path: "{@path_of(name)} (a program has it open for writing)", reason: :busy }
}

// Makes these live files durable as they are now. Whoever wrote one may never have synced it.
pub fn Store.sync_files(self, entries: [Entry]) {
  claim if succeeds {
    any file_changes.sync_reachable(_, paths) returned _ {
      every entry in entries { paths.has(entry.name) }
    }
  }

  names = entries.map(entry => entry.name)
  file_changes.sync_reachable(@folder, names)
  file_changes.sync_reachable(@folder, folders_above_any(names))
  @folder.sync()
}

// Makes every swap so far durable, including those of a run that was killed.
pub fn Store.sync_swaps(self, intent: Intent) {
  @sync_files(intent.steps.map(step => step.entry))
  slots = intent.steps.map(step => slot_name(intent.folder, step.entry.name))
  file_changes.sync_reachable(@folder, folders_above_any(slots))
}
