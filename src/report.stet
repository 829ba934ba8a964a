// What the technician reads.
import printf
import ./access { Access }
import ./change { Entry, Finding }
import ./engine { Conflict, Ending, Refusal }
import ./journal { Journal, Number, Phase }
import ./layout { slot_name, swap_folder }
import ./pruning
import ./store { Blocked, LaterEdits, Lockout }

pub const no_change = "no change has been prepared\n"
const resolve_hint = "To set the edits aside, run resolve old or resolve new with these names."

pub fn prepared(number: Number, entries: [Entry]) -> Text {
  "change {number}: prepared\n{file_list(entries)}"
}

fn file_list(entries: [Entry]) -> Text {
  var text = ""
  for entry in entries { text.add("  {action(entry)} {shown(entry.name)}\n") }
  text
}

fn action(entry: Entry) -> Str {
  if entry.original == entry.replacement {
    "keep"
  } else if entry.original is :absent {
    "add"
  } else if entry.replacement is :absent {
    "remove"
  } else {
    "replace"
  }
}

pub fn discarded(number: Number) -> Text { "change {number}: discarded\n" }

// Says which set is in place.
pub fn outcome(record: Journal) -> Text {
  match record.phase {
    :prepared(_) => "change {record.change}: the old set is in place\n  it's still prepared\n"
    :swapping(_) => panic("an operation only succeeds once its swaps have finished")
    :finished(intent) => {
      "change {record.change}: the {intent.target.name} set is in place\n"
        + "  the files that it displaced are in {swap_folder(intent.folder)}\n"
    }
    :discarded => discarded(record.change)
  }
}

pub fn ended(ending: Ending) -> Text {
  var text = outcome(ending.record)
  setback = ending.setback else return text
  text.add("  the new set couldn't be finished: {shown(setback.cause.unquoted())}\n")
  if setback.abandoned.steps.any(step => step.displaces_edit()) {
    text.add("  an edit that was set aside may be in {swap_folder(setback.abandoned.folder)}\n")
  }

  text
}

pub fn blocked(file: Blocked) -> Text { "{shown(file.path)}: {file.obstacle.reason}" }

pub fn damaged(path: Str) -> Text { "{shown(path)}: missing or damaged" }

pub fn unchanged(reason: Str) -> Text { "{reason}\nThis commit changed no configuration file." }

pub fn may_be_mixed(reason: Str) -> Text {
  "{reason}\nThe set may be mixed. Fix the cause and run recover, or go back with resolve old."
}

pub fn conflict(found: Conflict) -> Text {
  var text = "change {found.record.change}: refused, because of edits since it was prepared\n"
  for file in found.edited {
    text.add("  edited {shown(file.entry.name)}")
    if file.progress is :slot_edited
        and found.record.phase is :swapping(intent) | :finished(intent) {
      text.add(" (see {shown(slot_name(intent.folder, file.entry.name))})")
    }

    text.add("\n")
  }

  text + match found.record.phase {
    :prepared(_) => {
      "Nothing has been swapped. To keep the edits, run discard and prepare again.\n{resolve_hint}"
    }
    :swapping(_) => {
      "The folder may hold a mix of old and new files, which status lists.\n{resolve_hint}"
    }
    :finished(intent) => {
      "The change had ended with the {intent.target.name} set. To accept the edits, run discard."
    }
    :discarded => panic("a discarded change has no files")
  }
}

pub fn later_edits(found: LaterEdits) -> Text {
  var text = "change {found.change}: its undo is refused, because of edits since it ended\n"
  for name in found.names { text.add("  edited {shown(name)}\n") }
  text + "Nothing has been prepared. To undo the edits too, run undo again and add these names."
}

pub fn lockout(found: Lockout) -> Text {
  var text = "refused, because these files would lose a group that matters\n"
  for file in found.files {
    text.add("  {shown(file.path)}: it needs group {file.group}\n")
  }

  text + "The change is still prepared. Run this again as a member of each group, or as root."
}

pub fn other_access(path: Str, due: Access, given: Access) -> Text {
  "{shown(path)}: its swap gives it "
    + if due.changes_hands(given) {
      "owner:group {given.user}:{given.group} in place of {due.user}:{due.group}"
    } else if due.plain().mode != given.plain().mode {
      "mode {given.mode.to_radix(8, 3)} in place of {due.mode.to_radix(8, 3)}"
    } else {
      "a different ACL"
    }
}

pub fn lost_attribute(path: Str, key: Str) -> Text {
  "{shown(path)}: its swap takes away its attribute {shown(key)}"
}

fn standing(phase: Phase) -> Text {
  match phase {
    :prepared(_) => "prepared"
    :swapping(intent) => "interrupted on its way to the {intent.target.name} set"
    :finished(intent) => "ended with the {intent.target.name} set"
    :discarded => "discarded"
  }
}

// A discard doesn't hide how a change had ended.
pub fn history_line(record: Journal, is_pruned: Bool) -> Text {
  reached = record.reached()
  phase = if reached is :finished(_) { reached } else { record.phase }
  note = if record.undoes is some(undone) { " (undoes change {undone})" } else { "" }
  mark = if is_pruned { " (pruned)" } else { "" }
  "change {record.change}: {standing(phase)}{note}{mark}\n"
}

pub fn history_of(record: Journal, is_pruned: Bool) -> Text {
  history_line(record, is_pruned) + file_list(record.listed())
}

pub fn pruned(done: pruning.Outcome) -> Text {
  if done.newly_pruned.is_empty() and done.failures.is_empty() { return "nothing to prune\n" }
  done.newly_pruned.map(number => "change {number}: pruned\n").join("")
}

pub fn kept_edit(path: Str) -> Text {
  "{shown(path)}: kept, since it may be an edit. Delete it yourself if nobody needs it."
}

pub fn status(record: Journal, files: [Finding]) -> Text {
  var text = "change {record.change}: {standing(record.phase)}\n"
  for file in files { text.add("  {state(file)} {shown(file.entry.name)}\n") }
  text
}

fn state(file: Finding) -> Str {
  if file.is_edited() { return "edited" }
  match (file.live == file.entry.original, file.live == file.entry.replacement) {
    (true, true) => "same"
    (true, false) => "old"
    (false, true) => "new"
    (false, false) => "edited"
  }
}

pub fn refused(refusal: Refusal) -> Text {
  match refusal {
    :nothing_prepared => "no change is prepared"
    :already_prepared(number) => "change {number} is already prepared: commit or discard it first"
    :unfinished(number) => "change {number} was interrupted: run recover first"
    :no_replacements => "the folder of replacements has no files"
    :reserved_name(path) => "{shown(path)}: that name is reserved for the engine's own files"
    :removed_and_replaced(name) => "{shown(name)}: it can't be both removed and replaced"
    :not_in_change(name) => "{shown(name)}: the change has no file of that name"
    :unknown_change(number) => "history has no change {number}"
    :not_undoable(number) => "change {number} didn't end with the new set"
    :pruned(number) => "change {number} was pruned, so it can't be undone"
    :latest_change(number) => "change {number} is the latest, so it can't be pruned"
  }
}

// A file's name mustn't be able to pass for another line of the report.
pub fn shown(name: Str) -> Text { printf.replace_control_chars(name) }
