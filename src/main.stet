// switchset FOLDER COMMAND
//
// The command that drives the engine, and after it the rules that every run keeps.
import cli
import file_changes
import file_details
import io
import unix { FileControl, ProcessControl }
import ./change { Version }
import ./dues
import ./engine
import ./history
import ./journal { Intent, Journal }
import ./layout
import ./pruning
import ./report
import ./store { Store }
import ./survey

must only panic explicitly

// Replaces a folder's network configuration files as one set.
data Options {
  folder: cli.File,  // the folder of live configuration files
  command: Command,
}

type Command =
  // save a folder of replacements, and note the current files
  | prepare(replacements: cli.File, Prepare)
  | commit   // swap in the prepared replacements
  | recover  // after a crash, leave one whole set and say which
  // end with the old or new set, moving these files' edits aside
  | resolve(set: Version, files: List<Text>)
  | status                 // show the latest change and each of its files
  | discard                // drop the latest change, and leave the files as they are
  | history(number: Int?)  // list the changes, or one change's files
  // prepare to take a change back, along with any later edits of these files
  | undo(number: Int, files: List<Text>)
  | prune(number: Int)  // delete the copies and swap folders of this change and all earlier ones

data Prepare {
  remove: List<Text>,  // a live file to remove as part of the change
}

Options is cli.Cli { folder as "FOLDER", command as "COMMAND" }
Prepare is cli.Cli { remove as "--remove NAME" }

table Exit | code: u8 {
  done     | 0
  conflict | 1
  refused  | 2
  failed   | 3
}

// Returns what to print, so that the folder isn't locked while a slow reader takes it.
fn run(options: Options) -> (Text, Exit) {
  live = Store.open(options.folder.path())
  text = match options.command {
    :prepare(replacements, flags) => {
      (number, entries) = engine.prepare(live, replacements.path(), flags.remove)
      report.prepared(number, entries)
    }
    :commit => return answer_request(engine.commit(live))
    :recover => report.ended(engine.recover(live) else return (report.no_change, :done))
    :resolve(set, files) => return answer_request(engine.resolve(live, set, files))
    :status => {
      (record, files) = engine.inspect(live) else return (report.no_change, :done)
      report.status(record, files)
    }
    :discard => report.discarded(engine.discard(live))
    :history(none) => return list_history(live)
    :history(some(number)) => {
      record = history.find(live, live.load(), number)
      report.history_of(record, live.is_pruned(record.change))
    }
    :undo(change, files) => {
      (number, entries) = engine.undo(live, change, files)
      report.prepared(number, entries)
    }
    :prune(number) => return answer_prune(pruning.prune(live, number))
  }

  (text, :done)
}

// One damaged record doesn't hide the others.
fn list_history(live: Store) -> (Text, Exit) {
  latest = live.load() else return (report.no_change, :done)
  var text = ""
  damaged = history.each_change(live, latest, (record, is_pruned) => {
    text.add(report.history_line(record, is_pruned))
  })

  for file in damaged { io.print_error("switchset: {report.damaged(file.path)}") }
  (text, if damaged.is_empty() { :done } else { :failed })
}

fn answer_prune(outcome: pruning.Outcome) -> (Text, Exit) {
  for path in outcome.kept_edits { io.print_error("switchset: {report.kept_edit(path)}") }
  for e in outcome.failures { io.print_error("switchset: {report.shown(e.unquoted())}") }
  (report.pruned(outcome), if outcome.failures.is_empty() { :done } else { :failed })
}

// A whole set is all that `recover` is asked for, but `commit` and `resolve` are asked for one.
fn answer_request(ending: engine.Ending) -> (Text, Exit) {
  (report.ended(ending), if ending.setback is none { :done } else { :failed })
}

fn with_warning(command: Command, reason: Str) -> Text {
  if command is :commit | :recover | :resolve(_, _) { report.may_be_mixed(reason) } else { reason }
}

fn stop(exit: Exit, message: Str) -> u8 {
  io.print_error("switchset: {message}")
  exit.code
}

fn main() -> u8 {
  options = cli.read<Options>("switchset") catch e { return cli.report(e) }
  is_commit = options.command is :commit
  (output, exit) = run(options) catch failure {
    return match failure {
      engine.Conflict(conflict) => stop(:conflict, report.conflict(conflict))
      store.LaterEdits(edits) => stop(:conflict, report.later_edits(edits))
      engine.Refusal(refusal) => stop(:refused, report.refused(refusal))
      store.NotAFile(file) => stop(:refused, "{report.shown(file.path)}: not a regular file")
      store.Blocked(file) => stop(:refused, report.blocked(file))
      engine.StillInterrupted { file } => stop(:refused, report.may_be_mixed(report.blocked(file)))
      store.Lockout(lockout) => stop(:refused, report.lockout(lockout))
      store.DamagedJournal(file) => stop(:failed, report.damaged(file.path))
      store.DamagedCopy(file) if is_commit =>
        stop(:failed, report.unchanged(report.damaged(file.path)))
      store.DamagedCopy(file) => stop(:failed, report.damaged(file.path))
      io.Error(e) if is_commit => stop(:failed, report.unchanged(e.unquoted()))
      io.Error(e) | engine.Stuck { cause: e } =>
        stop(:failed, with_warning(options.command, e.unquoted()))
      store.Midway { reason } => stop(:failed, with_warning(options.command, reason))
    }
  }

  io.write_stdout(output) catch e { return stop(:failed, "the report was lost: {e}") }
  exit.code
}

// The rest of this file is the rules that hold for a whole run, which Stet only allows here. Each
// heading names the functions whose own claims complete its rules, and the `never uses` lines leave
// no way around those.

// ---- Changing the disk --------------------------------------------------------------------------

// These are the only ways in which the program changes the disk. Most can't destroy a file, and the
// sections below confine those that can, or that change who may use one.
claim never uses files except [
  files.read,
  io.Folder.open_to_edit,
  io.Folder.lock,
  io.Folder.make_folders,
  file_details.make_folder,
  io.Folder.create_new,
  io.File.add,
  io.File.sync,
  io.File.close,
  io.Folder.sync,
  io.Folder.sync_tree,
  file_changes.sync_reachable,
  io.Folder.swap,
  io.Folder.rename_new,
  io.Folder.rename,
  io.Folder.remove_tree,
  io.Folder.remove,
  io.Folder.remove_folder_if_empty,
  file_details.set_metadata,
  io.Folder.open_to_write,
  FileControl.set_attribute,
]

// ---- Swapping a live file -----------------------------------------------------------------------
// See engine.carry_out, engine.advance, engine.finish_or_undo and Store.swap.

// No live file moves unless this run has saved or loaded a journal of swaps for that swap folder.
claim before Store.swap(_, folder, _) {
  (any Store.save(_, record) returned _ { record.is_swapping_in(folder) })
    or (any Store.load(_) returned some(record) { record.is_swapping_in(folder) })
}

// Every swap is made inside `advance`, which looks at that file first, and so inside `carry_out`,
// which looks at them all. That's only reached through the try at going back from a stuck file.
claim never uses Store.swap except [engine.advance]
claim never uses engine.advance except [engine.carry_out]
claim never uses engine.carry_out except [engine.finish_or_undo]

// Any other swap stays inside .switchset, as each of these functions claims, and only displaces a
// slot that its caller found still waiting.
claim never uses io.Folder.swap except [
  Store.swap,
  Store.try_swap,
  Store.refill_slots,
  Store.reclaim,
]

claim never uses Store.refill_slots except [dues.renew_access]
claim never uses Store.reclaim except [engine.reclaim_removed]

// ---- Saving the journal -------------------------------------------------------------------------
// See engine.begin, engine.write_intent, Store.save, Store.archive and Store.save_record.

// Only the latest change's journal is saved, in its own place or in history.
claim never uses Store.save_record except [Store.save, Store.archive]
claim before Store.save_record(_, name) { is_journal(name) }

spec fn is_journal(name: Str) -> Bool {
  name == ".switchset/journal"
    or (last Store.load(_) returned some(latest) and name == layout.past_journal(latest.change))
}

// No intent journal gets around the check for edits in `begin`.
claim never uses Intent.new except [engine.write_intent]
claim never uses engine.write_intent except [engine.begin]
claim never uses engine.begin except [engine.commit, engine.resolve, engine.finish_or_undo]

// The journal only moves on from the one that this run found, and keeps the prepared digests.
claim before Store.save(_, record) {
  last Store.load(_) returned found and record.may_follow(found)
}

// History loses no change: one's journal is kept before the next one's takes its place.
claim before Store.save(_, record) {
  last Store.load(_) returned found
    and if found is some(earlier) {
      record.keeps_history(earlier)
        and (record.change == earlier.change or Store.archive(_, earlier) returned _)
    }
}

// An interrupted change is never dropped or prepared over, which could leave a mix for good.
claim before Store.save(_, record) {
  every Store.load(_) returned found {
    if found is some(earlier) and earlier.phase is :swapping(_) {
      record.change == earlier.change and record.phase is :swapping(_) | :finished(_)
    }
  }
}

// A journal only lists the copies that were just made, or the slots that were just filled with the
// version that it's headed for, or else it's the one that a recovery found, with its notes renewed.
claim before Store.save(_, record) {
  match record.phase {
    :prepared(entries) => if record.undoes is none {
      last Store.save_copies(_, _, _, _) returned entries
    } else {
      last Store.save_reversal(_, _, _, _) returned entries
    }
    :swapping(intent) => (last Store.fill_slots(_, entries, version) returned intent.folder
        and entries == record.entries()
        and version == intent.target)
      or renews_loaded(record)
    :finished(_) | :discarded => true
  }
}

// Only a run's first save may repeat the intent that it loaded, before it has moved a file or
// filled a new swap folder. All that may differ is what the journal notes of the files' access.
spec fn renews_loaded(record: Journal) -> Bool {
  Store.save never called
    and Store.swap never called
    and Store.fill_slots never called
    and last Store.load(_) returned some(found)
    and record == Journal { ..found, dues: record.dues, removals: record.removals }
}

// A journal never notes what a file holds unless that has been synced since it was read. Whoever
// wrote it may not have, and a power cut would then pass for an edit, or lose one.
claim before Store.save(_, record) {
  if record.phase is :prepared(_) | :swapping(_) {
    after Store.content(_, _) returned _ {
      any file_changes.sync_reachable(_, paths) returned _ {
        every entry in record.entries() { paths.has(entry.name) }
      }
    }
  }
}

// A change is only recorded as finished once its swaps are synced, and all were seen to be done.
claim before Store.save(_, record) {
  if record.phase is :finished(intent) {
    Store.sync_swaps(_, intent) returned _
      and last survey.survey(_, :swapping(intent)) returned seen
      and every file in seen { file.progress is :done }
  }
}

// ---- Saving copies, and filling slots -----------------------------------------------------------
// See Store.draft_copies, Store.draft_removal, Store.draft_reversal and Store.draft_slots.

// New copies are only made once the last change has ended, and the last change's are only given up
// once the journal says that the next is prepared.
claim before Store.save_copies(_, _, _, _) {
  last Store.load(_) returned found
    and if found is some(earlier) { earlier.phase is :finished(_) | :discarded }
}

claim before Store.save_reversal(_, _, _, _) {
  last Store.load(_) returned some(earlier) and earlier.phase is :finished(_) | :discarded
}

claim before Store.adopt_copies(_, previous) {
  if Store.save called {
    last Store.save(_, record) returned _
      and record.phase is :prepared(_)
      and previous == record.previous()
  } else {
    last Store.load(_) returned some(record)
      and record.phase is :prepared(_)
      and previous == record.previous()
  }
}

// Apart from a journal, bytes are only written to a new file in the draft.
claim before Store.write_draft(_, at) { at.starts_with(".switchset/draft/") }
claim never uses io.Folder.create_new except [Store.write_draft, Store.save_record]
claim never uses io.File.add except [Store.write_draft, Store.save_record]

claim never uses Store.write_draft except [
  Store.draft_copies,
  Store.draft_removal,
  Store.draft_reversal,
  Store.draft_slots,
]

// ---- Renaming -----------------------------------------------------------------------------------
// See Store.save_record, Store.clear, and each function that may use `rename_new`.

// A plain rename replaces what's in its way, so it only moves the engine's own files.
claim before io.Folder.rename(_, from, to) {
  (from == ".switchset/draft" and to == ".switchset/pending")
    or (from == ".switchset/pending" and to == ".switchset/saved")
    or (from == ".switchset/saved" and to == ".switchset/draft")
    or (from == ".switchset/saved" and to.starts_with(".switchset/history/"))
    or (from == layout.unfinished(to) and (is_journal(to) or is_unused(to)))
    or store.sets_aside(from, to)
}

spec fn is_unused(name: Str) -> Bool {
  name.starts_with(".switchset/") and last io.Folder.exists(_, name) returned false
}

claim never uses io.Folder.rename except [
  Store.save_copies,
  Store.save_reversal,
  Store.adopt_copies,
  Store.save_record,
  Store.make_lasting_folder,
  Store.clear,
]

// This kind replaces nothing, but can move a live file.
claim never uses io.Folder.rename_new except [Store.swap, Store.fill_slots, Store.add_folder_for]

// ---- Deleting -----------------------------------------------------------------------------------
// See pruning.prune, pruning.delete_copies, pruning.delete_slots, Store.swap and Store.clear.

// Only scratch is ever removed whole.
claim before io.Folder.remove_tree(_, name) {
  name == ".switchset/pending"
    or name == ".switchset/draft"
    or (name.starts_with(".switchset/") and name.ends_with(".switchset-new"))
}

// A swap only removes a file's second name. Any other removal is a prune's, and stays in its
// folders.
claim never uses io.Folder.remove except [Store.swap, Store.delete]
claim before io.Folder.remove(_, name) { is_prunable(name) }

claim never uses io.Folder.remove_folder_if_empty except [
  Store.delete_empty_folders,
  Store.drop_unnamed_folder,
]

claim before io.Folder.remove_folder_if_empty(_, name) {
  is_prunable(name) or name.ends_with(".switchset-new")
}

spec fn is_prunable(name: Str) -> Bool {
  name.starts_with(".switchset/history/") or name.starts_with(".switchset/swaps/")
}

// A prune only deletes inside these two functions, which say what may go. They only run inside
// `prune`, which says whose files those may be, and that the change has been marked first.
claim never uses Store.delete except [pruning.delete_copies, pruning.delete_slots]
claim never uses Store.delete_empty_folders except [pruning.delete_copies, pruning.delete_slots]
claim never uses pruning.delete_copies except [pruning.prune]
claim never uses pruning.delete_slots except [pruning.prune]

// The mark is the only file that's opened in place, and it's always a new one.
claim never uses Store.mark_pruned except [pruning.prune]

claim before io.Folder.open_to_write(_, name) {
  name.starts_with(".switchset/history/") and last io.Folder.exists(_, name) returned false
}

// ---- Giving access ------------------------------------------------------------------------------
// See Store.restore_mode. That a file has its due at its swap is claimed in engine.advance.

claim never uses file_details.set_metadata except [
  Store.pass_on,
  Store.save_record,
  Store.hand_over_copy,
  Store.make_folder_for,
  Store.set_draft_mode,
  Store.add_folder,
  Store.finish_folders,
  Store.restore_mode,
]

claim never uses FileControl.set_attribute except [
  Store.pass_on,
  Store.save_record,
  Store.hand_over_copy,
  Store.make_folder_for,
]

// A copy is only given its access through the handle that created it.
claim never uses Store.pass_on except [Store.write_copy]
claim never uses Store.restore_mode except [dues.renew_access, Store.reclaim]
claim before Store.make_folder_for(_, name, _) { name.starts_with(".switchset/") }
claim before Store.set_draft_mode(_, name, _) { name.starts_with(".switchset/draft/") }
claim never uses ProcessControl.umask except [store.this_creator, Store.create_folder]

// ---- Reporting ----------------------------------------------------------------------------------
// See engine.recover and survey.survey.

// A set is only said to be in place if the latest look found every file of the change holding it.
claim before report.outcome(record) { survey.was_seen_in_place(record.phase) }

// A run only says that it changed no file if it hasn't swapped one, or tried to save a journal.
claim before report.unchanged(_) { Store.swap never called and Store.save never called }
