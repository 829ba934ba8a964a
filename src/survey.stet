// Compares the files on disk with what the journal says they should hold. Nothing here writes.
import ./change { Content, Entry, Finding, Progress, Step }
import ./journal { Intent, Number, Phase }
import ./store { Store }

// Looks at each file of the change.
pub fn survey(store: Store, phase: Phase) -> List<Finding> {
  // No file is left out, and none passes as unedited unless it holds what the journal expects.
  claim if succeeds {
    match phase {
      :prepared(entries) => result.size == entries.size and every i in 0..result.size {
        result[i].entry == entries[i]
          and result[i].is_edited() == (result[i].live != entries[i].original)
      }
      :swapping(intent) => result.size == intent.steps.size and every i in 0..result.size {
        result[i].entry == intent.steps[i].entry and agrees(result[i], intent.steps[i])
      }
      :finished(intent) => result.size == intent.steps.size and every i in 0..result.size {
        result[i].entry == intent.steps[i].entry
          and (result[i].is_edited() or result[i].live == intent.steps[i].incoming)
      }
      :discarded => true
    }
  }

  // Each finding comes from this look at the disk, and during the swaps, at the file's slot too.
  claim if succeeds {
    every file in result { Store.content(_, file.entry.name) returned file.live }
  }

  claim if succeeds and phase is :swapping(intent) {
    every i in 0..result.size { follows_slot(result[i], intent.folder, intent.steps[i]) }
  }

  claim if succeeds and phase is :finished(intent) {
    every i in 0..result.size { watches_both(result[i], intent.folder, intent.steps[i]) }
  }

  match phase {
    :prepared(entries) => entries.map(entry => look_before_swap(store, entry))
    :swapping(intent) => intent.steps.map(step => look_at_step(store, intent, step))
    :finished(intent) => intent.steps.map(step => look_after_swap(store, intent, step))
    :discarded => []
  }
}

// Looks at the files of a change that ended with the new set, however long ago.
pub fn survey_since(store: Store, entries: [Entry]) -> List<Finding> {
  claim if succeeds {
    result.size == entries.size and every i in 0..result.size {
      result[i].entry == entries[i]
        and result[i].is_edited() == (result[i].live != entries[i].replacement)
    }
  }

  entries.map(entry => {
    live = store.content(entry.name)
    Finding { entry, live, progress: if live == entry.replacement { :done } else { :live_edited } }
  })
}

// Whether the latest look found every file holding the set that this phase reports.
pub spec fn was_seen_in_place(phase: Phase) -> Bool {
  last survey(_, _) returned seen and match phase {
    :prepared(entries) => seen.size == entries.size and every i in 0..seen.size {
      seen[i].entry == entries[i] and seen[i].live == entries[i].original
    }
    :finished(intent) => seen.size == intent.steps.size and every i in 0..seen.size {
      seen[i].entry == intent.steps[i].entry
        and seen[i].live == seen[i].entry.content(intent.target)
    }
    :swapping(_) => false
    :discarded => true
  }
}

spec fn agrees(file: Finding, step: Step) -> Bool {
  match file.progress {
    :waiting => file.live == step.outgoing
    :done => file.live == step.incoming
    :live_edited | :slot_edited => true
  }
}

// The finding's progress is what the live file and a read of the step's slot show together.
spec fn follows_slot(file: Finding, folder: Number, step: Step) -> Bool {
  any Store.slot_content(_, read_folder, read_step) returned slot {
    read_folder == folder and read_step == step and file.progress == step.progress(file.live, slot)
  }
}

// After its swap, a file counts as edited just if the live one has changed, or the displaced one is
// still in its slot and has changed.
spec fn watches_both(file: Finding, folder: Number, step: Step) -> Bool {
  any Store.slot_content(_, read_folder, read_step) returned slot {
    is_kept = step.outgoing is not :absent and slot is not :absent
    read_folder == folder
      and read_step == step
      and file.is_edited() == (file.live != step.incoming or (is_kept and slot != step.outgoing))
  }
}

pub fn look_at_step(store: Store, intent: Intent, step: Step) -> Finding {
  claim if succeeds { Store.content(_, step.entry.name) returned result.live }
  claim if succeeds {
    result.entry == step.entry and follows_slot(result, intent.folder, step)
  }

  live = store.content(step.entry.name)
  slot = store.slot_content(intent.folder, step)
  Finding { entry: step.entry, live, progress: step.progress(live, slot) }
}

fn look_before_swap(store: Store, entry: Entry) -> Finding {
  claim if succeeds { Store.content(_, entry.name) returned result.live }

  live = store.content(entry.name)
  Finding { entry, live, progress: if live == entry.original { :waiting } else { :live_edited } }
}

// A program that had the file open can still write to it in its slot. Deleting the slot is no edit.
fn look_after_swap(store: Store, intent: Intent, step: Step) -> Finding {
  claim if succeeds { Store.content(_, step.entry.name) returned result.live }
  claim if succeeds {
    result.entry == step.entry and watches_both(result, intent.folder, step)
  }

  live = store.content(step.entry.name)
  slot = store.slot_content(intent.folder, step)
  displaced = if slot is :absent or step.outgoing is :absent { step.outgoing } else { slot }
  progress: Progress = if displaced != step.outgoing {
    :slot_edited
  } else if live != step.incoming {
    :live_edited
  } else {
    :done
  }

  Finding { entry: step.entry, live, progress }
}
