// Compares the files on disk with what the journal says they should hold. Nothing here writes.
import ./change { Content, Entry, Finding, Progress, Step }
import ./journal { Intent, Phase }
import ./store { Store }

// Looks at each file of the change.
pub fn survey(store: Store, phase: Phase) -> List<Finding> {
  match phase {
    :prepared(entries) => entries.map(entry => look_at_rest(store, entry, entry.original, :waiting))
    :swapping(intent) => intent.steps.map(step => look_at_step(store, intent, step))
    :finished(intent) => {
      intent.steps.map(step => look_at_rest(store, step.entry, step.incoming, :done))
    }
    :discarded => []
  }
}

pub fn look_at_step(store: Store, intent: Intent, step: Step) -> Finding {
  live = store.content(step.entry.name)
  slot = store.slot_content(intent.folder, step)
  Finding { entry: step.entry, live, progress: step.progress(live, slot) }
}

// Before and after the swaps, there's only one thing that a file may hold.
fn look_at_rest(store: Store, entry: Entry, expected: Content, unedited: Progress) -> Finding {
  live = store.content(entry.name)
  Finding { entry, live, progress: if live == expected { unedited } else { :live_edited } }
}
