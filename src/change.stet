// What a change is, and how to tell how far it has got. Nothing here touches the disk.
import codec
import sha256
import ./access { Access, Mode }

// A SHA-256 digest in hex, as sha256sum prints it.
pub type Digest = Text where it.size == 64

// What a name holds. `other` is anything but a regular file, such as a link or a folder.
pub type Content = absent | file(Digest) | other

pub fn digest_of(bytes: [u8]) -> Digest { codec.hex(sha256.sha256(bytes)) }

pub fn content_of(bytes: [u8]) -> Content { :file(digest_of(bytes)) }

// One of the two sets that a change can end in.
pub type Version = old | new

// One file of a change. Its name is relative to the configuration folder.
pub data Entry {
  name: Text,
  original: Content,
  replacement: Content,
  // The original's, which its saved copy may not have been able to keep, or what a file that an
  // undo brings back is due. Older journals lack it. dues.stet says when it counts.
  access: Access? = none,
  // The modes of the folders above an added file's replacement, or a removed file, top first.
  folder_modes: List<Mode> = [],
  // The mode that an added file is created with. Older journals leave that to its saved copy.
  added_mode: Mode? = none,
}

pub fn Entry.content(self, version: Version) -> Content {
  claim result == if version is :old { @original } else { @replacement }

  match version {
    :old => @original
    :new => @replacement
  }
}

// One planned swap. The incoming file waits in a slot, and then trades places with the live file in
// one atomic call, which leaves the outgoing file in the slot.
pub data Step { entry: Entry, outgoing: Content, incoming: Content }

// A step that adds or removes a file has nothing to trade it with, so it's a plain move.
pub fn Step.is_move(self) -> Bool { @outgoing is :absent or @incoming is :absent }

pub fn Step.displaces_edit(self) -> Bool {
  @outgoing is not :absent and @outgoing != @entry.original and @outgoing != @entry.replacement
}

pub type Progress =
  | waiting
  | done
  | live_edited  // The live file isn't what the engine found or put there.
  | slot_edited  // The swap caught an edit and moved it to the slot, or the slot is damaged.

// What a look at one file of a change found.
pub data Finding { entry: Entry, live: Content, progress: Progress }

pub fn Finding.is_edited(self) -> Bool {
  claim result == (@progress is not :waiting | :done)

  @progress is :live_edited | :slot_edited
}

// The live file alone can't show how far a step has got, since someone may have put the outgoing
// bytes back after the swap, or the incoming bytes there before it. The slot settles that.
pub fn Step.progress(self, live: Content, slot: Content) -> Progress {
  claim (result is :done) == (live == @incoming and slot == @outgoing)
  claim (result is :waiting) == (live == @outgoing and slot == @incoming and live != slot)
  claim (result is :slot_edited) == (slot != @outgoing and slot != @incoming)

  if slot == @outgoing {
    if live == @incoming { :done } else { :live_edited }
  } else if slot == @incoming {
    if live == @outgoing { :waiting } else { :live_edited }
  } else {
    :slot_edited
  }
}

// A crash comes before a swap or after it. Neither is mistaken for an edit, and swapping what's
// still waiting finishes the step.
pub proof fn crash_is_recoverable(step: Step) {
  claim step.progress(step.outgoing, step.incoming) is :waiting | :done
  claim step.progress(step.incoming, step.outgoing) is :done
}

// On either side of the swap, an edit is noticed whatever it writes, even the other version's
// bytes.
pub proof fn edit_is_noticed(step: Step, edited: Content) {
  claim if edited != step.outgoing { step.progress(edited, step.incoming) is :live_edited }
  claim if edited != step.incoming { step.progress(edited, step.outgoing) is :live_edited }
}

// If an edit slips in between the last check and the swap, the step never counts as done.
pub proof fn late_edit_is_noticed(step: Step, edited: Content) {
  claim if edited != step.outgoing {
    step.progress(step.incoming, edited) is :live_edited | :slot_edited
  }
}
