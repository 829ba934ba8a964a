// Works out from history what the changes that are being pruned left in the swap folders. Nothing
// here touches the disk.
//
// A new swap folder is numbered above all that are there, so those that are left are in the order
// of their changes, whichever have been deleted.
import ./change { Content }
import ./journal { Journal, Number }

pub type Leftovers {
  pub readonly through: Int,  // the last change that's being pruned
  // Any lower folder is from before history begins.
  first: Number? = none,
  // The last folder that a pruned change's journal names.
  last: Number? = none,
  // The first folder of any later change.
  pub readonly later: Number? = none,
  // Whether the next change noted where its own folders begin.
  has_boundary: Bool = false,
  // Each name and content that a `prepare` saved. An undo only adds the edits that it displaces.
  versions: Set<(Text, Content)> = Set(),
}

pub fn Leftovers.new(through: Int, first_in_history: Number) -> Leftovers {
  Leftovers { through, first: if first_in_history == 1 { 1 } else { none } }
}

// Takes in a change's journal. They have to come oldest first.
pub fn Leftovers.add(edit self, record: Journal) {
  claim @through == old @through and @spares(record)
  claim every other: Journal {
    if (old self).spares(other) { @spares(other) }
  }

  // Bytes only become a version that may be deleted if a pruned change's `prepare` saved them.
  claim every name: Text, content: Content {
    if @versions.has((name, content)) and not (old @versions).has((name, content)) {
      record.change <= @through and record.prepared(name, content)
    }
  }

  @first = lower(@first, record.first_folder())
  if record.change > @through {
    @later = lower(@later, record.first_folder())
    if record.change - 1 == @through { @has_boundary = record.swaps_from is not none }
    return
  }

  @last = record.last_folder() else @last
  if record.undoes is not none { return }
  for entry in record.listed() {
    for content in [entry.original, entry.replacement] { @versions.add((entry.name, content)) }
  }
}

// If that's a later change, none of its swap folders is taken for a pruned one's.
pub spec fn Leftovers.spares(self, record: Journal) -> Bool {
  first = record.first_folder() else return true
  record.change <= @through or (@later is some(later) and later <= first)
}

fn lower(a: Number?, b: Number?) -> Number? {
  if a is some(x) and b is some(y) { min(x, y) } else { a else b }
}

// Whether a swap folder belongs to one of the changes that are being pruned.
pub fn Leftovers.has_folder(self, folder: Number) -> Bool {
  first = @first else return false
  if @later is some(later) and folder >= later { return false }
  first <= folder and (@has_boundary or (@last is some(last) and folder <= last))
}

// Whether a file holds a version that's being pruned. Anything else may be somebody's edit.
pub fn Leftovers.has_version(self, name: Str, content: Content) -> Bool {
  content is :file(_) and @versions.has((name, content))
}
