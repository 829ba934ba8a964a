// What the technician reads.
import printf
import ./change { Entry }
import ./engine { Refusal }
import ./journal { Number }

pub fn prepared(number: Number, entries: [Entry]) -> Text {
  var text = "change {number}: prepared\n"
  for entry in entries { text.add("  {action(entry)} {shown(entry.name)}\n") }
  text
}

fn action(entry: Entry) -> Str {
  if entry.original is :absent {
    "add"
  } else if entry.original == entry.replacement {
    "keep"
  } else {
    "replace"
  }
}

pub fn refused(refusal: Refusal) -> Text {
  match refusal {
    :already_prepared(number) => "change {number} is already prepared: commit or discard it first"
    :unfinished(number) => "change {number} was interrupted: run recover first"
    :no_replacements => "the folder of replacements has no files"
    :reserved_name(path) => "{shown(path)}: that name is reserved for the engine's own files"
  }
}

// A file's name mustn't be able to pass for another line of the report.
pub fn shown(name: Str) -> Text { printf.replace_control_chars(name) }
