fn text(contents: Str) -> Content { content_of(contents.bytes) }

fn step_between(outgoing: Content, incoming: Content) -> Step {
  Step { entry: Entry { name: "a", original: outgoing, replacement: incoming }, outgoing, incoming }
}

expect digest_of("abc") == "ba7816bf8f01cfea414140de5dae2223b00361a396177a9cb410ff61f20015ad"

test "a step's progress is read from the live file and the slot together" {
  step = step_between(text("old"), text("new"))
  expect step.progress(text("old"), text("new")) == :waiting
  expect step.progress(text("new"), text("old")) == :done
  expect step.progress(text("old"), text("old")) == :live_edited
  expect step.progress(text("new"), text("new")) == :live_edited
  expect step.progress(:absent, text("new")) == :live_edited
  expect step.progress(text("new"), text("edit")) == :slot_edited
}

test "an empty file isn't the same as no file" {
  step = step_between(:absent, text("new"))
  expect step.progress(:absent, text("new")) == :waiting
  expect step.progress(text(""), text("new")) == :live_edited
}

test "a file that doesn't change needs no swap" {
  expect step_between(text("same"), text("same")).progress(text("same"), text("same")) == :done
}
