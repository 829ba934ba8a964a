import ./change { content_of }

fn sample() -> Journal {
  entry = Entry { name: "aps/gate \"A\".conf", original: :absent, replacement: content_of("new") }
  step = Step { entry, outgoing: entry.original, incoming: entry.replacement }
  Journal { change: 7, phase: :swapping(Intent { target: :new, folder: 3, steps: [step] }) }
}

test "a journal reads back as it was written" (journal: Journal) {
  expect decode(encode(journal)) == journal
}

test "a journal with any one byte changed is refused" {
  saved = encode(sample())
  expect decode(saved) == sample()
  for at in 0..saved.size {
    var damaged = copy saved
    damaged[at] ^= 1
    expect decode(damaged) is none
  }
}

test "a journal that's cut short anywhere is refused" {
  saved = encode(sample())
  for size in 0..saved.size { expect decode(saved[..size]) is none }
}

test "a journal that aims at a mix of sets is refused, even with the right checksum" {
  body = json.encode(sample()).replace(`"target":"new"`, `"target":"old"`)
  expect decode(concat([digest_of(body), "\n", body])) is none
}
