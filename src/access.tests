const roots = Access { mode: 0o644, user: 0, group: 0 }

// Each entry is a tag, its mode bits and whom it names.
fn with_acl(mode: Mode, entries: [(u8, u8, u8)]) -> Access {
  var acl: List<u8> = [2, 0, 0, 0]
  for (tag, bits, id) in entries { acl.extend([tag, 0, bits, 0, id, 0, 0, 0]) }
  Access { ..roots, mode, acl }
}

test "a file is only surely open to me if it is so in any group" {
  expect roots.surely_lets(5, 4) and not roots.surely_lets(5, 2)
  expect not Access { ..roots, mode: each(0o600, 0o640, 0o604) }.surely_lets(5, 4)
  expect Access { ..roots, mode: 0, user: 5 }.surely_lets(5, 4)
}

test "an ACL can let me in or shut me out" {
  expect with_acl(0o640, [(2, 4, 5), (4, 0, 0)]).surely_lets(5, 4)
  expect not with_acl(0o600, [(2, 4, 5), (4, 0, 0)]).surely_lets(5, 4)
  expect not with_acl(0o644, [(2, 0, 5), (4, 4, 0)]).surely_lets(5, 4)
  expect not with_acl(0o644, [(4, 4, 0), (8, 0, 50)]).surely_lets(5, 4)
  expect with_acl(0o644, [(2, 0, 7), (4, 4, 0)]).surely_lets(5, 4)
}
