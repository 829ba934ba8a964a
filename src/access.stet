// A file's access, which is who may use it: its mode, owner, group and ACL. Nothing here touches
// the disk.

pub type Mode = Int where 0 <= it <= 0o7777

// A user's or a group's number.
pub type Id = Int where 0 <= it < 0xffff_ffff

// `acl` is as Linux keeps it in an attribute.
pub data Access { mode: Mode, user: Id, group: Id, acl: List<u8>? = none }

// Whether being in the file's group can make a difference to what someone may do with it.
pub fn Access.group_matters(self) -> Bool { @acl is not none or ((@mode >> 3) & 7) != (@mode & 7) }

pub fn Access.loses_group(self, successor: Access) -> Bool {
  @group_matters() and successor.group != @group
}

pub fn Access.changes_hands(self, successor: Access) -> Bool {
  successor.user != @user or successor.group != @group
}

// Leaves out the set-ID and sticky bits, which no swap passes on.
pub fn Access.plain(self) -> Access { Access { ..self, mode: @mode & 0o777 } }

pub fn Access.is_like(self, other: Access?) -> Bool {
  found = other else return false
  @plain() == found.plain()
}

// What's left for a file that can't keep a group that matters, so that nobody gains by that.
pub fn Access.without_group(self) -> Access {
  claim not result.group_matters()

  common = if @acl is none { (@mode >> 3) & @mode & 7 } else { 0 }
  Access { ..self, mode: (@mode & 0o700) | (common << 3) | common, acl: none }
}

// Whether a user may do what these mode bits say, whichever groups they're in. An owner can
// always chmod the file.
pub fn Access.surely_lets(self, user: Id, wanted: Int) -> Bool {
  if user == @user { return true }
  var common = (@mode >> 3) & @mode  // With an ACL, the group's bits are the mask.
  if @acl is some(acl) {
    for at in header_size..acl.size - 2 by entry_size {
      granted = Int(acl[at + 2])
      if acl[at] == user_tag and acl.le32(at + 4) == u32(user) {
        return (granted & (@mode >> 3) & wanted) == wanted
      }

      if acl[at] is 0x04 | 0x08 { common &= granted }  // the file's group, or a named one
    }
  }

  (common & wanted) == wanted
}

pub type Umask = Int where 0 <= it <= 0o777

// What a process brings to the files that it creates.
pub data Creator { user: Id, group: Id, umask: Umask }

// What a folder hands down to the files that are created in it, or in new folders below it. It only
// hands down its group if it's set-group-ID.
pub data Inheritance { group: Id?, default_acl: List<u8>? }

// Returns the access that Linux gives a file that's created with this mode, without set-ID bits.
pub fn Inheritance.new_access(self, creator: Creator, mode: Mode) -> Access {
  // A default ACL takes the place of the umask.
  (allowed, acl) = if @default_acl is some(default_acl) {
    inherit_acl(default_acl, mode)
  } else {
    (0o777 - creator.umask, none)
  }

  Access { mode: mode & allowed & 0o777, user: creator.user, group: @group else creator.group, acl }
}

// An ACL has a header, and then its entries. Each has a tag in byte 0, its mode bits in byte 2, and
// from byte 4 the user or group that it names.
const header_size = 4
const entry_size = 8
const user_tag = 0x02

// Where a mode shows an entry's bits, if it does.
table shift_in_mode(tag: u8, has_mask: Bool) -> Int? {
  0x01 | _     => 6  // the owner
  0x04 | false => 3  // the file's group
  0x10 | _     => 3  // the mask
  0x20 | _     => 0  // everyone else
  _    | _     => none
}

// Returns the mode bits that a default ACL allows, and the ACL of a file that's created with
// `mode`. An ACL with no mask has just the three entries that a mode has, so the file needs none.
fn inherit_acl(take acl: List<u8>, mode: Mode) -> (Int, List<u8>?) {
  has_mask = acl.size > header_size + 3 * entry_size
  var allowed = 0
  for at in header_size..acl.size - 2 by entry_size {
    shift = shift_in_mode(acl[at], has_mask) else continue
    allowed |= Int(acl[at + 2]) << shift
    acl[at + 2] &= u8((mode >> shift) & 7)
  }

  (allowed, if has_mask { acl } else { none })
}
