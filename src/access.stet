// Who may use a file. Nothing here touches the disk.

pub type Mode = Int where 0 <= it <= 0o7777

// A user's or a group's number.
pub type Id = Int where 0 <= it < 0xffff_ffff

// `acl` is as Linux keeps it in an attribute.
pub data Access { mode: Mode, user: Id, group: Id, acl: List<u8>? = none }

// Whether being in the file's group can make a difference to what someone may do with it.
pub fn Access.group_matters(self) -> Bool { @acl is not none or ((@mode >> 3) & 7) != (@mode & 7) }

pub fn Access.loses_group(self, successor: Access) -> Bool {
  @group_matters() and successor.group != @group
}

pub fn Access.changes_hands(self, successor: Access) -> Bool {
  successor.user != @user or successor.group != @group
}
