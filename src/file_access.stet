// Reads and sets the access of files and folders. The library can copy that from another file, but
// it settles for less after a disk error, and refuses some groups. Here a disk error always fails.
import file_details
import io
import system { OpenFile }
import unix { FileControl, FileInfo }
import ./access { Access, Id, Inheritance, Mode }
import ./regular_file

const acl_attribute = "system.posix_acl_access"
const default_acl_attribute = "system.posix_acl_default"

// Setting an ACL with no entries removes the one that's there.
const no_acl: List<u8> = [2, 0, 0, 0]

// These vouch for a file's bytes, or give it privileges, so they don't pass to its successor.
const tied_to_bytes: [Str] = ["security.capability", "security.evm", "security.ima"]

// Returns none unless there's a regular file of that name.
pub fn of_file(top: io.Folder, name: Str) -> Access? {
  found = try (file_details.metadata_in(top, name) catch io.Error { reason: :link, .. } { none })
  if found.kind is not :file { return none }

  // If it has just been replaced by something else, the next look at it names that.
  acl = if regular_file.open(top, name) is some(file) {
    acl_of(file.handle, file.name)
  } else {
    none
  }

  Access { mode: found.mode, user: found.user, group: found.group, acl }
}

// Returns none unless there's a folder of that name.
pub fn of_folder(top: io.Folder, name: Str) -> Access? {
  if name.is_empty() { return of_open_folder(top) }
  folder = top.subfolder(name) catch e {
    if e.reason is :missing | :link | :not_folder { return none }
    fail e
  }

  of_open_folder(folder)
}

fn of_open_folder(folder: io.Folder) -> Access {
  found = file_details.metadata_of(folder)
  acl = acl_of(folder.handle, folder.name)
  Access { mode: found.mode, user: found.user, group: found.group, acl }
}

// Returns the mode of a file or a folder that has to be there.
pub fn mode_of(top: io.Folder, name: Str) -> Mode {
  found = file_details.metadata_in(top, name) else fail top.error(name, :missing)
  found.mode
}

// Unlike `of_folder`, this doesn't open the folder, so it may be closed to this user.
pub fn mode_of_folder(top: io.Folder, name: Str) -> Mode? {
  found = try file_details.metadata_in(top, name)
  if found.kind is :folder { found.mode } else { none }
}

pub fn handed_down_by(folder: io.Folder) -> Inheritance {
  found = file_details.metadata_of(folder)
  Inheritance {
    group: if (found.mode & 0o2000) != 0 { found.group } else { none },
    default_acl: attribute(folder.handle, folder.name_of(""), default_acl_attribute),
  }
}

// `path` is what a failure names, here and below.
fn acl_of(file: OpenFile, path: Str) -> List<u8>? { attribute(file, path, acl_attribute) }

// Gives a file this access, apart from an owner, or a group that doesn't matter, if this user
// can't. Returns false, and changes nothing, if it can't have a group that matters.
pub fn give(file: OpenFile, path: Str, due: Access) -> Bool {
  found = file_details.metadata_of(file)
  if found.group != due.group and not try_chown(file, group: due.group) and due.group_matters() {
    return false
  }

  has_other_acl = acl_of(file, path) != due.acl
  if has_other_acl {
    if FileControl.set_attribute(file, acl_attribute, due.acl else no_acl) is :failed(reason) {
      fail io.Error { path, reason }
    }
  }

  if has_other_acl or found.mode != due.mode { file_details.set_metadata(file, mode: due.mode) }
  if found.user != due.user { _ = try_chown(file, user: due.user) }
  true
}

// Returns false if this user may not make that change, or has no name for that user or group.
pub fn try_chown(file: OpenFile, user: Id? = none, group: Id? = none) -> Bool {
  file_details.set_metadata(file, user: user, group: group) catch e {
    if e.reason is :denied | :invalid { return false }
    fail e
  }

  true
}

// Gives a private draft a file's other extended attributes, such as its security label. Returns
// the names of those that this user may not give.
pub fn copy_attributes(from: io.File, to: io.File) -> List<Text> {
  listed = file_details.attributes(from) catch io.Error { reason: :unsupported, .. } { [] }
  var lost = List<Text>()
  for name in listed {
    key = name.utf8_lossy()
    if key == acl_attribute or tied_to_bytes.has(key) { continue }
    if name.utf8() is none or not copy_attribute(from, to, key) { lost.push(key) }
  }

  lost
}

fn copy_attribute(from: io.File, to: io.File, key: Str) -> Bool {
  value = attribute(from.handle, from.name, key) else return true
  if attribute(to.handle, to.name, key) == value { return true }
  file_details.set_metadata(to, mode: 0o600)  // The umask may have made it read-only.
  match FileControl.set_attribute(to.handle, key, value) {
    :done => true
    :failed(:denied | :invalid | :unsupported) => false
    :failed(reason) => fail to.error(reason)
  }
}

fn attribute(file: OpenFile, path: Str, key: Str) -> List<u8>? {
  match FileInfo.get_attribute(file, key) {
    :ok(bytes) => bytes
    :failed(:missing | :unsupported) => none
    :failed(reason) => fail io.Error { path, reason }
  }
}
