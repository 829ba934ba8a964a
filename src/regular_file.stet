// Only regular files can be part of a change, and anything else may turn up in one's place.
import io

// Whether a read failed because the name is a link's, a folder's or a device's, or is below a file.
pub fn is_something_else(error: io.Error) -> Bool {
  error.reason is :link | :is_folder | :not_file | :not_folder
}

// Returns none if there's no regular file of that name.
pub fn open(folder: io.Folder, name: Str) -> io.File? {
  folder.open(name) catch e {
    if e.reason is :missing or is_something_else(e) { return none }
    fail e
  }
}
