// The files that breakdowns are kept in.
import io
import system
import ./free_names

// Saves these contents under the first name that's free, and returns its path.
pub fn save(folder: Path, contents: [u8]) -> Path {
  // It overwrites nothing.
  claim never uses files except [io.exists, io.save_new]

  name = free_names.first(folder, "breakdown", "csv")
  path: Path = "{folder}/{name}"
  io.save_new(path, contents)
  path
}

// `typed` is a path from the user, who may keep a spreadsheet anywhere.
pub fn read(typed: Str) -> List<u8> {
  claim never uses files except [files.read]

  path = system.any_path(typed)

  // Reading a pipe or a device could freeze the screen for good.
  if io.stat(path) is some(found) and found.kind is not :file | :folder {
    fail io.error(path, :not_file)
  }

  io.read(path)
}
