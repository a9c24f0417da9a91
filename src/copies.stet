// The numbered copies in which the user's edits are kept, before the program saves over them.
import file_changes
import io
import ./free_names

pub type Copies {
  // The names of those that this run has made, with the latest last.
  pub readonly names: List<Text> = [],
  // The name of one that failed, which may be there all the same.
  attempted: Text? = none,
}

pub fn Copies.new() -> Copies { Copies {} }

// Saves these contents as STEM.edited-N.EXTENSION, with the first number that's free, and returns
// that name.
pub fn Copies.save(edit self, folder: Path, stem: Str, extension: Str, edited: [u8]) -> Text {
  // One that failed is made again from the start, so that a retry leaves one copy and not two.
  if @attempted is some(name) and file_changes.snapshot("{folder}/{name}").bytes == edited {
    io.remove("{folder}/{name}")
  }

  name = free_names.first(folder, "{stem}.edited", extension)
  @attempted = name
  io.save_new("{folder}/{name}", edited)
  @attempted = none
  @names.push(name)
  name
}
