// The numbered copies in which the user's edits are kept, before the program saves over them.
import file_changes
import io

pub type Copies {
  // The names of those that this run has made, with the latest last.
  pub readonly names: List<Text> = [],
  // The name of one that failed, which may be there all the same.
  attempted: Text? = none,
}

pub fn Copies.new() -> Copies { Copies {} }

// Saves these contents as STEM.edited-N.EXTENSION, with the first number that's free, and returns
// that name.
pub fn Copies.save(edit self, folder: Path, stem: Str, extension: Str, edited: [u8]) -> Text {
  // One that failed is made again from the start, so that a retry leaves one copy and not two.
  if @attempted is some(name) and file_changes.snapshot("{folder}/{name}").bytes == edited {
    io.remove("{folder}/{name}")
  }

  var number = 1
  while io.exists("{folder}/{copy_name(stem, number, extension)}") { number += 1 }
  name = copy_name(stem, number, extension)
  @attempted = name
  io.save_new("{folder}/{name}", edited)
  @attempted = none
  @names.push(name)
  name
}

fn copy_name(stem: Str, number: Int, extension: Str) -> Text {
  "{stem}.edited-{number}.{extension}"
}
