// Names for the files that the program adds to a folder, which mustn't replace any that are there.
import io

// Returns STEM-N.EXTENSION, with the first number from 1 on that's free in the folder.
pub fn first(folder: Path, stem: Str, extension: Str) -> Text {
  var number = 1
  loop {
    name = "{stem}-{number}.{extension}"
    if not io.exists("{folder}/{name}") { return name }
    number += 1
  }
}
