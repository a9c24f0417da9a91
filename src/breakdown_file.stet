// The files that breakdowns are kept in.
import io

// Saves these contents under the first name that's free, and returns its path.
pub fn save(folder: Path, contents: [u8]) -> Path {
  // It overwrites nothing.
  claim never uses files except [io.exists, io.save_new]

  var number = 1
  while io.exists(numbered(folder, number)) { number += 1 }
  path = numbered(folder, number)
  io.save_new(path, contents)
  path
}

fn numbered(folder: Path, number: Int) -> Path { "{folder}/breakdown-{number}.csv" }
