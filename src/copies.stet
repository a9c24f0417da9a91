// The numbered copies in which the user's edits are kept, before the program saves over them.
import file_changes
import io
import ./free_names

// What a copy was made of.
pub table Original | extension: Str {
  production       | "json"
  sheet            | "txt"
}

pub data KeptCopy { original: Original, name: Text }

pub fn KeptCopy.message(self) -> Text {
  match @original {
    :production => "Your edit to production.json is kept in {@name}."
    :sheet => "Your version of a sheet is kept in sheets/{@name}."
  }
}

pub type Copies {
  original: Original,
  // Those that this run has made, with the latest last.
  pub readonly made: List<KeptCopy> = [],
  // The name of one that failed, which may be there all the same.
  attempted: Text? = none,
}

pub fn Copies.new(original: Original) -> Copies { Copies { original } }

// Saves these contents as STEM.edited-N.EXTENSION, with the first number that's free, and returns
// that name.
pub fn Copies.save(edit self, folder: Path, stem: Str, edited: [u8]) -> Text {
  // One that failed is made again from the start, so that a retry leaves one copy and not two.
  if @attempted is some(name) and file_changes.snapshot("{folder}/{name}").bytes == edited {
    io.remove("{folder}/{name}")
  }

  name = free_names.first(folder, "{stem}.edited", @original.extension)
  @attempted = name
  io.save_new("{folder}/{name}", edited)
  @attempted = none
  @made.push(KeptCopy { original: @original, name })
  name
}
