// Reads and writes the bytes of production.json. The user may edit it while the program is open, so
// a version that isn't the program's own is copied before it's saved over.
import file_changes
import io
import ./copies { Copies }

// This is frozen because the event loop copies it at each key.
type Version = Frozen<List<u8>>

pub type ProductionFile {
  folder: Path,
  // What was last read or written.
  known: Version? = none,
  // What the last save tried to write, if it failed. It may have gone through all the same.
  attempted: Version? = none,
  pub readonly copies: Copies = Copies(:production),
}

pub fn ProductionFile.new(folder: Path) -> ProductionFile { ProductionFile { folder } }

fn ProductionFile.path(self) -> Path { "{@folder}/production.json" }

// Returns none if nothing has been saved there yet.
pub fn ProductionFile.read(edit self) -> List<u8>? {
  contents = try file_changes.snapshot(@path()).bytes
  @known = Frozen.of(copy contents)
  contents
}

// An `edited` file isn't what was last read or written.
pub type Condition = own | missing | edited(List<u8>)

pub fn ProductionFile.condition(self) -> Condition {
  contents = file_changes.snapshot(@path()).bytes else return :missing
  if @known?.value == contents { :own } else { :edited(contents) }
}

pub fn ProductionFile.write(edit self, contents: [u8]) {
  // It's written, unless it's just what was last read or written.
  claim if succeeds and (old @known)?.value != contents {
    any file_changes.Snapshot.replace_if_unchanged(_, _, written, _) returned _ {
      written == contents
    }
  }

  // What it saves over is the program's own, or has been copied.
  claim before file_changes.Snapshot.replace_if_unchanged(found, _, _, _) {
    if found.bytes is some(replaced) { is_safe_to_replace(old self, replaced) }
  }

  // So is anything that a later save will take for its own, even after a failure.
  claim every version: List<u8> {
    if @known?.value == version or @attempted?.value == version {
      version == contents or is_safe_to_replace(old self, version)
    }
  }

  found = file_changes.snapshot(@path())
  if found.bytes is some(current) {
    if @known?.value != current and @attempted?.value != current {
      // If there's nothing new to save, the edit stays where it is.
      if @known?.value == contents and @attempted is none { return }
      _ = @copies.save(@folder, "production", current)
    }

    @known = Frozen.of(copy current)
  }

  @attempted = Frozen.of(copy contents)
  found.replace_if_unchanged(@path(), contents)
  @known = @attempted.take()
}

spec fn is_safe_to_replace(file: ProductionFile, contents: [u8]) -> Bool {
  file.known?.value == contents
    or file.attempted?.value == contents
    or any io.save_new(_, kept, _) returned _ { kept == contents }
}
