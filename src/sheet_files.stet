// Writes and removes the files in sheets/. The user may write notes on them, so one that isn't the
// program's own is copied first. Their checksums are kept in .sheets.json, for a later run to tell.
import file_changes { Snapshot }
import io
import json { Json }
import time { Date }
import xxh
import ./copies { Copies }

data Entry {
  // Of what was last written, and of what's been tried since, which may have gone through.
  checksums: List<u64> = [],
  // The name of the copy that was made of the file, if the file itself couldn't be changed.
  kept_in: Text? = none,
}

data Record { sheets: Map<Text, Entry> = Map() }
Record is Json { is_saved = true }

pub type SheetFiles {
  folder: Path,
  record_path: Path,
  record: Record,
  pub readonly copies: Copies = Copies(:sheet),
}

// `folder` is the production's.
pub fn SheetFiles.open(folder: Path) -> SheetFiles {
  record_path: Path = "{folder}/.sheets.json"

  // A record that can't be read only costs spare copies, so it doesn't stop the program.
  record = json.decode_saved<Record>(io.read(record_path)) catch _ { Record {} }
  SheetFiles { folder: "{folder}/sheets", record_path, record }
}

// Leaves a sheet for each of these dates, and for no other. One that's already right isn't touched.
pub fn SheetFiles.update(edit self, dates: [Date], page: fn(Size) -> Text) {
  // Only `write` and `remove` change a sheet.
  claim never uses files except [
    io.make_folders,
    io.list_names,
    SheetFiles.write,
    SheetFiles.remove,
    SheetFiles.save_record,
  ]

  {
    io.make_folders(@folder)
    for at, date in dates { @write("{date}", page(at)) }
    @remove_others(dates)
  } catch e {
    // The sheets that were written before the failure are still the program's own after a restart.
    @save_record() catch _ {}
    fail e
  }

  @save_record()
}

fn SheetFiles.write(edit self, day: Str, page: [u8]) {
  claim never uses files except [file_changes.snapshot, Copies.save, Snapshot.replace_if_unchanged]
  claim before Snapshot.replace_if_unchanged(found, _, _, _) {
    is_safe_to_lose(old self, day, found)
  }

  path: Path = "{@folder}/{day}.txt"
  found = file_changes.snapshot(path)
  if found.bytes != page {
    @keep_if_edited(day, found)
    @record.sheets.get_or_insert(day, Entry {}).checksums.push_unique(checksum(page))
    found.replace_if_unchanged(path, page)
  }

  @record.sheets[day] = Entry { checksums: [checksum(page)] }
}

// The sheet for a day that's been dropped would send the crew to film it.
fn SheetFiles.remove_others(edit self, dates: [Date]) {
  for name in io.list_names(@folder) {
    day = name.strip_suffix(".txt") else continue
    if Date.parse(day) is some(date) and not dates.has(date) { @remove(day) }
  }

  @record.sheets.retain((day, _) => Date.parse(day) is some(date) and dates.has(date))
}

fn SheetFiles.remove(edit self, day: Str) {
  claim never uses files except [file_changes.snapshot, Copies.save, Snapshot.remove_if_unchanged]
  claim before Snapshot.remove_if_unchanged(found, _) { is_safe_to_lose(old self, day, found) }

  path: Path = "{@folder}/{day}.txt"
  found = file_changes.snapshot(path)
  @keep_if_edited(day, found)
  found.remove_if_unchanged(path)
}

// What was found has the checksum of the program's own sheet, or it's in a copy.
spec fn is_safe_to_lose(files: SheetFiles, day: Str, found: Snapshot) -> Bool {
  if found.bytes is some(contents) {
    (files.record.sheets.get(day) is some(entry) and entry.checksums.has(checksum(contents)))
      or (any io.save_new(_, kept, _) returned _ { kept == contents })
      or any SheetFiles.read_copy(_, _) returned kept { kept == contents }
  }
}

fn SheetFiles.keep_if_edited(edit self, day: Str, found: Snapshot) {
  contents = found.bytes else return
  if @record.sheets.get(day) is some(entry) {
    if entry.checksums.has(checksum(contents)) { return }
    if entry.kept_in is some(name) and @read_copy(name) == contents { return }
  }

  name = @copies.save(@folder, day, contents)
  @record.sheets.get_or_insert(day, Entry {}).kept_in = name
}

fn SheetFiles.read_copy(self, name: Str) -> List<u8>? {
  file_changes.snapshot("{@folder}/{name}").bytes
}

fn SheetFiles.save_record(self) {
  text = json.encode(@record)
  if file_changes.snapshot(@record_path).bytes != text.bytes { io.save(@record_path, text) }
}

fn checksum(contents: [u8]) -> u64 { xxh.xxh64(contents) }
