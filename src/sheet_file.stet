// Keeps a sheet in a JSON file, without ever writing over something that it hasn't read.
import file_changes { Snapshot }
import io
import json
import ./sheet { Sheet, has_distinct_names }

pub data Unreadable { message: LogLine }

pub type SheetFile {
  on_disk: Snapshot,

  // A save that fails may still have reached the disk, and mustn't be taken for someone else's.
  failed_saves: List<List<u8>> = [],
}
  claim if @on_disk.bytes is some(bytes) { is_known(bytes) }
  claim every bytes in @failed_saves { is_known(bytes) }

// Whether this is a sheet that can be read, or one that this program would write.
spec fn is_known(bytes: [u8]) -> Bool {
  decode(bytes) returns _
    or any sheet: Sheet { encode(sheet) returns _ and encode(sheet).bytes == bytes }
}

// A file that's missing is an empty sheet, and isn't made until that's changed.
pub fn open(path: Path) -> (SheetFile, Sheet) {
  on_disk = file_changes.snapshot(path) catch e {
    fail Unreadable { message: "can't read the sheet: {e}" }
  }

  sheet = if on_disk.bytes is some(bytes) { decode(bytes) } else { Sheet.new() }
  (SheetFile { on_disk }, sheet)
}

pub fn read(path: Path) -> Sheet {
  decode(io.read(path) catch e { fail Unreadable { message: "can't read the sheet: {e}" } })
}

fn decode(bytes: [u8]) -> Sheet {
  claim if succeeds { has_distinct_names(result.flowers) }
  claim every saved: Sheet {
    if is_saved_as(saved, bytes) and has_distinct_names(saved.flowers) {
      succeeds and result == saved
    }
  }

  sheet = json.decode_saved<Sheet>(bytes) catch e {
    fail Unreadable { message: "that file isn't a buying sheet: {e}" }
  }

  // Orders are edited by the names of their flowers, so two with one name would be confused.
  for index, flower in sheet.flowers {
    if sheet.find_flower(flower.name) != index {
      fail Unreadable { message: "that sheet has two flowers named {flower.name}" }
    }
  }

  sheet
}

pub fn encode(sheet: Sheet) -> Text {
  claim is_saved_as(sheet, result.bytes)

  json.pretty(json.encode(sheet)) + "\n"
}

spec fn is_saved_as(sheet: Sheet, bytes: [u8]) -> Bool {
  is_utf8(json.unmarked(bytes)) and json.means_as_saved(json.unmarked(bytes), sheet)
}

// Fails with `changed` if another program has written the file.
pub fn SheetFile.save(edit self, path: Path, sheet: Sheet) {
  claim never uses files except [files.read, Snapshot.replace_if_unchanged]
  claim before Snapshot.replace_if_unchanged(seen, _, written) {
    written == encode(sheet).bytes and if seen.bytes is some(found) { is_known(found) }
  }

  claim if succeeds { Snapshot.replace_if_unchanged returned _ }

  bytes = encode(sheet).into_bytes()
  now = file_changes.snapshot(path)
  if now.bytes is some(found) and (found == bytes or @failed_saves.has(found)) { @on_disk = now }

  @on_disk.replace_if_unchanged(path, bytes) catch e {
    if e.reason is not :changed { @failed_saves.push_unique(bytes) }
    fail e
  }

  self = SheetFile { on_disk: Snapshot { bytes } }
}
