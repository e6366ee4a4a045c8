// What each device does to get from one release's files to the next's.
import ./download_list { write_csv }
import ./numbering { numbers_agree, renumbered }
import ./patch_file
import ./release { Release }

pub const updates_name = "updates.csv"

pub type Action = keep | patch | download | delete

// A row of updates.csv. `file` names the patch if there is one, and otherwise the piece.
pub data Row { action: Action, file: Text, bytes: Size = 0 }

pub fn Row.is_fetch(self) -> Bool { @action is :patch | :download }

pub data Update {
  rows: Map<Text, Map<Text, Row>>,  // By the device's name, and then the piece's.
  files: Map<Text, List<u8>>,       // What some device fetches, by the name that it's saved under.
}

pub data Renumbered { lines: List<Text> }

pub fn plan(before: Release, after: Release) -> Update {
  claim succeeds == numbers_agree(before.names(), after.names())

  lines = renumbered(before.names(), after.names())
  if not lines.is_empty() { fail Renumbered { lines } }

  shortcuts = shortcuts_between(before, after)
  var rows = Map<Text, Map<Text, Row>>()
  for name, holder in after.holders {
    held = before.holders.get(name)?.files else Set()
    rows[name] = rows_for(held, holder.files, after, shortcuts)
  }

  Update { rows, files: fetched_files(rows, after, shortcuts) }
}

// How a device that has a piece gets its next release, if there's a better way than to download it.
type Shortcut = unchanged | patch(List<u8>)

fn shortcuts_between(before: Release, after: Release) -> Map<Text, Shortcut> {
  var shortcuts = Map<Text, Shortcut>()
  for name, piece in after.pieces {
    held = before.pieces.get(name) else continue
    if held.contents == piece.contents {
      shortcuts[name] = :unchanged
    } else if patch_file.make(held.contents, piece.contents) is some(patch)
        and patch.size < piece.contents.size {
      shortcuts[name] = :patch(patch)
    }
  }

  shortcuts
}

fn rows_for(
  held: Set<Text>,
  needed: Set<Text>,
  after: Release,
  shortcuts: Map<Text, Shortcut>,
) -> Map<Text, Row> {
  var rows = Map<Text, Row>()
  for name in needed {
    rows[name] = match shortcuts.get(name) {
      some(:unchanged) if held.has(name) => Row { action: :keep, file: name }
      some(:patch(patch)) if held.has(name) => {
        Row { action: :patch, file: patch_name(name), bytes: patch.size }
      }
      else => Row { action: :download, file: name, bytes: after.pieces[name].contents.size }
    }
  }

  for name in held {
    if not needed.has(name) { rows[name] = Row { action: :delete, file: name } }
  }

  rows
}

fn patch_name(piece_name: Str) -> Text { "{piece_name.trim_suffix(".rtb")}.patch" }

fn fetched_files(
  rows: Map<Text, Map<Text, Row>>,
  after: Release,
  shortcuts: Map<Text, Shortcut>,
) -> Map<Text, List<u8>> {
  var files = Map<Text, List<u8>>()
  for _, device_rows in rows {
    for name, row in device_rows {
      if not row.is_fetch() or files.has(row.file) { continue }
      files[row.file] = match shortcuts.get(name) {
        some(:patch(patch)) if row.action is :patch => patch
        else => after.pieces[name].contents
      }
    }
  }

  files
}

pub fn Update.csv_text(self) -> Text {
  var cells: List<List<Text>> = [["device", "action", "file", "bytes"]]
  for device, rows in @rows {
    for _, row in rows {
      cells.push([device, row.action.name, row.file, "{row.bytes}"])
    }
  }

  write_csv(cells)
}
