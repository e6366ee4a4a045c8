// What each device does to get from one release's files to the next's.
import ./csv_list { write_csv }
import ./numbering { numbers_agree, renumbered }
import ./patch_file
import ./release { Release, selects_from }
import ./soundness { are_sound_names }

pub const update_list_name = "updates.csv"

pub type Action = keep | patch | download | delete

// A row of updates.csv. `file` names the patch if there is one, and otherwise the piece.
pub data Row { action: Action, file: Text, bytes: Size = 0 }

pub fn Row.is_fetch(self) -> Bool { @action is :patch | :download }

pub data Update {
  rows: Map<Text, Map<Text, Row>>,  // By the device's name, and then the piece's.
  files: Map<Text, List<u8>>,       // What some device fetches, by the name that it's saved under.
}

pub data Renumbered { lines: List<Text> }

// A device that has `held` for some piece, and does as the row says, then has `wanted`. Each is
// none if there's no such file.
pub spec fn leads(
  row: Row?,
  files: Map<Text, List<u8>>,
  held: List<u8>?,
  wanted: List<u8>?,
) -> Bool {
  step = row else return held == wanted
  match step.action {
    :keep => held == wanted
    :patch => held is some(piece)
      and wanted is some(patched)
      and files.get(step.file) is some(patch)
      and patch_file.turns(patch, piece, patched)
    :download => wanted is not none and files.get(step.file) == wanted
    :delete => wanted is none
  }
}

pub fn plan(before: Release, after: Release) -> Update {
  // There's an update just when no name has another number, and no number another name.
  claim if are_sound_names(after.real_names()) {
    succeeds == numbers_agree(before.real_names(), after.real_names())
  }

  // A device that has its old files and follows its rows ends with exactly its new files.
  claim if succeeds {
    every device, _ in after.holders {
      result.rows.get(device) is some(rows) and every name: Text {
        leads(
          rows.get(name),
          result.files,
          before.file_for(device, name),
          after.file_for(device, name),
        )
      }
    }
  }

  // No device is told to delete a piece of the new release that it selects from.
  claim if succeeds {
    every device, holder in after.holders {
      every _, row in result.rows[device] {
        if row.action is :delete { not selects_from(after.pieces, holder.device, row.file) }
      }
    }
  }

  lines = renumbered(before.real_names(), after.real_names())
  if not lines.is_empty() { fail Renumbered { lines } }

  shortcuts = shortcuts_between(before, after)
  var rows = Map<Text, Map<Text, Row>>()
  for device, _ in after.holders {
    invariant every done, _ in after.holders { _rest.has(done) or rows.has(done) }
    invariant every done, made in rows {
      are_rows_for(made, before, after, done)
        and every name, row in made { is_on_offer(name, row, after, shortcuts) }
    }

    rows[device] = rows_for(device, before, after, shortcuts)
  }

  Update { rows, files: fetched_files(rows, after, shortcuts) }
}

// How a device that has a piece gets its next release, if there's a better way than to download it.
type Shortcut = unchanged | patch(List<u8>)

fn shortcuts_between(before: Release, after: Release) -> Map<Text, Shortcut> {
  claim every name, shortcut in result {
    before.pieces.get(name) is some(held)
      and after.pieces.get(name) is some(piece)
      and match shortcut {
        :unchanged => held.contents == piece.contents
        :patch(patch) => patch_file.turns(patch, held.contents, piece.contents)
      }
  }

  var shortcuts = Map<Text, Shortcut>()
  for name, piece in after.pieces {
    held = before.pieces.get(name) else continue
    if held.contents == piece.contents {
      shortcuts[name] = :unchanged
    } else if patch_file.make(held.contents, piece.contents) is some(patch)
        and patch.size < piece.contents.size {
      shortcuts[name] = :patch(patch)
    }
  }

  shortcuts
}

// The row asks for something that there is for this piece.
spec fn is_on_offer(name: Text, row: Row, after: Release, shortcuts: Map<Text, Shortcut>) -> Bool {
  match row.action {
    :keep => shortcuts.get(name) is some(:unchanged)
    :patch => shortcuts.get(name) is some(:patch(_))
      and after.pieces.has(name)
      and is_patch_name(row.file, name)
    :download => after.pieces.has(name) and row.file == name
    :delete => row.file == name
  }
}

// Each piece that's held or needed has a row, and only a download is for one that isn't held.
spec fn are_rows_for(rows: Map<Text, Row>, before: Release, after: Release, device: Text) -> Bool {
  every name: Text {
    is_held = before.file_for(device, name) is not none
    is_needed = after.file_for(device, name) is not none
    if rows.get(name) is some(row) {
      (row.action is :delete) != is_needed and (row.action is :download or is_held)
    } else {
      not is_held and not is_needed
    }
  }
}

fn rows_for(
  device: Text,
  before: Release,
  after: Release,
  shortcuts: Map<Text, Shortcut>,
) -> Map<Text, Row> {
  claim are_rows_for(result, before, after, device)
  claim every name, row in result { is_on_offer(name, row, after, shortcuts) }

  held = before.holders.get(device)?.files else Set()
  needed = after.holders[device].files
  var rows = Map<Text, Row>()
  for name in needed {
    invariant every done in needed { _rest.has(done) or rows.has(done) }
    invariant every done, row in rows {
      needed.has(done) and row.action is not :delete and (row.action is :download or held.has(done))
    }

    rows[name] = match shortcuts.get(name) {
      some(:unchanged) if held.has(name) => Row { action: :keep, file: name }
      some(:patch(patch)) if held.has(name) => {
        Row { action: :patch, file: patch_name(name), bytes: patch.size }
      }
      else => Row { action: :download, file: name, bytes: after.pieces[name].contents.size }
    }
  }

  for name in held {
    invariant every done in needed { rows.has(done) }
    invariant every done in held { _rest.has(done) or rows.has(done) }
    invariant every done, row in rows {
      (row.action is :delete) != needed.has(done) and (row.action is :download or held.has(done))
    }

    if not needed.has(name) { rows[name] = Row { action: :delete, file: name } }
  }

  rows
}

spec fn is_patch_name(file: Str, piece_name: Str) -> Bool {
  file.strip_suffix(".patch") is some(stem) and piece_name.strip_suffix(".rtb") == stem
}

fn patch_name(piece_name: Str) -> Text {
  claim if piece_name.ends_with(".rtb") { is_patch_name(result, piece_name) }

  "{piece_name.trim_suffix(".rtb")}.patch"
}

// A file with a piece's name is that piece, and one with its patch's name is that patch.
spec fn are_named_right(
  files: Map<Text, List<u8>>,
  after: Release,
  shortcuts: Map<Text, Shortcut>,
) -> Bool {
  every file, contents in files {
    every name, piece in after.pieces {
      (if file == name { contents == piece.contents })
        and (if is_patch_name(file, name) {
          shortcuts.get(name) is some(:patch(patch)) and contents == patch
        })
    }
  }
}

spec fn has_fetches(files: Map<Text, List<u8>>, rows: Map<Text, Row>) -> Bool {
  every _, row in rows {
    if row.is_fetch() { files.has(row.file) }
  }
}

fn fetched_files(
  rows: Map<Text, Map<Text, Row>>,
  after: Release,
  shortcuts: Map<Text, Shortcut>,
) -> Map<Text, List<u8>> {
  proved require every _, device_rows in rows {
    every name, row in device_rows { is_on_offer(name, row, after, shortcuts) }
  }

  claim are_named_right(result, after, shortcuts)
  claim every _, device_rows in rows { has_fetches(result, device_rows) }

  var files = Map<Text, List<u8>>()
  for _, device_rows in rows { add_fetches(edit files, device_rows, after, shortcuts) }

  files
}

fn add_fetches(
  edit files: Map<Text, List<u8>>,
  rows: Map<Text, Row>,
  after: Release,
  shortcuts: Map<Text, Shortcut>,
) {
  proved require every name, row in rows { is_on_offer(name, row, after, shortcuts) }
  proved require are_named_right(files, after, shortcuts)
  claim are_named_right(files, after, shortcuts) and has_fetches(files, rows)
  claim every file, _ in old files { files.has(file) }

  for name, row in rows {
    invariant are_named_right(files, after, shortcuts)

    if not row.is_fetch() or files.has(row.file) { continue }
    files[row.file] = match shortcuts.get(name) {
      some(:patch(patch)) if row.action is :patch => patch
      else => after.pieces[name].contents
    }
  }
}

pub fn Update.csv_text(self) -> Text {
  var cells: List<List<Text>> = [["device", "action", "file", "bytes"]]
  for device, rows in @rows {
    for _, row in rows {
      cells.push([device, row.action.name, row.file, "{row.bytes}"])
    }
  }

  write_csv(cells)
}
