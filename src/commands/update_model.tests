// What `update` should say and save, worked out from README.md, the model phone and the folders
// old/, new/ and up/.
import server/scenarios { CommandResult, run_command, write_file }
import ../bundle
import ../config { Config, Device }
import ../main { bytes_of, rows_of }
import ../model { chosen_config }
import ../patch_file
import ../resources { Table }

// The pieces that a folder lists for a device, by name.
pub fn files_of(folder: Str, device: Str) -> Map<Text, List<u8>> {
  rows = rows_of("{folder}/downloads.csv", device)
  Map.of(rows, row => (row[2], bytes_of("{folder}/{row[2]}")))
}

fn resolved_lines(folder: Str, device: Str) -> Set<Text> {
  rows = rows_of("{folder}/downloads.csv", device)
  files = rows.map(row => "{folder}/{row[2]}").join(" ")
  Set.of(run_command("resolve -d {rows[0][1]} {files}").stdout.lines().map(line => "{line}"))
}

// The CHANGED column, which counts the resources for which `resolve` prints another line than
// before.
fn changed_on(device: Str) -> Text {
  if files_of("old", device).is_empty() { return "new" }
  before = resolved_lines("old", device)
  after = resolved_lines("new", device)
  differing = before.difference(after).union(after.difference(before))
  "{Set.of(differing.map(line => "{line.cut(' ').0}")).size}"
}

// Does as a device's rows say, checks that each was the right one, and returns its report line.
pub fn follow_rows(device: Str) -> Text {
  wanted = files_of("new", device)
  var held = files_of("old", device), fetched = List<Text>(), total = 0
  rows = rows_of("up/updates.csv", device)
  pieces = rows.map(row => row[2].replace(".patch", ".rtb"))
  expect pieces == wanted.keys() + held.keys().filter(name => not wanted.has(name))
  for at, row in rows {
    (action, file, piece) = (row[1], row[2], pieces[at])
    expect (action == "keep") == (held.get(piece) == wanted.get(piece))
    size = if action is "patch" | "download" { bytes_of("up/{file}").size } else { 0 }
    expect row[3] == "{size}"
    if size > 0 { fetched.push(file) }
    total += size
    if action == "patch" {
      expect size < wanted[piece].size
      write_file("piece", held[piece])
      expect run_command("apply piece up/{file} -o piece") == CommandResult {}
      held[piece] = bytes_of("piece")
    } else if action == "download" {
      if held.get(piece) is some(before) {
        expect patch_file.make(before, wanted[piece]) is some(patch) and patch.size >= size
      }

      held[piece] = bytes_of("up/{file}")
    } else if action == "delete" {
      _ = held.swap_remove(piece)
    }
  }

  expect held == wanted
  if fetched.is_empty() { fetched.push("nothing") }
  "{device} {changed_on(device)} {(total + 999) / 1000} {fetched.join(" ")}"
}

// The pieces that the model phone takes something from, given the whole table.
pub fn needed_files(whole: Table, device: Device) -> List<Text> {
  whole.names.keys()
    .filter_map(id => chosen_config(whole, device, id))
    .map(config => bundle.file_name(Config { ..config, region: none }))
}
