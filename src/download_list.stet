// downloads.csv, which tells each phone the files to fetch.
import csv
import ./bundle { Bundle, is_piece_name }
import ./csv_list { ListReader, write_csv }
import ./devices { Listed }
import ./lines { LineError }
import ./qualifiers { device_text, parse_device }

pub const download_list_name = "downloads.csv"

const heading: List<Text> = ["device", "qualifiers", "file", "bytes"]

pub data Download { listed: Listed, file: Text, bytes: Size }

// The files in the rows that have this device's name.
pub spec fn files_of(downloads: [Download], name: Str) -> [Text] {
  downloads.filter(row => row.listed.name == name).map(row => row.file)
}

pub fn downloads(bundle: Bundle, listed: [Listed]) -> List<Download> {
  // A device's rows are exactly its downloads.
  claim if listed.all_distinct(entry => entry.name) {
    every entry in listed {
      bundle.are_files_for(entry.device, files_of(result, entry.name))
    }
  }

  // Each row is for a listed device, and has the size of a file that's there.
  claim every row in result {
    listed.has(row.listed) and bundle.files.get(row.file)?.size == row.bytes
  }

  var rows = List<Download>()
  for at, entry in listed {
    invariant every row in rows {
      listed[..at].has(row.listed) and bundle.files.get(row.file)?.size == row.bytes
    }

    invariant if listed.all_distinct(entry => entry.name) {
      every done in listed[..at] { bundle.are_files_for(done.device, files_of(rows, done.name)) }
    }

    rows.append(downloads_of(bundle, entry))
  }

  rows
}

fn downloads_of(bundle: Bundle, entry: Listed) -> List<Download> {
  claim bundle.are_files_for(entry.device, result.map(row => row.file))
  claim every row in result {
    row.listed == entry and bundle.files.get(row.file)?.size == row.bytes
  }

  bundle.files_for(entry.device)
    .map(file => Download { listed: entry, file, bytes: bundle.files[file].size })
}

pub fn csv_text(rows: [Download]) -> Text {
  // A CSV reader finds the heading and then these rows, whatever is in a device's name.
  claim csv.rows(result, ',') returns found
    and found.size == rows.size + 1
    and found[0] == ["device", "qualifiers", "file", "bytes"]
    and every at, row in rows {
      found[at + 1] == [row.listed.name, device_text(row.listed.device), row.file, "{row.bytes}"]
    }

  var cells: List<List<Text>> = [heading]
  for row in rows {
    cells.push([row.listed.name, device_text(row.listed.device), row.file, "{row.bytes}"])
  }

  write_csv(cells)
}

// Reads a list back, and refuses one that `split` couldn't have written.
pub fn parse(text: Str) -> List<Download> {
  var reader = ListReader(text, heading)
  var rows = List<Download>(), files_by_device = Map<Text, Set<Text>>()
  while reader.next() {
    row = parse_row(reader)
    name = row.listed.name
    if files_by_device.has(name) and rows.last()?.listed != row.listed {
      fail reader.error("there's already a device named {name}")
    }

    edit files = files_by_device.get_or_insert(name, Set())
    if files.has(row.file) { fail reader.error("{name} already has {row.file}") }
    files.add(row.file)
    rows.push(row)
  }

  if rows.is_empty() { fail LineError { number: 2, message: "no device is listed" } }
  rows
}

fn parse_row(reader: ListReader) -> Download {
  [name, qualifiers, file, digits] = reader.cells() else fail reader.error("expected four cells")
  if name.is_empty() { fail reader.error("a device needs a name") }
  device = parse_device(qualifiers) catch e { fail reader.error("{e}") }
  if not is_piece_name(file) { fail reader.error("'{file}' isn't the name of a piece") }
  bytes = parse_size(digits) else fail reader.error("'{digits}' isn't a number of bytes")
  Download { listed: Listed { name, device }, file, bytes }
}

fn parse_size(digits: Str) -> Size? { Size.of(try digits.parse_digits(10)) }
