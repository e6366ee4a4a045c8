// downloads.csv, which tells each phone the files to fetch.
import csv
import ./bundle { Bundle }
import ./devices { Listed }
import ./qualifiers { device_text }

pub data Download { listed: Listed, file: Text, bytes: Size }

// The files in the rows that have this device's name.
pub spec fn files_of(downloads: [Download], name: Str) -> [Text] {
  downloads.filter(row => row.listed.name == name).map(row => row.file)
}

pub fn downloads(bundle: Bundle, listed: [Listed]) -> List<Download> {
  // A device's rows are exactly its downloads.
  claim if listed.all_distinct(entry => entry.name) {
    every entry in listed {
      bundle.are_files_for(entry.device, files_of(result, entry.name))
    }
  }

  // Each row is for a listed device, and has the size of a file that's there.
  claim every row in result {
    listed.has(row.listed) and bundle.files.get(row.file)?.size == row.bytes
  }

  var rows = List<Download>()
  for at, entry in listed {
    invariant every row in rows {
      listed[..at].has(row.listed) and bundle.files.get(row.file)?.size == row.bytes
    }

    invariant if listed.all_distinct(entry => entry.name) {
      every done in listed[..at] { bundle.are_files_for(done.device, files_of(rows, done.name)) }
    }

    rows.append(downloads_of(bundle, entry))
  }

  rows
}

fn downloads_of(bundle: Bundle, entry: Listed) -> List<Download> {
  claim bundle.are_files_for(entry.device, result.map(row => row.file))
  claim every row in result {
    row.listed == entry and bundle.files.get(row.file)?.size == row.bytes
  }

  bundle.files_for(entry.device)
    .map(file => Download { listed: entry, file, bytes: bundle.files[file].size })
}

pub fn csv_text(rows: [Download]) -> Text {
  // A CSV reader finds the heading and then these rows, whatever is in a device's name.
  claim csv.rows(result, ',') returns found
    and found.size == rows.size + 1
    and found[0] == ["device", "qualifiers", "file", "bytes"]
    and every at, row in rows {
      found[at + 1] == [row.listed.name, device_text(row.listed.device), row.file, "{row.bytes}"]
    }

  var cells: List<List<Text>> = [["device", "qualifiers", "file", "bytes"]]
  for row in rows {
    cells.push([row.listed.name, device_text(row.listed.device), row.file, "{row.bytes}"])
  }

  write_csv(cells)
}

fn write_csv(rows: [List<Text>]) -> Text {
  proved require every row in rows { row.size == 4 }
  claim csv.rows(result, ',') == rows

  var out = csv.Writer.for_programs(',', line_ending: :lf)
  for at, row in rows {
    // The text so far reads back as the rows so far.
    invariant csv.is_written_table(out.pending_text(), rows[..at], ',', false)

    spec before = out.pending_text()
    out.write_row(row)
    proof csv.written_table_grows(out.pending_text(), before, rows, at, out)
  }

  proof csv.written_table_reads_back(out.pending_text(), rows, ',', false)
  out.take_text()
}
