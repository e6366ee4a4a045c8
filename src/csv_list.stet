// What the CSV lists share. Each has a heading, and then a row for each of its entries.
import csv
import ./lines { LineError }

// The first row is the heading.
pub fn write_csv(rows: [List<Text>]) -> Text {
  proved require every row in rows { row.size >= 2 }
  claim csv.rows(result, ',') == rows

  var out = csv.Writer.for_programs(',', line_ending: :lf)
  for at, row in rows {
    // The text so far reads back as the rows so far.
    invariant csv.is_written_table(out.pending_text(), rows[..at], ',', false)

    spec before = out.pending_text()
    out.write_row(row)
    proof csv.written_table_grows(out.pending_text(), before, rows, at, out)
  }

  proof csv.written_table_reads_back(out.pending_text(), rows, ',', false)
  out.take_text()
}

// Reads the rows that follow a list's heading. It only fails with a LineError.
pub type ListReader { rows: csv.Reader }

pub fn ListReader.new(text: Str, heading: [Text]) -> ListReader {
  var reader = ListReader { rows: csv.reader(text, ',') }
  if not reader.next() or reader.cells() != heading {
    fail LineError { number: 1, message: "expected {heading.join(",")}" }
  }

  reader
}

// Moves to the next row, or returns false if there's none.
pub fn ListReader.next(edit self) -> Bool {
  @rows.next() catch e {
    fail LineError { number: e.line, message: "{e.kind.message()}" }
  }
}

pub fn ListReader.cells(self) -> [Text] { @rows.row }

pub fn ListReader.line_number(self) -> Size { @rows.line }

pub fn ListReader.error(self, message: Str) -> LineError {
  LineError { number: @line_number(), message }
}
