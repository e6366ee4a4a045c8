// names.csv, which keeps the real names of a split that hides them, and names.crc, which ties that
// list to the split. No device downloads either.
import crc
import csv
import ./download_list { write_csv }
import ./lines { Line, LineError }
import ./listing { id_text }
import ./resources { Id }
import ./soundness { are_sound_names, is_name }

pub const name_list_name = "names.csv"
pub const checksum_name = "names.crc"

pub fn csv_text(names: Map<Id, Text>) -> Text {
  var cells: List<List<Text>> = [["number", "name"]]
  for id in names.keys().sorted() { cells.push([id_text(id), names[id]]) }
  write_csv(cells)
}

// This starts from the split's id, so that another release's list can't bring its own checksum.
pub fn checksum(names: Map<Id, Text>, split_id: u64) -> Text {
  crc.crc64(split_id, csv_text(names)).hex(16)
}

// Reads a list back, and refuses one that `split` couldn't have written for these numbers.
pub fn parse(text: Str, ids: [Id]) -> Map<Id, Text> {
  claim if succeeds { are_sound_names(result) }

  parse_rows(text, ids) catch csv.ParseError(e) {
    fail LineError { number: e.line, message: "{e.kind.message()}" }
  }
}

fn parse_rows(text: Str, ids: [Id]) -> Map<Id, Text> {
  claim if succeeds { are_sound_names(result) }

  var reader = csv.reader(text, ',')
  if not reader.next() or reader.row != ["number", "name"] {
    fail LineError { number: 1, message: "expected number,name" }
  }

  var names = Map<Id, Text>(), taken = Set<Text>()
  for id in ids.sorted() {
    invariant are_sound_names(names) and every _, seen in names { taken.has(seen) }

    previous = reader.line
    if not reader.next() {
      fail LineError { number: previous + 1, message: expected(id) }
    }

    line = Line { number: reader.line, text: "" }
    [number, name] = reader.row else fail line.error(expected(id))
    if number != id_text(id) or not is_name(name) { fail line.error(expected(id)) }
    if taken.has(name) { fail line.error("there's already a resource named {name}") }
    taken.add(name)
    names[id] = name
  }

  if reader.next() {
    fail LineError { number: reader.line, message: "the base has no more resources" }
  }

  names
}

fn expected(id: Id) -> Text { "expected {id_text(id)} and its name" }
