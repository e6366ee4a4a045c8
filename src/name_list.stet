// names.csv, which keeps the real names of a split that hides them, and names.crc, which ties that
// list to the split. No device downloads either.
import crc
import ./csv_list { ListReader, write_csv }
import ./lines { LineError }
import ./resources { Id, id_text }
import ./soundness { are_sound_names, is_name }

pub const name_list_name = "names.csv"
pub const checksum_name = "names.crc"

const heading: List<Text> = ["number", "name"]

pub fn csv_text(names: Map<Id, Text>) -> Text {
  var cells: List<List<Text>> = [heading]
  for id in names.keys().sorted() { cells.push([id_text(id), names[id]]) }
  write_csv(cells)
}

// Reads a list back, and refuses one that `split` couldn't have written for these numbers.
pub fn parse(text: Str, ids: [Id]) -> Map<Id, Text> {
  claim if succeeds { are_sound_names(result) }

  var reader = ListReader(text, heading)
  var names = Map<Id, Text>(), taken = Set<Text>()
  for id in ids.sorted() {
    invariant are_sound_names(names) and every _, seen in names { taken.has(seen) }

    previous = reader.line_number()
    if not reader.next() {
      fail LineError { number: previous + 1, message: expected(id) }
    }

    [number, name] = reader.cells() else fail reader.error(expected(id))
    if number != id_text(id) or not is_name(name) { fail reader.error(expected(id)) }
    if taken.has(name) { fail reader.error("there's already a resource named {name}") }
    taken.add(name)
    names[id] = name
  }

  if reader.next() { fail reader.error("the base has no more resources") }
  names
}

fn expected(id: Id) -> Text { "expected {id_text(id)} and its name" }

// ## The checksum

// This starts from the split's id, so that another release's list can't bring its own checksum.
fn checksum(names: Map<Id, Text>, split_id: u64) -> Text {
  crc.crc64(split_id, csv_text(names)).hex(16)
}

pub fn checksum_text(names: Map<Id, Text>, split_id: u64) -> Text {
  "{checksum(names, split_id)}\n"
}

pub table Untrusted | message: Str {
  no_checksum       | "this can't be checked without names.crc, so split the table again"
  wrong_checksum    | "this isn't the list that was saved with these pieces"
}

// Refuses names that weren't saved with this split. `saved` is its names.crc, if it has one.
pub fn check_origin(names: Map<Id, Text>, split_id: u64, saved: [u8]?) {
  found = saved else fail Untrusted.no_checksum
  if found.trim() != checksum(names, split_id).bytes { fail Untrusted.wrong_checksum }
}
