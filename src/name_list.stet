// names.csv, which keeps the real names of a split that hides them. No device downloads it.
import ./download_list { write_csv }
import ./listing { id_text }
import ./resources { Id }

pub const name_list_name = "names.csv"

pub fn csv_text(names: Map<Id, Text>) -> Text {
  var cells: List<List<Text>> = [["number", "name"]]
  for id in names.keys().sorted() { cells.push([id_text(id), names[id]]) }
  write_csv(cells)
}
