import ./devices
import ./folder { FakeFolder }
import ./qualifiers { parse_config }
import ./shipment { ship }
import ./source
import ./table_file { PieceTag, encode }

const two_languages = "0x1 a\ndefault = \"Pay\"\nde = \"Zahlen\"\nfr = \"Payer\""

fn saved_folder() -> FakeFolder {
  listed = devices.parse("Paris = fr-mdpi\nBerlin = de-mdpi")
  FakeFolder.of(ship(source.parse(two_languages), listed, 7))
}

// Replaces a file, and its size in the list.
fn FakeFolder.put(edit self, name: Str, contents: [u8]) {
  @files[name] = copy contents
  for edit row in @rows {
    if row.file == name { row.bytes = contents.size }
  }
}

fn FakeFolder.fault(self) -> Fault? {
  _ = Release.read(self) catch Fault(fault) { return fault }
  none
}

test "a release has each device's files" {
  release = Release.read(saved_folder())
  expect release.holders.keys() == ["Paris", "Berlin"]
  expect release.holders["Berlin"].files.keys() == ["base.rtb", "de.rtb"]
  expect release.real_names() == Map.of_pairs([(1, "a")])
  expect release.installed(["base.rtb", "de.rtb"])
    == source.parse(two_languages.trim_suffix("\nfr = \"Payer\""))
}

test "a piece has to be whole, and of the listed size" {
  var saved = saved_folder()
  saved.rows[2].bytes = 1000
  size = saved.files["base.rtb"].size
  expect saved.fault()
    == Fault { file: "base.rtb", message: "this has {size} bytes, but is listed with 1,000" }
  saved.put("fr.rtb", copy saved.files["fr.rtb"][..20])
  expect saved.fault() == Fault { file: "fr.rtb", message: "this table is damaged or incomplete" }
}

test "a piece has to be the one that its name says" {
  var saved = saved_folder()
  name = each("base.rtb", "fr.rtb")
  saved.put(name, each(copy saved.files["de.rtb"], encode(none, source.parse(two_languages))))
  expect saved.fault() == Fault { file: name, message: "this isn't the piece that its name says" }
}

test "every device needs the base" {
  var saved = saved_folder()
  _ = saved.rows.remove(2)
  expect saved.fault() == Fault { file: "downloads.csv", message: "Berlin isn't given the base" }
}

test "the pieces have to come from one split, and fit their base" {
  var saved = saved_folder(), piece = Table {}
  key = parse_config("de")
  saved.put("de.rtb", encode(PieceTag { key, split_id: 8 }, piece))
  expect saved.fault() == Fault { file: none, message: "these pieces come from different splits" }
  piece.put(9, key, :color(0))
  saved.put("de.rtb", encode(PieceTag { key, split_id: 7 }, piece))
  expect saved.fault()?.message
    == "these pieces don't fit their base: 0x00000009 is used, but has no name"
}
