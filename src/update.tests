import ./bundle { split_id_of }
import ./devices
import ./shipment { ship }
import ./source

fn release_of(text: Str, device_list: Str) -> Release {
  listed = devices.parse(device_list)
  split_id = split_id_of(text, listed.map(entry => entry.device))
  shipment = ship(source.parse(text), listed, split_id)
  Release(shipment.rows, shipment.bundle.files)
}

const greetings = """
  0x1 hello
    default = "Hello, and welcome back to the bank"
    de = "Hallo, und willkommen zurück bei der Bank"
    fr = "Bonjour, et bon retour à la banque"
  """

fn actions(update: Update) -> List<Text> {
  update.csv_text().lines().map(line => "{line.cut_last(',').0}")
}

test "identical files are kept, and only a device that's new to the list fetches anything" {
  before = release_of(greetings, "a = fr-mdpi\nb = de-mdpi")
  expect plan(before, before).files.is_empty()

  // A split's id doesn't depend on the devices' names.
  after = release_of(greetings, "b = fr-mdpi\nParis, 6e = de-mdpi")
  update = plan(before, after)
  sizes = Map.of(after.pieces.keys(), name => (name, after.pieces[name].contents.size))
  expect update.csv_text().lines() == [
    "device,action,file,bytes",
    "b,keep,base.rtb,0",
    "b,download,fr.rtb,{sizes["fr.rtb"]}",
    "b,delete,de.rtb,0",
    "\"Paris, 6e\",download,base.rtb,{sizes["base.rtb"]}",
    "\"Paris, 6e\",download,de.rtb,{sizes["de.rtb"]}",
  ]
}

test "a piece is only patched for a device that has it, and only what's fetched is saved" {
  update = plan(
    release_of(greetings, "a = fr-mdpi\nb = de-mdpi\nc = de-mdpi"),
    release_of(greetings, "b = fr-mdpi\na = fr-mdpi\nd = de-mdpi"),
  )

  expect actions(update)[1..] == [
    "b,patch,base.patch", "b,download,fr.rtb", "b,delete,de.rtb", "a,patch,base.patch",
    "a,patch,fr.patch", "d,download,base.rtb", "d,download,de.rtb",
  ]

  expect update.files.keys().sorted() == ["base.patch", "base.rtb", "de.rtb", "fr.patch", "fr.rtb"]
}

test "a piece is downloaded if its patch would be no smaller" {
  update = plan(
    release_of("0x1 a\nfr = #000000", "a = fr-mdpi"),
    release_of("0x1 a\nfr = #ffffff", "a = fr-mdpi"),
  )

  expect update.rows["a"]["fr.rtb"].action == :download and not update.files.has("fr.patch")
}

test "there's no update if a number has changed, even one that no device has a value for" {
  expect plan(release_of("0x1 a", "a = fr-mdpi"), release_of("0x2 a", "b = de-mdpi")) fails e
    and e.lines == ["a was 0x00000001 and is now 0x00000002"]
}
