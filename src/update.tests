import random
import ./bundle { split_id_of }
import ./devices
import ./folder { FakeFolder }
import ./shipment { ship }
import ./source

fn release_of(text: Str, device_list: Str) -> Release {
  listed = devices.parse(device_list)
  split_id = split_id_of(text, listed.map(entry => entry.device))
  Release.read(FakeFolder.of(ship(source.parse(text), listed, split_id)))
}

const greetings = """
  0x1 hello
    default = "Hello, and welcome back to the bank"
    de = "Hallo, und willkommen zurück bei der Bank"
    fr = "Bonjour, et bon retour à la banque"
  """

fn actions(update: Update) -> List<Text> {
  update.csv_text().lines().map(line => "{line.cut_last(',').0}")
}

test "identical files are kept, and only a device that's new to the list fetches anything" {
  before = release_of(greetings, "a = fr-mdpi\nb = de-mdpi")
  expect plan(before, before).files.is_empty()

  // A split's id doesn't depend on the devices' names.
  after = release_of(greetings, "b = fr-mdpi\nParis, 6e = de-mdpi")
  update = plan(before, after)
  sizes = Map.of(after.pieces.keys(), name => (name, after.pieces[name].contents.size))
  expect update.csv_text().lines() == [
    "device,action,file,bytes",
    "b,keep,base.rtb,0",
    "b,download,fr.rtb,{sizes["fr.rtb"]}",
    "b,delete,de.rtb,0",
    "\"Paris, 6e\",download,base.rtb,{sizes["base.rtb"]}",
    "\"Paris, 6e\",download,de.rtb,{sizes["de.rtb"]}",
  ]
}

test "a piece is only patched for a device that has it, and only what's fetched is saved" {
  update = plan(
    release_of(greetings, "a = fr-mdpi\nb = de-mdpi\nc = de-mdpi"),
    release_of(greetings, "b = fr-mdpi\na = fr-mdpi\nd = de-mdpi"),
  )

  expect actions(update)[1..] == [
    "b,patch,base.patch", "b,download,fr.rtb", "b,delete,de.rtb", "a,patch,base.patch",
    "a,patch,fr.patch", "d,download,base.rtb", "d,download,de.rtb",
  ]

  expect update.files.keys().sorted() == ["base.patch", "base.rtb", "de.rtb", "fr.patch", "fr.rtb"]
}

test "a piece is downloaded if its patch would be no smaller" {
  update = plan(
    release_of("0x1 a\nfr = #000000", "a = fr-mdpi"),
    release_of("0x1 a\nfr = #ffffff", "a = fr-mdpi"),
  )

  expect update.rows["a"]["fr.rtb"].action == :download and not update.files.has("fr.patch")
}

test "there's no update if a number has changed, even one that no device has a value for" {
  expect plan(release_of("0x1 a", "a = fr-mdpi"), release_of("0x2 a", "b = de-mdpi")) fails e
    and e.lines == ["a was 0x00000001 and is now 0x00000002"]
}

// ## A patch's size

data Label { id: Int, variants: List<(Text, Text)> }

fn Label.name(self) -> Text { "label/l{@id}" }

fn source_of(labels: [Label]) -> Text {
  labels
    .map(label => {
      variants = label.variants.map(((config, text)) => "{config} = \"{text}\"\n")
      "0x{label.id.hex(8)} {label.name()}\n{variants.join("")}"
    })
    .join("")
}

const configs: List<Text> = ["default", "fr", "fr-CA", "large"]

// Some labels share their text, which is then in the pool once.
fn random_label(edit rng: random.Rng, id: Int, share_of_configs: F64) -> Label {
  variants = configs.filter(_ => rng.chance(share_of_configs)).map(config => {
    (config, if rng.chance(0.1) { "OK" } else { "{rng.next().hex(16)}" })
  })

  Label { id: 0x7f010000 + id, variants }
}

test "20 labels among 5,000 cost under 4,000 bytes beyond their names and text" {
  set_time_limit(120s)

  // Unless every label has every variant, the order of the first one's decides the pieces' order.
  (share_of_configs, is_reordered) = each((1.0, false), (0.5, false), (0.5, true))
  var rng = random.new(1)
  var labels = List.filled_by(5_000, id => random_label(edit rng, id, share_of_configs))
  rng.shuffle(edit labels)
  labels[0] = random_label(edit rng, 5_000, 1.0)
  device_list = "Montreal = fr-CA-large-mdpi\nParis = fr-FR-mdpi"
  before = release_of(source_of(labels), device_list)

  var new_bytes = 0
  for step in 0..20 {
    at = if step < 3 { 0 } else { 1 + rng.below(labels.size - 1) }
    var label = random_label(edit rng, 6_000 + step, 1.0)
    if is_reordered { label.variants.reverse() }
    if step % 3 == 0 {
      _ = labels.remove(at)
      continue
    }

    new_bytes += label.variants.sum(((_, text)) => Int(text.size))
    if step % 3 == 1 {
      labels[at].variants = label.variants
    } else {
      new_bytes += label.name().size
      labels.insert(at, label)
    }
  }

  for _, rows in plan(before, release_of(source_of(labels), device_list)).rows {
    expect rows.values().sum(row => Int(row.bytes)) < 4_000 + new_bytes
  }
}
