import ./qualifiers { parse_device }
import ./source
import ./split { split }

test "the CSV has a row for each download" {
  device = parse_device("fr-hdpi")
  bundle = Bundle(split(source.parse("0x1 a\nfr = #000000"), [device]), 1)
  expect csv_text(downloads(bundle, [Listed { name: "Paris, 6e", device }])).lines() == [
    "device,qualifiers,file,bytes",
    "\"Paris, 6e\",fr-normal-hdpi,base.rtb,{bundle.files["base.rtb"].size}",
    "\"Paris, 6e\",fr-normal-hdpi,fr.rtb,{bundle.files["fr.rtb"].size}",
  ]
}

test "any name survives the CSV" (name: Text) {
  listed = Listed { name: "\"{name},\r", device: parse_device("fr-hdpi") }
  text = csv_text([Download { listed, file: "base.rtb", bytes: 1234 }])
  expect csv.rows(text, ',')[1] == [listed.name, "fr-normal-hdpi", "base.rtb", "1234"]
}
