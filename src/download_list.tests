import ./samples { SampleDevice, SampleVariant, table_of }
import ./source
import ./split { split }

test "the CSV has a row for each download" {
  device = parse_device("fr-hdpi")
  bundle = Bundle(split(source.parse("0x1 a\nfr = #000000"), [device]), 1)
  expect csv_text(downloads(bundle, [Listed { name: "Paris, 6e", device }])).lines() == [
    "device,qualifiers,file,bytes",
    "\"Paris, 6e\",fr-normal-hdpi,base.rtb,{bundle.files["base.rtb"].size}",
    "\"Paris, 6e\",fr-normal-hdpi,fr.rtb,{bundle.files["fr.rtb"].size}",
  ]
}

test "any name survives the CSV" (name: Text) {
  listed = Listed { name: "\"{name},\r", device: parse_device("fr-hdpi") }
  text = csv_text([Download { listed, file: "base.rtb", bytes: 1234 }])
  expect csv.rows(text, ',')[1] == [listed.name, "fr-normal-hdpi", "base.rtb", "1234"]
}

test "a list reads back" (variants: List<SampleVariant>, samples: [SampleDevice; 3], name: Text) {
  listed = [0, 1, 2].map(at => Listed { name: "{name}\"{at},", device: samples[at].device() })
  bundle = Bundle(split(table_of(variants), listed.map(entry => entry.device)), 1)
  rows = downloads(bundle, listed)
  expect parse(csv_text(rows)) == rows
}

const first_line = "device,qualifiers,file,bytes\n"

test "a list needs its heading, and a device" {
  expect parse(each("", "device,action,file,bytes\n", "a,fr-mdpi,base.rtb,1\n")) fails LineError {
    number: 1,
    ..,
  }

  expect parse(first_line) fails e and e.message == "no device is listed"
}

test "a row that split couldn't have written is refused" {
  (row, message) = each(
    ("b,fr-mdpi,fr.rtb", "expected four cells"),
    ("b,fr-mdpi,fr.rtb,1,1", "expected four cells"),
    ("\"b,fr-mdpi,fr.rtb,1", "a quote isn't closed"),
    (",fr-mdpi,fr.rtb,1", "a device needs a name"),
    ("c,fr,base.rtb,1", "a device needs a language and a density, as in fr-xhdpi"),
    ("b,fr-mdpi,fr.rtb,-1", "'-1' isn't a number of bytes"),
    ("b,fr-mdpi,fr.rtb,", "'' isn't a number of bytes"),
    ("b,fr-mdpi,fr.rtb,99999999999999999999", "'99999999999999999999' isn't a number of bytes"),
    ("b,fr-mdpi,base.rtb,1", "b already has base.rtb"),
    ("b,fr-hdpi,fr.rtb,1", "there's already a device named b"),
    ("a,fr-mdpi,fr.rtb,1", "there's already a device named a"),
  )

  expect parse("{first_line}a,fr-mdpi,base.rtb,1\nb,fr-mdpi,base.rtb,1\n{row}\n") fails e
    and e == LineError { number: 4, message }
}

test "a list can only name pieces" {
  file = each(
    "",
    "fr",
    "../fr.rtb",
    "/fr.rtb",
    "fr-CA.rtb",
    "default.rtb",
    "160dpi.rtb",
    download_list_name,
  )
  expect parse("{first_line}a,fr-mdpi,{file},1\n") fails e
    and e.message == "'{file}' isn't the name of a piece"
}
