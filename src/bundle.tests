import ./qualifiers { parse_config, parse_device }
import ./source
import ./split { home_of, split }

test "a file's name tells its piece, even on a disk that ignores case" (config: Config) {
  key = home_of(config)
  stem = file_name(key).lower_ascii().trim_suffix(".rtb")
  expect (if stem == "base" { base } else { parse_config(stem) }) == key
}

test "the id of a split depends on both the table and the devices" {
  paris = [parse_device("fr-hdpi")]
  expect split_id_of("a", paris) != split_id_of("b", paris)
  expect split_id_of("a", paris) != split_id_of("a", [parse_device("fr-CA-hdpi")])
}

test "the CSV has a row for each download" {
  device = parse_device("fr-hdpi")
  bundle = Bundle(split(source.parse("0x1 a\nfr = #000000"), [device]), 1)
  expect bundle.downloads_csv([Listed { name: "Paris, 6e", device }]).lines() == [
    "device,qualifiers,file,bytes",
    "\"Paris, 6e\",fr-normal-hdpi,base.rtb,{bundle.files["base.rtb"].size}",
    "\"Paris, 6e\",fr-normal-hdpi,fr.rtb,{bundle.files["fr.rtb"].size}",
  ]
}
