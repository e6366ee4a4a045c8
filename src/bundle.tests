import ./qualifiers { parse_config, parse_device }
import ./split { home_of }

test "a file's name tells its piece, even on a disk that ignores case" (config: Config) {
  key = home_of(config)
  stem = file_name(key).lower_ascii().trim_suffix(".rtb")
  expect (if stem == "base" { base } else { parse_config(stem) }) == key
}

test "the id of a split depends on both the table and the devices" {
  paris = [parse_device("fr-hdpi")]
  expect split_id_of("a", paris) != split_id_of("b", paris)
  expect split_id_of("a", paris) != split_id_of("a", [parse_device("fr-CA-hdpi")])
}
