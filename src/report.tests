import ./qualifiers { parse_device }
import ./source
import ./split { split }

test "missing values and cycles get one warning for each kind of device" {
  whole = source.parse("0x2 b\nfr = #000000\n0x1 a\ndefault = @a\nfr = @b")
  expect warnings(whole, ["de-mdpi", "fr-mdpi", "de-160dpi"].map(text => parse_device(text)))
    == ["the whole table gives de-normal-mdpi no value for 2 resources, starting with a"]
}

test "the report says when nothing was dropped" {
  expect dropped_table(Table {}, split(Table {}, [])) == "No variant was dropped.\n"
}
