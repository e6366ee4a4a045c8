import ./qualifiers { parse_config }
import ./samples { SampleVariant, table_of }

fn sample_file() -> List<u8> {
  var resources = table_of([])
  config = parse_config("fr-CA-large-hdpi")
  resources.put(0, config, :label("Allô"))
  resources.put(1, config, :color(0x0a3d62ff))
  resources.put(2, config, :icon("logo.png"))
  resources.put(3, config, :reference(0))
  encode(PieceTag { key: parse_config("fr-large-hdpi"), split_id: 7 }, resources)
}

test "a file reads back" (tag: PieceTag?, variants: List<SampleVariant>) {
  resources = table_of(variants)
  expect decode(encode(tag, resources)) == TableFile { tag, resources }
}

test "a file that's cut short anywhere, or has any bit flipped, is refused" {
  file = sample_file()
  for at in 0..file.size {
    expected = if at < 4 { Unreadable.not_a_table } else { Unreadable.damaged }
    expect decode(file[..at]) fails reason and reason == expected
    for bit in 0..8 {
      var flipped = copy file
      flipped[at] ^= u8(1) << bit
      expect decode(flipped) fails why and why == expected
    }
  }
}

test "a body that isn't a table is refused, even with the right checksum" {
  body = sample_file()[8..] + [u8(0)]
  expect decode(concat([magic, crc.crc32(0, body).be_bytes(), body])) fails :damaged
}
