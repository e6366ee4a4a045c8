import codec
import ./listing { source_text }
import ./qualifiers { parse_config }
import ./samples { SampleVariant, table_of }
import ./source

fn sample_file() -> List<u8> {
  var resources = table_of([])
  config = parse_config("fr-CA-large-hdpi")
  resources.put(0, config, :label("Allô"))
  resources.put(1, config, :color(0x0a3d62ff))
  resources.put(2, config, :icon("logo.png"))
  resources.put(3, config, :reference(0))
  encode(PieceTag { key: parse_config("fr-large-hdpi"), split_id: 7 }, resources)
}

test "a file reads back" (tag: PieceTag?, variants: List<SampleVariant>) {
  resources = table_of(variants)
  expect decode(encode(tag, resources)) == TableFile { tag, resources }
}

// `compile` wrote this. A round trip wouldn't notice a change to both the writer and the reader.
const saved_table = """
  525442317d62017d829e1964bc836a9763c556de640141611b0200017f41626245416c6cc3b445612e706e6766842277
  9481fcfa67fde0e0e0e06401c16ae1001b0200017fc1265f1be6623d0a8422779481fcfa67fd18f083c720257fc09018
  6c18691866c06466c14bba19a3016201c1b0f3018422779481fcfa67fde0e0e0c240b018431841621b0200017fc11ba9
  01e0
  """

test "a table that's already been saved still loads" {
  file = codec.from_hex(saved_table.replace("\n", "")) else panic("it isn't hexadecimal")
  expect source_text(load(file).resources).lines() == [
    "0x00000001 a",
    `  default = "Allô"`,
    `  fil-419-large-hdpi = icon "a.png"`,
    "0x7f010002 b",
    "  default = #0a3d62e6",
    "  CA = @a",
  ]
}

test "a file that's cut short anywhere, or has any bit flipped, is refused" {
  file = sample_file()
  for at in 0..file.size {
    expected = if at < 4 { Unreadable.not_a_table } else { Unreadable.damaged }
    expect decode(file[..at]) fails reason and reason == expected
    for bit in 0..8 {
      var flipped = copy file
      flipped[at] ^= u8(1) << bit
      expect decode(flipped) fails why and why == expected
    }
  }
}

test "a body that isn't a table is refused, even with the right checksum" {
  body = sample_file()[8..] + [u8(0)]
  expect decode(concat([magic, crc.crc32(0, body).be_bytes(), body])) fails :damaged
}

fn piece_file(key: Str, resources: Table) -> List<u8> {
  encode(PieceTag { key: parse_config(key), split_id: 7 }, resources)
}

test "a piece that doesn't match its tag is refused" {
  var piece = Table {}
  piece.put(1, parse_config("fr-CA"), :reference(2))
  expect load(piece_file("fr", piece)).resources == piece
  expect load(piece_file(each("de", "fr-hdpi", "fr-CA", "default"), piece)) fails :not_as_tagged
  expect load(piece_file("fr-CA", Table {})) fails :not_as_tagged
  piece.names[1] = "a"
  expect load(piece_file("fr", piece)) fails :not_as_tagged
}

test "a whole table or a base that isn't sound is refused" {
  tag = each(none, PieceTag { key: base, split_id: 7 })
  var resources = table_of([])
  resources.put(0, base, :reference(9))
  expect load(encode(tag, resources)) fails :unnamed(9)
  resources.names[9] = "r9"
  expect load(encode(tag, resources)) == TableFile { tag, resources }
}

test "a position outside the pool is refused, even with the right checksum" {
  var packed = pack(table_of([]))
  packed.sections.get_or_insert(base, Map())[1] = :label(0)
  expect load(add_header(bytes.encode(Body { tag: none, packed }))) fails :damaged
}

// Otherwise the order in the file would decide which of the two counts.
test "a file that has a number, a variant or a config twice is refused" {
  var resources = Table {}
  for id in [Id('A'), Id('B')] { resources.names[id] = "r{id}" }
  for id in [Id('C'), Id('D')] { resources.put(id, Config { density: 'E' }, :color(0)) }
  resources.put(0, Config { density: 'F' }, :color(0))
  var body = copy encode(none, resources)[8..]
  second = u8(each('B', 'D', 'F'))
  at = body.find_last(second) else panic("it isn't stored as a byte")
  body[at] = 'Z'
  expect decode(add_header(body)).resources != resources
  body[at] = second - 1
  expect decode(add_header(body)) fails :damaged
}

// This reaches the checks behind the checksum, which would stop nearly all plain damage.
test "if a changed body is accepted, its listing compiles to the same table" {
  var resources = table_of([])
  resources.put(0, base, :reference(1))
  resources.put(1, base, :label("a"))
  resources.put(1, parse_config("fr-CA-large-hdpi"), :icon("b"))
  body = encode(none, resources)[8..]
  var accepted = 0
  for at in 0..body.size {
    for bit in 0..8 {
      var changed = copy body
      changed[at] ^= u8(1) << bit
      file = load(add_header(changed)) catch _ { continue }
      accepted += 1
      expect source.parse(source_text(file.resources)) == file.resources
    }
  }

  expect accepted > 0
}
