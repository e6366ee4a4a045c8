import codec
import ./config { Config }
import ./samples { SampleVariant, table_of }
import ./source
import ./split { base }

fn base_file(split_id: u64, text: Str) -> List<u8> {
  encode(PieceTag { key: base, split_id }, source.parse(text))
}

fn before() -> List<u8> {
  base_file(1, "0x1 a\ndefault = \"Pay\"\n0x2 b\ndefault = @a\nCA = #000000\n0x3 c")
}

fn after() -> List<u8> {
  base_file(2, "0x4 d\nCA = icon \"d.png\"\n0x2 b\ndefault = @a\n0x1 a\ndefault = \"Allô\"")
}

fn sample_patch() -> List<u8> { make(before(), after()) else panic("there's no patch") }

test "there's a patch between any two pieces of one name" (
  variants: [List<SampleVariant>; 2],
  split_ids: [u64; 2],
) {
  files = [0, 1].map(at => {
    whole = table_of(variants[at].map(variant => {
      SampleVariant { ..variant, language: none, size: none, density: none }
    }))

    encode(PieceTag { key: base, split_id: split_ids[at] }, whole)
  })

  expect make(files[0], files[1]) is some(patch) and apply(patch, files[0]) == files[1]
}

test "there's no patch for a piece that `split` would have written another way" {
  var piece = load(after())
  piece.resources.sections[Config { density: 160 }] = Map()
  expect make(before(), encode(piece.tag, piece.resources)) is none
}

// `make` wrote this. A round trip wouldn't notice a change to both the writer and the reader.
const saved_patch = """
  525450317f9a1eda3ddd41d48b65a80525c557bbd6f87d1fad5c68e7f669b455c7ef790a86679c6db69ac644f5e27c8a
  a12d37af2a3db70b8b9f3216f93b0a8090e1df0bf284af4710ba9730cf1473b6e3c7c27e42a295b9f8b61bdc5042964f
  b45377f96bffd43d599265dd946be837d6bec89c9a9300
  """

test "a patch that's already been saved still applies" {
  patch = codec.from_hex(saved_patch.replace("\n", "")) else panic("it isn't hexadecimal")
  expect apply(patch, before()) == after()
}

test "a patch that's cut short anywhere, or has any bit flipped, is refused" {
  patch = sample_patch()
  piece = before()
  for at in 0..patch.size {
    expected = if at < 4 { Unusable.not_a_patch } else { Unusable.damaged }
    expect apply(patch[..at], piece) fails reason and reason == expected
    for bit in 0..8 {
      var flipped = copy patch
      flipped[at] ^= u8(1) << bit
      expect apply(flipped, piece) fails why and why == expected
    }
  }
}

test "a patch is refused for any other file" {
  patch = sample_patch()
  expect apply(patch, after()) fails :for_another_file
  expect apply(patch, []) fails :for_another_file
  for at in 0..before().size {
    var flipped = before()
    flipped[at] ^= 1
    expect apply(patch, flipped) fails :for_another_file
  }
}

test "a patch that doesn't give the piece that it promises is refused" {
  var patch = read(sample_patch())
  if each(true, false) { patch.split_id += 1 } else { patch.delta.old_lanes.push(0) }
  expect apply(write(patch), before()) fails :damaged
}
