import random

test "bytes expand to what was compressed" (runs: List<(u8, u8)>, tail: List<u8>) {
  plain = runs.flat_map(((byte, count)) => List.filled(count, byte)) + tail
  expect expand(compress(plain)) == plain
}

test "so do many random bytes" {
  var rng = random.new(1)
  plain = rng.bytes(200_000)
  expect expand(compress(plain)) == plain
}

test "a long run costs almost nothing, even if it's broken" {
  var plain = List.filled(200_000, u8(each(0, 1, 255)))
  plain[150_000] = 7
  coded = compress(plain)
  expect coded.size < 40 and expand(coded) == plain
}

test "a choice between two bytes costs about a bit" {
  var rng = random.new(1)
  expect compress(List.filled_by(8_000, _ => u8(1 + rng.below(2)))).size < 1_050
}

test "coded bytes that are cut short, or go on, are refused" {
  coded = compress("We will never ask for your PIN.")
  for size in 0..coded.size { expect expand(coded[..size]) is none }
  expect expand(coded + [u8(0)]) is none
}

test "no bytes make expanding crash" (coded: [u8; 6]) { _ = expand(coded) }
