// Compresses a patch by arithmetic coding. The odds of each bit are learned from the byte before,
// so a long run of one byte costs almost nothing, and a random choice between two costs about a
// bit.
//
// Every number here is part of a patch's format.

// The chance that the next bit is set, in 2^32nds, and how many bits that's been learned from.
data Odds { chance: u32 = 1 << 31, seen: u8 = 0 }

// The coded bytes are a number within an interval, which each bit narrows.
type Coder { low: u32 = 0, high: u32 = 0xffff_ffff, odds: List<Odds> }

// A bit's odds depend on the byte before it, and on `prefix`, which is a 1 and then its own byte's
// earlier bits.
fn context_of(previous: u8, prefix: Int) -> Int { Int(previous) * 256 + prefix }

// The context of the bit that says whether another byte follows. No prefix is 0.
const more_follows = 0

fn Coder.new() -> Coder { Coder { odds: List.filled(256 * 256, Odds {}) } }

// The interval up to here stands for a set bit, and the rest for a clear one. Neither is empty.
fn Coder.boundary(self, context: Int) -> u32 {
  chance = max(Int(@odds[context].chance >> 16), 1)
  @low + u32((Int(@high - @low) * chance) >> 16)
}

fn Coder.narrow(edit self, context: Int, bit: Bool) {
  boundary = @boundary(context)
  if bit { @high = boundary } else { @low = boundary + 1 }

  // The first bits in a context count for the most, and later ones never stop counting.
  edit odds = @odds[context]
  surprise = (if bit { 0xffff_ffff } else { 0 }) - Int(odds.chance)
  odds.chance = u32(Int(odds.chance) + 2 * surprise / (2 * Int(odds.seen) + 3))
  if odds.seen < 255 { odds.seen += 1 }
}

// Removes the interval's first byte, if no later bit can change it.
fn Coder.take_settled(edit self) -> u8? {
  first = u8(@low >> 24)
  if first != @high >> 24 { return none }
  @low = @low <<% 8
  @high = (@high <<% 8) | 0xff
  first
}

// ## Compressing

type Writer { coder: Coder, coded: List<u8> = [] }

fn Writer.put(edit self, context: Int, bit: Bool) {
  @coder.narrow(context, bit)
  while @coder.take_settled() is some(byte) { @coded.push(byte) }
}

pub fn compress(plain: [u8]) -> List<u8> {
  var writer = Writer { coder: Coder() }, previous = u8(0)
  for byte in plain {
    writer.put(more_follows, true)
    for place in reverse 0..8 {
      prefix = (256 + Int(byte)) >> (place + 1)
      writer.put(context_of(previous, prefix), (byte >> place) & 1 == 1)
    }

    previous = byte
  }

  writer.put(more_follows, false)
  writer.coded.put_be32(writer.coder.low)
  writer.coded
}

// ## Expanding

// `window` has the four coded bytes that line up with the interval.
type Reader { coder: Coder, window: u32, rest: [u8] }

fn Reader.get(edit self, context: Int) -> Bool? {
  bit = @window <= @coder.boundary(context)
  @coder.narrow(context, bit)
  while @coder.take_settled() is not none {
    @window = (@window <<% 8) | try @rest.first()
    @rest = @rest[1..]
  }

  bit
}

// Returns none if the coded bytes end too soon or too late.
pub fn expand(coded: [u8]) -> List<u8>? {
  var reader = Reader { coder: Coder(), window: try coded.be32(0), rest: coded[4..] }
  var plain = List<u8>(), previous = u8(0)
  while try reader.get(more_follows) {
    var prefix = 1
    while prefix < 256 {
      bit = try reader.get(context_of(previous, prefix))
      prefix = 2 * prefix + if bit { 1 } else { 0 }
    }

    previous = u8(prefix - 256)
    plain.push(previous)
  }

  if reader.rest.is_empty() { plain } else { none }
}
