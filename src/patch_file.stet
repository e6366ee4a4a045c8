// The file that turns one piece into its next release. It has the four bytes "RTP1", the big-endian
// CRC-32 of the rest, and then a Patch in Stet's binary format, compressed.
import bytes { Bytes }
import crc
import ./compression { compress, expand }
import ./delta { Delta }
import ./table_file { PieceTag, encode, load }

const magic: [u8] = "RTP1"

data Patch {
  old_checksum: u64,
  new_checksum: u64,
  split_id: u64,  // The new piece's.
  delta: Delta,
}

Patch is Bytes { is_saved = true }

pub table Unusable | message: Str {
  not_a_patch      | "this isn't a patch"
  damaged          | "this patch is damaged or incomplete"
  for_another_file | "this patch was made from another file, or has already been applied"
}

pub spec fn turns(patch: [u8], before: [u8], after: [u8]) -> Bool {
  opaque

  apply(patch, before) returns patched and patched == after
}

// Returns none if no patch gives these very bytes, as for a piece that another program wrote in its
// own way.
pub fn make(before: [u8], after: [u8]) -> List<u8>? {
  claim if result is some(patch) { turns(patch, before, after) }

  patch = try propose(before, after)
  patched = apply(patch, before) catch _ { return none }
  if patched == after { patch } else { none }
}

fn propose(before: [u8], after: [u8]) -> List<u8>? {
  (old_file, new_file) = (load(before), load(after)) catch _ { return none }
  write(Patch {
    old_checksum: crc.crc64(0, before),
    new_checksum: crc.crc64(0, after),
    split_id: try new_file.tag?.split_id,
    delta: Delta.between(old_file.resources, new_file.resources),
  })
}

pub fn apply(patch_file: [u8], before: [u8]) -> List<u8> {
  // It only takes the file that the patch was made from, and only gives the one it was made for.
  claim if succeeds {
    read(patch_file) returns patch
      and crc.crc64(0, before) == patch.old_checksum
      and crc.crc64(0, result) == patch.new_checksum
  }

  patch = read(patch_file)
  if crc.crc64(0, before) != patch.old_checksum { fail Unusable.for_another_file }
  old_file = load(before) catch _ { fail Unusable.for_another_file }
  key = old_file.tag?.key else fail Unusable.for_another_file
  resources = patch.delta.applied_to(old_file.resources) else fail Unusable.damaged
  after = encode(PieceTag { key, split_id: patch.split_id }, resources)
  if crc.crc64(0, after) != patch.new_checksum { fail Unusable.damaged }
  after
}

fn write(patch: Patch) -> List<u8> {
  body = compress(bytes.encode(patch))
  concat([magic, crc.crc32(0, body).be_bytes(), body])
}

fn read(file: [u8]) -> Patch {
  rest = file.strip_prefix(magic) else fail Unusable.not_a_patch
  checksum = rest.be32(0) else fail Unusable.damaged
  body = rest[4..]
  if checksum != crc.crc32(0, body) { fail Unusable.damaged }
  encoded = expand(body) else fail Unusable.damaged
  bytes.try_decode<Patch>(encoded) else fail Unusable.damaged
}
