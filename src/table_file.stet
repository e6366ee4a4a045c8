// The binary file of a whole table or a piece. It has the four bytes "RTB1", the big-endian CRC-32
// of the rest, and then a Body in Stet's binary format.
import bytes { Bytes }
import crc
import ./config { Config }
import ./pool { Packed, pack }
import ./resources { Id, Table }
import ./soundness { check_sound, is_sound }
import ./split { base, home_of }

part proofs/table_file

const magic: [u8] = "RTB1"

// Says which piece a file is. All the pieces of one split have the same `split_id`.
pub data PieceTag { key: Config, split_id: u64 }

// A whole table has no tag.
pub data TableFile { tag: PieceTag? = none, resources: Table }

data Body { tag: PieceTag?, packed: Packed }
Body is Bytes { is_saved = true }

pub table Unreadable | message: Str {
  not_a_table        | "this isn't a compiled resource table"
  damaged            | "this table is damaged or incomplete"
  not_as_tagged      | "this piece holds something that belongs in another"
}

pub Unreadable is Shown {
  fn text(self) -> Text { @message }
}

// A whole table and a base have to be sound by themselves. An optional piece has no names, so its
// numbers can only be checked once it's installed.
pub spec fn TableFile.is_valid(self) -> Bool {
  tag = @tag else return is_sound(@resources)
  is_piece_for(tag.key, @resources) and (if tag.key == base { is_sound(@resources) })
}

pub spec fn is_piece_for(key: Config, piece: Table) -> Bool {
  key.region is none and (key == base or piece.names.is_empty()) and every id: Id {
    every config: Config {
      if piece.value(id, config) is not none { home_of(config) == key }
    }
  }
}

// These bytes hold the tag and the resources. Proofs say this in place of calling `decode`, which
// isn't known to return since it could run out of memory.
pub spec fn is_file_of(file: [u8], tag: PieceTag?, resources: Table) -> Bool {
  opaque

  check_header(file) returns encoded and any body: Body {
    bytes.spells(encoded, body) and body.tag == tag and body.packed.holds(resources)
  }
}

pub spec fn is_valid_file(file: [u8]) -> Bool {
  any written: TableFile {
    is_file_of(file, written.tag, written.resources) and written.is_valid()
  }
}

// `found` is whatever was written in the file.
pub spec fn reads_as(file: [u8], found: TableFile) -> Bool {
  every tag: PieceTag? {
    every resources: Table {
      if is_file_of(file, tag, resources) { found.tag == tag and found.resources == resources }
    }
  }
}

pub fn encode(tag: PieceTag?, resources: Table) -> List<u8> {
  // A table or a piece reads back as it was written, from its own file alone.
  claim decode(result) == TableFile { tag, resources }
  claim is_file_of(result, tag, resources)
  claim terminates
  claim never panics

  add_header(bytes.encode(Body { tag, packed: pack(resources) }))
}

pub fn load(file: [u8]) -> TableFile {
  // It accepts exactly the files that decode as something valid, and returns what they hold.
  claim if succeeds {
    result.is_valid() and decode(file) returns held and identical(result, held)
  }

  claim if decode(file) returns held and held.is_valid() { succeeds }
  claim if is_valid_file(file) { succeeds }
  claim if succeeds { reads_as(file, result) }

  // No file can make a reader hang or crash.
  claim terminates
  claim never panics

  held = decode(file)
  prove every written: TableFile {
    if is_file_of(file, written.tag, written.resources) and written.is_valid() { held.is_valid() }
  } by {
    equal_file_is_valid(held, written)
  }

  if held.tag is some(tag) and not matches_tag(tag, held.resources) {
    fail Unreadable.not_as_tagged
  }

  if held.tag is none or held.tag?.key == base { check_sound(held.resources) }
  held
}

fn matches_tag(tag: PieceTag, piece: Table) -> Bool {
  claim result == is_piece_for(tag.key, piece)

  tag.key.region is none
    and (tag.key == base or piece.names.is_empty())
    and piece.sections.all((config, section) => section.is_empty() or home_of(config) == tag.key)
}

// This doesn't check what the file holds, so commands use `load`.
pub fn decode(file: [u8]) -> TableFile {
  claim every tag: PieceTag? {
    every resources: Table {
      if is_file_of(file, tag, resources) {
        succeeds and result.tag == tag and result.resources == resources
      }
    }
  }

  claim terminates
  claim never panics

  decode_body(check_header(file))
}

fn decode_body(encoded: [u8]) -> TableFile {
  claim every written: Body {
    every resources: Table {
      if bytes.spells(encoded, written) and written.packed.holds(resources) {
        succeeds and result.tag == written.tag and result.resources == resources
      }
    }
  }

  proof maps_go_by_entries()
  body = bytes.try_decode<Body>(encoded) else fail Unreadable.damaged
  prove every written: Body {
    if bytes.spells(encoded, written) { identical(written, body) }
  }

  TableFile { tag: body.tag, resources: body.packed.unpack() else fail Unreadable.damaged }
}

fn add_header(body: [u8]) -> List<u8> {
  claim check_header(result) == body

  var file = copy magic
  file.put_be32(crc.crc32(0, body))
  file.extend(body)
  file
}

// Returns what follows the header.
fn check_header(file: [u8]) -> [u8] {
  if not file.starts_with(magic) { fail Unreadable.not_a_table }
  checksum = file.be32(magic.size) else fail Unreadable.damaged
  body = file[magic.size + 4..]
  if checksum != crc.crc32(0, body) { fail Unreadable.damaged }
  body
}

pub table Mismatch   | message: Str {
  whole_among_others | "a whole table can't be combined with other files"
  different_splits   | "these pieces come from different splits"
  no_base            | "the base is missing from these pieces"
}

// These are the tags of one whole table, or of a base and other pieces from the same split.
pub spec fn belong_together(tags: [PieceTag?]) -> Bool {
  (tags.size == 1 and tags[0] is none) or any base_tag in tags {
    base_tag is some(first)
      and first.key == base
      and every tag in tags { tag is some(piece) and piece.split_id == first.split_id }
  }
}

pub fn check_together(tags: [PieceTag?]) {
  claim succeeds == belong_together(tags)

  // Pieces of two splits are never mixed, wherever they come in the list.
  claim if succeeds {
    every a in tags {
      every b in tags { a?.split_id == b?.split_id }
    }
  }

  if tags is [none] { return }
  pieces = tags.map(tag => tag else fail Mismatch.whole_among_others)
  base_tag = pieces.first_where(piece => piece.key == base) else fail Mismatch.no_base
  if pieces.any(piece => piece.split_id != base_tag.split_id) { fail Mismatch.different_splits }
}
