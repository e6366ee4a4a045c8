// Which of a folder's files count as the pieces of its release.
import ./bundle { base_name, file_name, is_piece_name, key_in, pieces_never_share_a_name }
import ./download_list { Download }
import ./folder { Fault, Folder }
import ./soundness { are_sound_names }
import ./split { base }
import ./table_file { TableFile, load, reads_as }

pub data Piece { contents: List<u8>, file: TableFile }

// Returns each piece that a row names, and each stray that counts, by its file's name.
pub fn read_pieces(folder: any Folder, rows: [Download]) -> Map<Text, Piece> {
  claim if succeeds {
    every name, piece in result { is_loaded(name, piece) }
  }

  var named = Map<Text, List<u8>>()
  for row in rows {
    if not named.has(row.file) { named[row.file] = folder.read(row.file) }
  }

  // A file that can't be read is reported ahead of one that's invalid, so all are read first.
  strays = read_strays(folder, rows, named)
  load_pieces(named, strays)
}

pub spec fn is_loaded(name: Text, piece: Piece) -> Bool {
  reads_as(piece.contents, piece.file)
    and (if name == base_name { are_sound_names(piece.file.resources.names) })
}

fn load_pieces(
  take named: Map<Text, List<u8>>,
  take strays: Map<Text, List<u8>>,
) -> Map<Text, Piece> {
  claim if succeeds {
    every name, piece in result {
      is_loaded(name, piece)
        and ((old named).get(name) == piece.contents or (old strays).get(name) == piece.contents)
    }
  }

  var pieces = Map<Text, Piece>()
  for name, contents in take named { pieces[name] = load_piece(name, contents) }

  split_id = pieces.get(base_name)?.file.tag?.split_id
  for name, contents in take strays {
    if load_stray(name, contents, split_id) is some(piece) { pieces[name] = piece }
  }

  pieces
}

fn load_piece(name: Str, take contents: List<u8>) -> Piece {
  claim if succeeds { result.contents == old contents and is_loaded(name, result) }

  file = load(contents) catch e { fail Fault { file: name, message: "{e}" } }
  if file.tag.map(tag => file_name(tag.key)) != name {
    fail Fault { file: name, message: "this isn't the piece that its name says" }
  }

  if file.tag is some(tag) {
    proof pieces_never_share_a_name(tag.key, base)
  }

  Piece { contents, file }
}

// ## Strays
// A stray is a file that no row names. It may be a piece whose rows were lost, so it counts if it's
// named as a piece that could fit a listed device, and is that piece, from the base's split.

fn read_strays(
  folder: any Folder,
  rows: [Download],
  named: Map<Text, List<u8>>,
) -> Map<Text, List<u8>> {
  var strays = Map<Text, List<u8>>()
  for name in folder.list_names() {
    if named.has(name) or not is_piece_name(name) { continue }
    key = key_in(name)
    could_fit = rows.any(row => row.listed.device.accepts(key))
    if could_fit and folder.is_file(name) { strays[name] = folder.read(name) }
  }

  strays
}

fn load_stray(name: Str, take contents: List<u8>, split_id: u64?) -> Piece? {
  piece = load_piece(name, contents) catch _ { return none }
  if piece.file.tag?.split_id == split_id { piece } else { none }
}
