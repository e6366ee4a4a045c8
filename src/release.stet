// A folder that `split` saved, once it's been read back and checked.
import ./bundle { file_name, list_name, pieces_never_share_a_name }
import ./config { Config, Device }
import ./download_list { Download }
import ./hidden_names { look_hidden }
import ./install { Misfit, install_files }
import ./resources { Id, Table }
import ./soundness { Flaw, are_sound_names }
import ./split { base }
import ./table_file { TableFile, Unreadable, load, reads_as }

const base_name = "base.rtb"

pub data Piece { contents: List<u8>, file: TableFile }

// What the download list says of one device.
pub data Holder { device: Device, files: Set<Text> }

pub type Release {
  pub readonly holders: Map<Text, Holder>,  // By the device's name, in the list's order.
  pub readonly pieces: Map<Text, Piece>,    // By the file's name.
  listed_names: Map<Id, Text>? = none,      // From names.csv, if the base hides them.
}
  claim every _, holder in @holders {
    every name in holder.files { @pieces.has(name) }
  }

  claim every _, holder in @holders { are_enough(holder.files, @pieces, holder.device) }
  claim every name, _ in @pieces { name.ends_with(".rtb") }
  claim @pieces.has(base_name)

// Given all of these pieces, the device would select a variant from the one with this name.
pub spec fn selects_from(pieces: Map<Text, Piece>, device: Device, name: Text) -> Bool {
  pieces.get(name) is some(piece) and any id: Id {
    any config: Config {
      piece.file.resources.selects(device, id, config) and every _, rival in pieces {
        every other: Config {
          if rival.file.resources.value(id, other) is not none and device.accepts(other) {
            other == config or device.prefers(config, other)
          }
        }
      }
    }
  }
}

spec fn are_enough(files: Set<Text>, pieces: Map<Text, Piece>, device: Device) -> Bool {
  every name, _ in pieces { files.has(name) or not selects_from(pieces, device, name) }
}

// The bytes of a piece, if the release gives it to this device.
pub spec fn Release.file_for(self, device_name: Str, name: Str) -> List<u8>? {
  holder = try @holders.get(device_name)
  if holder.files.has(name) { @pieces.get(name)?.contents } else { none }
}

// What's wrong with a folder, and in which file, if it's in just one.
pub data Fault { file: Text?, message: Text }

// `files` has the contents of each piece that the rows name.
pub fn Release.new(rows: [Download], take files: Map<Text, List<u8>>) -> Release {
  claim if succeeds { are_sound_names(result.names()) }
  claim if succeeds {
    every name, piece in result.pieces {
      (old files).get(name) == piece.contents and reads_as(piece.contents, piece.file)
    }
  }

  var pieces = Map<Text, Piece>()
  for name, contents in take files {
    invariant if pieces.get(base_name) is some(piece) {
      are_sound_names(piece.file.resources.names)
    }

    pieces[name] = load_piece(name, contents)
  }

  assemble(rows, pieces)
}

// This is apart from loading, since a type's claims may not rest on those of `load`.
fn assemble(rows: [Download], take pieces: Map<Text, Piece>) -> Release {
  require not rows.is_empty(), pieces.all((name, _) => name.ends_with(".rtb"))
  claim if succeeds { identical(result.pieces, old pieces) }

  var holders = Map<Text, Holder>()
  for at, row in rows {
    invariant at == 0 or holders.has(rows[0].listed.name)
    invariant every _, holder in holders {
      every name in holder.files { pieces.has(name) }
    }

    size = pieces[row.file].contents.size
    if size != row.bytes {
      fail Fault {
        file: row.file,
        message: "this has {size.with_commas()} bytes, but is listed with {row.bytes.with_commas()}",
      }
    }

    empty = Holder { device: row.listed.device, files: Set() }
    holders.get_or_insert(row.listed.name, empty).files.add(row.file)
  }

  for name, holder in holders {
    if not holder.files.has(base_name) {
      fail Fault { file: list_name, message: "{name} isn't given the base" }
    }
  }

  // No two pieces share a variant, so if they all fit together, so do the base and any of the rest.
  _ = install_files(pieces.map((_, piece) => piece.file)) catch Misfit(e) {
    fail Fault { file: none, message: e.message }
  }

  Release { holders, pieces }
}

fn load_piece(name: Str, take contents: List<u8>) -> Piece {
  claim if succeeds {
    result.contents == old contents and reads_as(result.contents, result.file)
  }

  claim if succeeds and name == base_name { are_sound_names(result.file.resources.names) }

  file = load(contents) catch e {
    message: Text = match e {
      Unreadable(reason) => reason.message
      Flaw(flaw) => "{flaw}"
    }

    fail Fault { file: name, message }
  }

  if file.tag.map(tag => file_name(tag.key)) != name {
    fail Fault { file: name, message: "this isn't the piece that its name says" }
  }

  if file.tag is some(tag) {
    proof pieces_never_share_a_name(tag.key, base)
  }

  Piece { contents, file }
}

// Every resource's name as a device has it, by its number.
pub fn Release.shown_names(self) -> read Map<Id, Text> { @pieces[base_name].file.resources.names }

// Every resource's real name, unless the release lacks those.
pub fn Release.names(self) -> read Map<Id, Text> {
  if @listed_names is some(names) { names } else { @shown_names() }
}

pub fn Release.lacks_real_names(self) -> Bool {
  @listed_names is none and look_hidden(@shown_names())
}

pub fn Release.set_real_names(edit self, take names: Map<Id, Text>) { @listed_names = names }

// What a device has once it's installed its files.
pub fn Release.installed(self, files: [Text]) -> Table {
  install_files(files.map(name => @pieces[name].file)) catch _ {
    panic("a device's files were checked")
  }
}
