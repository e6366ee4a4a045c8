// A folder that `split` saved, once it's been read back and checked.
import ./bundle { file_name, list_name }
import ./config { Device }
import ./download_list { Download }
import ./install { Misfit, install_files }
import ./resources { Id, Table }
import ./soundness { Flaw }
import ./table_file { TableFile, Unreadable, load, reads_as }

const base_name = "base.rtb"

pub data Piece { contents: List<u8>, file: TableFile }

// What the download list says of one device.
pub data Holder { device: Device, files: Set<Text> }

pub type Release {
  pub readonly holders: Map<Text, Holder>,  // By the device's name, in the list's order.
  pub readonly pieces: Map<Text, Piece>,    // By the file's name.
}
  claim every _, holder in @holders {
    every name in holder.files { @pieces.has(name) }
  }

// What's wrong with a folder, and in which file, if it's in just one.
pub data Fault { file: Text?, message: Text }

// `files` has the contents of each piece that the rows name.
pub fn Release.new(rows: [Download], take files: Map<Text, List<u8>>) -> Release {
  claim if succeeds {
    every name, piece in result.pieces {
      (old files).get(name) == piece.contents and reads_as(piece.contents, piece.file)
    }
  }

  var pieces = Map<Text, Piece>()
  for name, contents in take files { pieces[name] = load_piece(name, contents) }

  var holders = Map<Text, Holder>()
  for row in rows {
    size = pieces[row.file].contents.size
    if size != row.bytes {
      fail Fault {
        file: row.file,
        message: "this has {size.with_commas()} bytes, but is listed with {row.bytes.with_commas()}",
      }
    }

    empty = Holder { device: row.listed.device, files: Set() }
    holders.get_or_insert(row.listed.name, empty).files.add(row.file)
  }

  for name, holder in holders {
    if not holder.files.has(base_name) {
      fail Fault { file: list_name, message: "{name} isn't given the base" }
    }
  }

  // No two pieces share a variant, so if they all fit together, so do the base and any of the rest.
  _ = install_files(pieces.map((_, piece) => piece.file)) catch Misfit(e) {
    fail Fault { file: none, message: e.message }
  }

  Release { holders, pieces }
}

fn load_piece(name: Str, take contents: List<u8>) -> Piece {
  file = load(contents) catch e {
    message: Text = match e {
      Unreadable(reason) => reason.message
      Flaw(flaw) => "{flaw}"
    }

    fail Fault { file: name, message }
  }

  if file.tag.map(tag => file_name(tag.key)) != name {
    fail Fault { file: name, message: "this isn't the piece that its name says" }
  }

  Piece { contents, file }
}

// Every resource's name, by its number.
pub fn Release.names(self) -> read Map<Id, Text> { @pieces[base_name].file.resources.names }

// What a device has once it's installed its files.
pub fn Release.installed(self, files: [Text]) -> Table {
  install_files(files.map(name => @pieces[name].file)) catch _ {
    panic("a device's files were checked")
  }
}
