// A folder that `split` saved, once it's been read back and checked.
import ./bundle { base_name }
import ./config { Config, Device }
import ./download_list { Download, download_list_name }
import ./folder { Fault, Folder }
import ./hidden_names { look_hidden }
import ./install { Misfit, install_files }
import ./pieces { Piece, read_pieces }
import ./resources { Id, Table }
import ./soundness { are_sound_names }
import ./split { base }

// What the download list says of one device.
pub data Holder { device: Device, files: Set<Text> }

pub type Release {
  pub readonly holders: Map<Text, Holder>,  // By the device's name, in the list's order.
  pub readonly pieces: Map<Text, Piece>,    // By the file's name, even if no row has it.
  listed_names: Map<Id, Text>? = none,      // From names.csv, if the base hides them.
}
  claim every _, holder in @holders {
    every name in holder.files { @pieces.has(name) }
  }

  claim every _, holder in @holders { are_enough(holder.files, @pieces, holder.device) }
  claim every name, _ in @pieces { name.ends_with(".rtb") }
  claim @pieces.has(base_name)

// Given all of these pieces, the device would select a variant from the one with this name.
pub spec fn selects_from(pieces: Map<Text, Piece>, device: Device, name: Text) -> Bool {
  opaque

  pieces.get(name) is some(piece) and any id: Id {
    any config: Config {
      piece.file.resources.selects(device, id, config) and every _, rival in pieces {
        every other: Config {
          if rival.file.resources.value(id, other) is not none and device.accepts(other) {
            other == config or device.prefers(config, other)
          }
        }
      }
    }
  }
}

spec fn are_enough(files: Set<Text>, pieces: Map<Text, Piece>, device: Device) -> Bool {
  every name, _ in pieces { files.has(name) or not selects_from(pieces, device, name) }
}

// The bytes of a piece, if the release gives it to this device.
pub spec fn Release.file_for(self, device_name: Str, name: Str) -> List<u8>? {
  holder = try @holders.get(device_name)
  if holder.files.has(name) { @pieces.get(name)?.contents } else { none }
}

pub fn Release.new(rows: [Download], folder: any Folder) -> Release {
  claim if succeeds { are_sound_names(result.names()) }

  assemble(rows, read_pieces(folder, rows))
}

// This is apart from loading, since a type's claims may not rest on those of `load`.
fn assemble(rows: [Download], take pieces: Map<Text, Piece>) -> Release {
  require not rows.is_empty(), pieces.all((name, _) => name.ends_with(".rtb"))
  claim if succeeds { identical(result.pieces, old pieces) }

  var holders = Map<Text, Holder>()
  for at, row in rows {
    invariant at == 0 or holders.has(rows[0].listed.name)
    invariant every _, holder in holders {
      every name in holder.files { pieces.has(name) }
    }

    size = pieces[row.file].contents.size
    if size != row.bytes {
      fail Fault {
        file: row.file,
        message: "this has {size.with_commas()} bytes, but is listed with {row.bytes.with_commas()}",
      }
    }

    empty = Holder { device: row.listed.device, files: Set() }
    holders.get_or_insert(row.listed.name, empty).files.add(row.file)
  }

  for name, holder in holders {
    if not holder.files.has(base_name) {
      fail Fault { file: download_list_name, message: "{name} isn't given the base" }
    }
  }

  // No two pieces share a variant, so if they all fit together, so do the base and any of the rest.
  check_downloads(holders, pieces, install_all(pieces))
  Release { holders, pieces }
}

fn install_all(pieces: Map<Text, Piece>) -> Table {
  claim if succeeds { is_all_of(result, pieces) }

  install_files(pieces.keys().map(name => pieces[name].file)) catch Misfit(e) {
    fail Fault { file: none, message: e.message }
  }
}

// `together` has the variants of all the pieces, and no others.
spec fn is_all_of(together: Table, pieces: Map<Text, Piece>) -> Bool {
  every id: Id {
    every config: Config {
      (together.value(id, config) is not none)
        == any _, piece in pieces { piece.file.resources.value(id, config) is not none }
    }
  }
}

fn check_downloads(holders: Map<Text, Holder>, pieces: Map<Text, Piece>, together: Table) {
  proved require is_all_of(together, pieces)
  claim if succeeds {
    every _, holder in holders { are_enough(holder.files, pieces, holder.device) }
  }

  // Many devices are of one kind, which is only looked at once.
  var needs = Map<Device, List<Text>>()
  for name, holder in holders {
    invariant every device, files in needs {
      every file, _ in pieces { files.has(file) or not selects_from(pieces, device, file) }
    }

    invariant every done, held in holders {
      _rest.has(done) or are_enough(held.files, pieces, held.device)
    }

    device = holder.device
    needed = needs.get_or_insert_by(device, () => needed_pieces(pieces, together, device))
    if needed.first_where(file => not holder.files.has(file)) is some(lacked) {
      fail Fault { file: download_list_name, message: "{name} needs {lacked}, but isn't given it" }
    }
  }
}

fn needed_pieces(pieces: Map<Text, Piece>, together: Table, device: Device) -> List<Text> {
  proved require is_all_of(together, pieces)
  claim every name, _ in pieces { result.has(name) or not selects_from(pieces, device, name) }

  selected = together.selected_configs(device)
  prove every name, piece in pieces {
    if selects_from(pieces, device, name) {
      any id: Id {
        any config: Config {
          together.selects(device, id, config)
            and piece.file.resources.value(id, config) is not none
        }
      }
    }
  }

  var needed = List<Text>()
  for name, piece in pieces {
    if has_any_of(piece.file.resources, selected) { needed.push(name) }
  }

  needed.sorted()
}

fn has_any_of(piece: Table, configs: Set<Config>) -> Bool {
  claim every id: Id {
    every config in configs { result or piece.value(id, config) is none }
  }

  piece.sections.any((config, section) => configs.has(config) and not section.is_empty())
}

pub fn Release.split_id(self) -> u64 {
  @pieces[base_name].file.tag?.split_id else panic("the base was checked to be a piece")
}

// Every resource's name as a device has it, by its number.
pub fn Release.shown_names(self) -> read Map<Id, Text> { @pieces[base_name].file.resources.names }

// Every resource's real name, unless the release lacks those.
pub fn Release.names(self) -> read Map<Id, Text> {
  if @listed_names is some(names) { names } else { @shown_names() }
}

pub fn Release.hides_names(self) -> Bool { look_hidden(@shown_names()) }

pub spec fn Release.lacks_real_names(self) -> Bool { @listed_names is none and @hides_names() }

pub fn Release.set_real_names(edit self, take names: Map<Id, Text>) { @listed_names = names }

// What a device has once it's installed its files.
pub fn Release.installed(self, files: [Text]) -> Table {
  install_files(files.map(name => @pieces[name].file)) catch _ {
    panic("a device's files were checked")
  }
}
