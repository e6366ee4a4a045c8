// A folder that `split` saved, once it's been read back and checked.
import ./bundle { base_name }
import ./config { Config, Device }
import ./download_list { Download, download_list_name }
import ./folder { Fault, Folder }
import ./hidden_names { look_hidden }
import ./install { Misfit, install_files }
import ./lines { as_text }
import ./name_list { checksum_name, name_list_name }
import ./pieces { Piece, is_loaded, read_pieces }
import ./resources { Id, Table }
import ./soundness { are_sound_names }
import ./table_file { TableFile }

// What the download list says of one device.
pub data Holder { device: Device, files: Set<Text> }

pub type Release {
  pub readonly holders: Map<Text, Holder>,  // By the device's name, in the list's order.
  pub readonly pieces: Map<Text, Piece>,    // By the file's name, even if no row has it.
  name_list: Map<Id, Text>?,                // The real names, if the base hides them.
}
  claim every _, holder in @holders {
    every name in holder.files { @pieces.has(name) }
  }

  claim every _, holder in @holders { are_enough(holder.files, @pieces, holder.device) }
  claim every name, _ in @pieces { name.ends_with(".rtb") }

  // A base that hides its names always comes with its real ones, so no hidden one is ever compared.
  claim @pieces.get(base_name) is some(base)
    and (@name_list is not none) == look_hidden(base.file.resources.names)

// Given all of these pieces, the device would select a variant from the one with this name.
pub spec fn selects_from(pieces: Map<Text, Piece>, device: Device, name: Text) -> Bool {
  opaque

  pieces.get(name) is some(piece) and any id: Id {
    any config: Config {
      piece.file.resources.selects(device, id, config) and every _, rival in pieces {
        every other: Config {
          if rival.file.resources.value(id, other) is not none and device.accepts(other) {
            other == config or device.prefers(config, other)
          }
        }
      }
    }
  }
}

spec fn are_enough(files: Set<Text>, pieces: Map<Text, Piece>, device: Device) -> Bool {
  every name, _ in pieces { files.has(name) or not selects_from(pieces, device, name) }
}

// The bytes of a piece, if the release gives it to this device.
pub spec fn Release.file_for(self, device_name: Str, name: Str) -> List<u8>? {
  holder = try @holders.get(device_name)
  if holder.files.has(name) { @pieces.get(name)?.contents } else { none }
}

// Every resource's name as a device has it, by its number.
pub fn Release.shown_names(self) -> read Map<Id, Text> { @pieces[base_name].file.resources.names }

// Every resource's name as the table's source has it, by its number.
pub fn Release.real_names(self) -> read Map<Id, Text> {
  if @name_list is some(names) { names } else { @shown_names() }
}

pub fn Release.hides_names(self) -> Bool { @name_list is not none }

// What a device has once it's installed its files.
pub fn Release.installed(self, files: [Text]) -> Table {
  install_files(files.map(name => @pieces[name].file)) catch _ {
    panic("a device's files were checked")
  }
}

// ## Reading

pub fn Release.read(folder: any Folder) -> Release {
  claim if succeeds { are_sound_names(result.real_names()) }

  // Each piece is what its file held.
  claim if succeeds {
    any pieces.load_pieces(named, strays) returned _ {
      every name, piece in result.pieces {
        is_loaded(name, piece)
          and (named.get(name) == piece.contents or strays.get(name) == piece.contents)
      }
    }
  }

  contents = folder.read(download_list_name)
  rows = download_list.parse(as_text(contents)) catch e {
    fail Fault { file: download_list_name, message: "{e}" }
  }

  assemble(folder, rows, read_pieces(folder, rows))
}

// This is apart from loading, since a type's claims may not rest on those of `load`.
fn assemble(folder: any Folder, rows: [Download], take pieces: Map<Text, Piece>) -> Release {
  require not rows.is_empty(), pieces.all((name, _) => name.ends_with(".rtb"))
  claim if succeeds { identical(result.pieces, old pieces) }
  claim if succeeds and result.hides_names() { are_sound_names(result.real_names()) }

  holders = holders_of(rows, pieces)

  // No two pieces share a variant, so if they all fit together, so do the base and any of the rest.
  check_downloads(holders, pieces, install_all(pieces))
  names = read_name_list(folder, pieces[base_name].file)
  Release { holders, pieces, name_list: names }
}

// Hidden names always agree with their numbers, so a base that has them needs its real ones too.
fn read_name_list(folder: any Folder, base: TableFile) -> Map<Id, Text>? {
  claim if succeeds { (result is not none) == look_hidden(base.resources.names) }
  claim if succeeds and result is some(names) { are_sound_names(names) }

  if not look_hidden(base.resources.names) { return none }
  contents = folder.read_if_there(name_list_name) else fail Fault {
    file: none,
    message: "the names are hidden, so numbers can't be checked without {name_list_name}",
  }

  names = name_list.parse(as_text(contents), base.resources.names.keys()) catch e {
    fail Fault { file: name_list_name, message: "{e}" }
  }

  split_id = base.tag?.split_id else panic("the base was checked to be a piece")
  checksum = folder.read_if_there(checksum_name)
  name_list.check_origin(names, split_id, checksum) catch e {
    fail Fault { file: name_list_name, message: e.message }
  }

  names
}

// ## Checking the download list against the pieces

fn holders_of(rows: [Download], pieces: Map<Text, Piece>) -> Map<Text, Holder> {
  claim if succeeds and not rows.is_empty() { pieces.has(base_name) }
  claim if succeeds {
    every _, holder in result {
      every name in holder.files { pieces.has(name) }
    }
  }

  var holders = Map<Text, Holder>()
  for at, row in rows {
    invariant at == 0 or holders.has(rows[0].listed.name)
    invariant every _, holder in holders {
      every name in holder.files { pieces.has(name) }
    }

    size = pieces[row.file].contents.size
    if size != row.bytes {
      fail Fault {
        file: row.file,
        message: "this has {size.with_commas()} bytes, but is listed with {row.bytes.with_commas()}",
      }
    }

    empty = Holder { device: row.listed.device, files: Set() }
    holders.get_or_insert(row.listed.name, empty).files.add(row.file)
  }

  for name, holder in holders {
    if not holder.files.has(base_name) {
      fail Fault { file: download_list_name, message: "{name} isn't given the base" }
    }
  }

  holders
}

fn install_all(pieces: Map<Text, Piece>) -> Table {
  claim if succeeds { is_all_of(result, pieces) }

  install_files(pieces.keys().map(name => pieces[name].file)) catch Misfit(e) {
    fail Fault { file: none, message: e.message }
  }
}

// `together` has the variants of all the pieces, and no others.
spec fn is_all_of(together: Table, pieces: Map<Text, Piece>) -> Bool {
  every id: Id {
    every config: Config {
      (together.value(id, config) is not none)
        == any _, piece in pieces { piece.file.resources.value(id, config) is not none }
    }
  }
}

fn check_downloads(holders: Map<Text, Holder>, pieces: Map<Text, Piece>, together: Table) {
  proved require is_all_of(together, pieces)
  claim if succeeds {
    every _, holder in holders { are_enough(holder.files, pieces, holder.device) }
  }

  // Many devices are of one kind, which is only looked at once.
  var needs = Map<Device, List<Text>>()
  for name, holder in holders {
    invariant every device, files in needs {
      every file, _ in pieces { files.has(file) or not selects_from(pieces, device, file) }
    }

    invariant every done, held in holders {
      _rest.has(done) or are_enough(held.files, pieces, held.device)
    }

    device = holder.device
    needed = needs.get_or_insert_by(device, () => needed_pieces(pieces, together, device))
    if needed.first_where(file => not holder.files.has(file)) is some(lacked) {
      fail Fault { file: download_list_name, message: "{name} needs {lacked}, but isn't given it" }
    }
  }
}

fn needed_pieces(pieces: Map<Text, Piece>, together: Table, device: Device) -> List<Text> {
  proved require is_all_of(together, pieces)
  claim every name, _ in pieces { result.has(name) or not selects_from(pieces, device, name) }

  selected = together.selected_configs(device)
  prove every name, piece in pieces {
    if selects_from(pieces, device, name) {
      any id: Id {
        any config: Config {
          together.selects(device, id, config)
            and piece.file.resources.value(id, config) is not none
        }
      }
    }
  }

  var needed = List<Text>()
  for name, piece in pieces {
    if has_any_of(piece.file.resources, selected) { needed.push(name) }
  }

  needed.sorted()
}

fn has_any_of(piece: Table, configs: Set<Config>) -> Bool {
  claim every id: Id {
    every config in configs { result or piece.value(id, config) is none }
  }

  piece.sections.any((config, section) => configs.has(config) and not section.is_empty())
}
