// The files that a split is shipped as.
import crc
import ./config { Config, Device }
import ./qualifiers { config_text, device_text, parse_config, texts_differ }
import ./split { Split, base, home_of }
import ./table_file { PieceTag, TableFile, decode, encode, is_file_of }

pub const base_name = "base.rtb"

// The files are kept by the names that they're saved under.
pub data Bundle { divided: Split, files: Map<Text, List<u8>> }

pub spec fn Bundle.has_files_of(self, split_id: u64) -> Bool {
  every key, resources in @divided.pieces {
    @files.get(file_name(key)) is some(file)
      and is_file_of(file, PieceTag { key, split_id }, resources)
  }
}

pub fn Bundle.new(take divided: Split, split_id: u64) -> Bundle {
  claim identical(result.divided, old divided)

  // The file with a piece's name reads back as that piece.
  claim every key, resources in result.divided.pieces {
    result.files.get(file_name(key)) is some(file)
      and decode(file) == TableFile { tag: PieceTag { key, split_id }, resources }
  }

  claim result.has_files_of(split_id)

  // There's no other file.
  claim every name, _ in result.files {
    any key, _ in result.divided.pieces { name == file_name(key) }
  }

  var files = Map<Config, List<u8>>()
  for key, piece in divided.pieces {
    invariant every done, _ in files { divided.pieces.has(done) }
    invariant every done, resources in divided.pieces {
      _rest.has(done)
        or (files.get(done) is some(file)
          and is_file_of(file, PieceTag { key: done, split_id }, resources))
    }

    files[key] = encode(PieceTag { key, split_id }, piece)
  }

  Bundle { divided, files: by_name(files) }
}

fn by_name(take files: Map<Config, List<u8>>) -> Map<Text, List<u8>> {
  claim every key, file in old files { result.get(file_name(key)) == file }
  claim every name, _ in result {
    any key, _ in old files { name == file_name(key) }
  }

  var named = Map<Text, List<u8>>()
  for key, file in take files {
    prove every other: Config { other == key or file_name(other) != file_name(key) } by {
      pieces_never_share_a_name(other, key)
    }

    named[file_name(key)] = file
  }

  named
}

// A checksum of what was split, which lets a reader notice pieces that were mixed up by accident.
pub fn split_id_of(whole_file: [u8], devices: [Device]) -> u64 {
  crc.crc64(crc.crc64(0, whole_file), devices.map(device_text).join(" "))
}

pub fn file_name(key: Config) -> Text {
  claim result.ends_with(".rtb")

  if key == base { base_name } else { "{config_text(key)}.rtb" }
}

// Whether `split` could save a piece under this name, which then can't lead out of its folder.
pub fn is_piece_name(name: Str) -> Bool {
  claim if result { name.ends_with(".rtb") }

  name == file_name(key_in(name))
}

// The piece that a file's name stands for, if it's a piece's name.
pub fn key_in(name: Str) -> Config {
  home_of(parse_config(name.trim_suffix(".rtb")) catch _ { base })
}

pub proof fn pieces_never_share_a_name(a: Config, b: Config) {
  claim (file_name(a) == file_name(b)) == (a == b)

  texts_differ(b, a)
}

// Puts the base first, and the rest in order of name.
pub fn in_order(keys: [Config]) -> List<Config> {
  claim is_permutation(result, keys)

  keys.sorted_by(key => (key != base, file_name(key)))
}

// These are the names of the pieces that the device needs, each once.
pub spec fn Bundle.are_files_for(self, device: Device, names: [Text]) -> Bool {
  @divided.downloads.get(device) is some(keys)
    and names.size == keys.size
    and (every key in keys { names.has(file_name(key)) })
    and every name in names {
      any key in keys { name == file_name(key) }
    }
}

pub fn Bundle.files_for(self, device: Device) -> List<Text> {
  claim @are_files_for(device, result)

  in_order(@divided.downloads[device].keys()).map(file_name)
}
