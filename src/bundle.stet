// The files that a split is shipped as.
import crc
import csv
import ./config { Config, Device }
import ./devices { Listed }
import ./qualifiers { config_text, device_text }
import ./split { Split, base }
import ./table_file { PieceTag, TableFile, decode, encode }

pub data Bundle { divided: Split, files: Map<Config, List<u8>> }

pub fn Bundle.new(take divided: Split, split_id: u64) -> Bundle {
  // Each piece has a file, which reads back as that piece.
  claim identical(result.divided, old divided)
  claim every key, resources in result.divided.pieces {
    result.files.get(key) is some(file)
      and decode(file) == TableFile { tag: PieceTag { key, split_id }, resources }
  }

  var files = Map<Config, List<u8>>()
  for key, piece in divided.pieces { files[key] = encode(PieceTag { key, split_id }, piece) }
  Bundle { divided, files }
}

// A checksum of what was split, which lets a reader notice pieces that were mixed up by accident.
pub fn split_id_of(whole_file: [u8], devices: [Device]) -> u64 {
  crc.crc64(crc.crc64(0, whole_file), devices.map(device_text).join(" "))
}

pub fn file_name(key: Config) -> Text {
  if key == base { "base.rtb" } else { "{config_text(key)}.rtb" }
}

// Puts the base first, and the rest in order of name.
pub fn in_order(keys: [Config]) -> List<Config> {
  keys.sorted_by(key => (key != base, file_name(key)))
}

// A row for each file that each device must download.
pub fn Bundle.downloads_csv(self, listed: [Listed]) -> Text {
  var out = csv.Writer.for_programs(',', line_ending: :lf)
  out.write_row(["device", "qualifiers", "file", "bytes"])
  for entry in listed {
    for key in in_order(@divided.downloads[entry.device].keys()) {
      out.write_row([entry.name, device_text(entry.device), file_name(key), "{@files[key].size}"])
    }
  }

  out.take_text()
}
