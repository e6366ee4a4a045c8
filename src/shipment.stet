// All that `split` saves, and the rule that joins it to what a phone sees.
import ./bundle { Bundle, file_name }
import ./config { Config, Device }
import ./devices { Listed }
import ./download_list { Download, download_list_name, downloads, files_of }
import ./hidden_names { differ_only_in_names, names_dont_change_values }
import ./install { install, download_is_sound, is_download, pieces_resolve_like_the_whole }
import ./resolve { has_every_value, resolve }
import ./resources { Id, Table }
import ./soundness { is_sound, part_with_all_names_is_sound }
import ./split { Split, base, split }
import ./table_file {
  PieceTag, TableFile, belong_together, is_file_of, is_piece_for, is_valid_file, reads_as,
}

part proofs/shipment

pub data Shipment { bundle: Bundle, rows: List<Download> }

pub fn ship(whole: Table, listed: [Listed], split_id: u64) -> Shipment {
  // So all that `split` claims holds of the pieces that are shipped.
  claim identical(result.bundle.divided, split(whole, listed.map(entry => entry.device)))
  claim if listed.all_distinct(entry => entry.name) {
    every entry in listed { result.serves(whole, entry, split_id) }
  }

  // No piece would be saved in place of the download list.
  claim not result.bundle.files.has(download_list_name)

  claim terminates

  bundle = Bundle(split(whole, listed.map(entry => entry.device)), split_id)
  rows = downloads(bundle, listed)
  Shipment { bundle, rows }
}

// Each file that a device's rows name is there, and is valid, so `load` accepts it.
pub proof fn listed_files_load(
  whole: Table,
  listed: [Listed],
  split_id: u64,
  entry: Listed,
  name: Text,
) {
  require is_sound(whole), listed.all_distinct(each_one => each_one.name), listed.has(entry)
  require files_of(ship(whole, listed, split_id).rows, entry.name).has(name)
  claim ship(whole, listed, split_id).bundle.files.get(name) is some(file) and is_valid_file(file)

  named_file_is_valid(ship(whole, listed, split_id), whole, entry, split_id, name)
}

// A listed device that loads the files which its rows name, in any order, finds that they belong
// together and are sound, and resolves every resource as it would from the whole table.
pub proof fn listed_files_resolve_like_the_whole(
  whole: Table,
  listed: [Listed],
  split_id: u64,
  entry: Listed,
  loaded: [TableFile],
) {
  require is_sound(whole), listed.all_distinct(each_one => each_one.name), listed.has(entry)
  require ship(whole, listed, split_id).is_loaded_by(entry.name, loaded)

  spec installed = install(loaded.map(file => file.resources))
  claim belong_together(loaded.map(file => file.tag))
  claim is_sound(installed) and installed.names == whole.names
  claim every id, _ in whole.names {
    resolve(installed, entry.device)[id] == resolve(whole, entry.device)[id]
  }

  shipment = ship(whole, listed, split_id)
  pieces = loaded.map(file => file.resources)
  loaded_files_are_the_pieces(shipment, whole, entry, split_id, loaded)
  pieces_belong_together(shipment.bundle.divided, entry.device, split_id, loaded)
  pieces_are_a_download(shipment.bundle.divided, entry.device, split_id, loaded)
  download_is_sound(whole, shipment.bundle.divided, entry.device, pieces, installed)
  prove every id, _ in whole.names {
    resolve(installed, entry.device)[id] == resolve(whole, entry.device)[id]
  } by {
    pieces_resolve_like_the_whole(
      whole,
      listed.map(each_one => each_one.device),
      entry.device,
      pieces,
      id,
    )
  }
}

// That holds of the table as it was given, even if it's shipped under other names. And if that
// table has every value for a listed device, so do the files that its rows name.
pub proof fn renamed_files_resolve_like_the_whole(
  whole: Table,
  renamed: Table,
  listed: [Listed],
  split_id: u64,
  entry: Listed,
  loaded: [TableFile],
) {
  require is_sound(renamed), differ_only_in_names(renamed, whole)
  require listed.all_distinct(each_one => each_one.name), listed.has(entry)
  require ship(renamed, listed, split_id).is_loaded_by(entry.name, loaded)

  spec installed = install(loaded.map(file => file.resources))
  claim every id, _ in whole.names {
    resolve(installed, entry.device)[id] == resolve(renamed, entry.device)[id]
      and resolve(installed, entry.device)[id] == resolve(whole, entry.device)[id]
      and if has_every_value(whole, entry.device) {
        resolve(installed, entry.device)[id] is :found(_)
      }
  }

  listed_files_resolve_like_the_whole(renamed, listed, split_id, entry, loaded)
  names_dont_change_values(renamed, whole, entry.device)
}

// `loaded` has what was read from each file in this device's rows, and nothing else.
pub spec fn Shipment.is_loaded_by(self, device_name: Str, loaded: [TableFile]) -> Bool {
  names = files_of(@rows, device_name)
  (every name in names {
    any file in loaded { @loads_as(name, file) }
  })
    and every file in loaded {
      any name in names { @loads_as(name, file) }
    }
}

// `load` claims this of what it returns.
pub spec fn Shipment.loads_as(self, name: Str, file: TableFile) -> Bool {
  @bundle.files.get(name) is some(contents) and reads_as(contents, file)
}
