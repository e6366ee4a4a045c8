// Lemmas that follow a piece from the split, through its file and its row, to the phone.
part of shipment

spec fn Shipment.serves(self, whole: Table, entry: Listed, split_id: u64) -> Bool {
  @bundle.divided.is_faithful_to(whole)
    and @bundle.divided.serves(whole, entry.device)
    and (every key in @bundle.divided.downloads[entry.device] { key.region is none })
    and @bundle.has_files_of(split_id)
    and @bundle.are_files_for(entry.device, files_of(@rows, entry.name))
}

spec fn is_file_for(file: TableFile, divided: Split, key: Config, split_id: u64) -> Bool {
  file.tag == PieceTag { key, split_id } and divided.pieces.get(key) == file.resources
}

spec fn are_pieces_for(loaded: [TableFile], divided: Split, device: Device, split_id: u64) -> Bool {
  divided.downloads.get(device) is some(keys)
    and keys.has(base)
    and (every key in keys {
      any file in loaded { is_file_for(file, divided, key, split_id) }
    })
    and every file in loaded {
      any key in keys { is_file_for(file, divided, key, split_id) }
    }
}

proof fn named_file_is_valid(
  shipment: Shipment,
  whole: Table,
  entry: Listed,
  split_id: u64,
  name: Text,
) {
  require is_sound(whole), shipment.serves(whole, entry, split_id)
  require files_of(shipment.rows, entry.name).has(name)
  claim shipment.bundle.files.get(name) is some(file) and is_valid_file(file)

  divided = shipment.bundle.divided
  prove every key in divided.downloads[entry.device] {
    if name == file_name(key) {
      shipment.bundle.files.get(name) is some(file) and is_valid_file(file)
    }
  } by {
    piece_is_valid(
      TableFile { tag: PieceTag { key, split_id }, resources: divided.pieces[key] },
      whole,
      divided,
      key,
      split_id,
    )
  }
}

proof fn piece_is_valid(file: TableFile, whole: Table, divided: Split, key: Config, split_id: u64) {
  require is_sound(whole), divided.is_faithful_to(whole), key.region is none
  require is_file_for(file, divided, key, split_id)
  claim file.is_valid()

  prove every id: Id {
    every config: Config {
      file.resources.value(id, config) == divided.value(key, id, config)
    }
  }

  prove is_piece_for(key, file.resources)

  if key == base { part_with_all_names_is_sound(file.resources, whole) }
}

proof fn loaded_files_are_the_pieces(
  shipment: Shipment,
  whole: Table,
  entry: Listed,
  split_id: u64,
  loaded: [TableFile],
) {
  require shipment.serves(whole, entry, split_id), shipment.is_loaded_by(entry.name, loaded)
  claim are_pieces_for(loaded, shipment.bundle.divided, entry.device, split_id)

  divided = shipment.bundle.divided
  prove every key in divided.downloads[entry.device] {
    every file in loaded {
      if shipment.loads_as(file_name(key), file) { is_file_for(file, divided, key, split_id) }
    }
  } by {
    loaded_file_is_its_piece(shipment, split_id, key, file)
  }
}

proof fn loaded_file_is_its_piece(shipment: Shipment, split_id: u64, key: Config, file: TableFile) {
  require shipment.bundle.has_files_of(split_id), shipment.bundle.divided.pieces.has(key)
  require shipment.loads_as(file_name(key), file)
  claim is_file_for(file, shipment.bundle.divided, key, split_id)

  contents = shipment.bundle.files[file_name(key)]
  piece = shipment.bundle.divided.pieces[key]
  prove is_file_of(contents, PieceTag { key, split_id }, piece)
  prove file.tag == PieceTag { key, split_id }
  prove file.resources == piece
}

proof fn pieces_belong_together(
  divided: Split,
  device: Device,
  split_id: u64,
  loaded: [TableFile],
) {
  require are_pieces_for(loaded, divided, device, split_id)
  claim belong_together(loaded.map(file => file.tag))
}

proof fn pieces_are_a_download(divided: Split, device: Device, split_id: u64, loaded: [TableFile]) {
  require are_pieces_for(loaded, divided, device, split_id)
  claim is_download(divided, device, loaded.map(file => file.resources))
}
