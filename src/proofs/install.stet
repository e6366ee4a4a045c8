// Lemmas for the rule that a device resolves the same values from its pieces.
part of install

// `some_of` only has variants of the whole table, and has all those that the device selects.
pub spec fn is_enough(some_of: Table, whole: Table, device: Device) -> Bool {
  every id: Id {
    every config: Config {
      if some_of.value(id, config) is some(value) {
        whole.value(id, config) == value
      } else {
        not whole.selects(device, id, config)
      }
    }
  }
}

// Each downloaded piece is part of the whole table, so their union is too. It also covers each of
// them, and between them they have all that the device selects.
proof fn download_is_enough(
  whole: Table,
  divided: Split,
  device: Device,
  pieces: [Table],
  installed: Table,
) {
  require divided.is_faithful_to(whole), divided.serves(whole, device)
  require is_download(divided, device, pieces), is_union(installed, pieces)
  claim is_enough(installed, whole, device)
  claim every id, name in whole.names { installed.names.get(id) == name }
  claim is_part_of(installed, whole)

  prove every piece in pieces {
    every key in divided.downloads[device] {
      if divided.pieces.get(key) == piece { is_copy_of(piece, divided, key) }
    }
  } by {
    equal_piece_is_a_copy(piece, divided, key)
  }

  prove every piece in pieces {
    every key in divided.downloads[device] {
      if divided.pieces.get(key) == piece { is_part_of(piece, whole) }
    }
  } by {
    copy_is_a_part(piece, divided, key, whole)
  }

  prove every piece in pieces { is_part_of(piece, whole) }
  prove is_part_of(installed, whole) by { union_of_parts_is_a_part(installed, pieces, whole) }
  prove every key in divided.downloads[device] {
    any piece in pieces { is_copy_of(piece, divided, key) }
  }

  prove every key in divided.downloads[device] { covers(installed, divided, key) } by {
    union_covers_a_piece(installed, pieces, divided, key)
  }

  covering_part_is_enough(whole, divided, device, installed)
}

pub proof fn download_is_sound(
  whole: Table,
  divided: Split,
  device: Device,
  pieces: [Table],
  installed: Table,
) {
  require is_sound(whole), divided.is_faithful_to(whole), divided.serves(whole, device)
  require is_download(divided, device, pieces), is_union(installed, pieces)
  claim is_sound(installed) and installed.names == whole.names

  download_is_enough(whole, divided, device, pieces, installed)
}

spec fn is_copy_of(piece: Table, divided: Split, key: Config) -> Bool {
  divided.pieces.has(key) and piece.names == divided.pieces[key].names and every id: Id {
    every config: Config { piece.value(id, config) == divided.value(key, id, config) }
  }
}

spec fn is_part_of(piece: Table, whole: Table) -> Bool {
  (every id, name in piece.names { whole.names.get(id) == name }) and every id: Id {
    every config: Config {
      if piece.value(id, config) is some(value) { whole.value(id, config) == value }
    }
  }
}

spec fn covers(installed: Table, divided: Split, key: Config) -> Bool {
  divided.pieces.has(key)
    and (every id, _ in divided.pieces[key].names { installed.names.has(id) })
    and every id: Id {
      every config: Config {
        if divided.value(key, id, config) is not none { installed.value(id, config) is not none }
      }
    }
}

proof fn equal_piece_is_a_copy(piece: Table, divided: Split, key: Config) {
  require divided.pieces.get(key) == piece
  claim is_copy_of(piece, divided, key)
}

proof fn union_of_parts_is_a_part(installed: Table, pieces: [Table], whole: Table) {
  require is_union(installed, pieces), every piece in pieces { is_part_of(piece, whole) }
  claim is_part_of(installed, whole)
}

proof fn union_covers_a_piece(installed: Table, pieces: [Table], divided: Split, key: Config) {
  require is_union(installed, pieces), any piece in pieces { is_copy_of(piece, divided, key) }
  claim covers(installed, divided, key)
}

// Taking away variants that lost can't change the winner.
proof fn enough_picks_the_same(
  whole: Table,
  installed: Table,
  device: Device,
  a: Map<Id, Variant>,
  b: Map<Id, Variant>,
) {
  require is_enough(installed, whole, device)
  require installed.are_picks(device, a), whole.are_picks(device, b)
  claim every id: Id { a.get(id) == b.get(id) }
}

pub proof fn enough_resolves_the_same(
  whole: Table,
  installed: Table,
  device: Device,
  id: Id,
  from_pieces: Outcome,
  from_whole: Outcome,
) {
  require is_enough(installed, whole, device)
  require resolves_to(installed, device, id, from_pieces),
    resolves_to(whole, device, id, from_whole)
  claim from_pieces == from_whole

  prove every a: Map<Id, Variant> {
    every b: Map<Id, Variant> {
      if installed.are_picks(device, a)
          and leads_to(a, id, from_pieces)
          and whole.are_picks(device, b)
          and leads_to(b, id, from_whole) {
        from_pieces == from_whole
      }
    }
  } by {
    // Both tables give the device the same picks, so their references lead to the same place.
    enough_picks_the_same(whole, installed, device, a, b)
    same_picks_lead_to_the_same(a, b, id, from_pieces, from_whole)
  }
}

proof fn copy_is_a_part(piece: Table, divided: Split, key: Config, whole: Table) {
  require is_copy_of(piece, divided, key), divided.is_faithful_to(whole)
  claim is_part_of(piece, whole)
}

proof fn covering_part_is_enough(whole: Table, divided: Split, device: Device, installed: Table) {
  require divided.serves(whole, device), is_part_of(installed, whole)
  require every key in divided.downloads[device] { covers(installed, divided, key) }
  claim is_enough(installed, whole, device)
}
