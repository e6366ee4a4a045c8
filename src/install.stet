// Putting downloaded pieces back together, as a phone does.
import ./config { Config, Device }
import ./resolve { Outcome, leads_to, resolve, resolves_to, same_picks_lead_to_the_same }
import ./resources { Id, Section, Table, Variant }
import ./soundness { check_sound, is_sound }
import ./split { Split, split }
import ./table_file { TableFile, belong_together, check_together }

part proofs/install

// Every listed device resolves every resource to the same value from its pieces as from the whole
// table, in whatever order it installs them.
pub proof fn pieces_resolve_like_the_whole(
  whole: Table,
  devices: [Device],
  device: Device,
  pieces: [Table],
  id: Id,
) {
  require devices.has(device), whole.names.has(id)
  require is_download(split(whole, devices), device, pieces)
  claim install(pieces).names.get(id) == whole.names[id]
  claim resolve(install(pieces), device)[id] == resolve(whole, device)[id]

  installed = install(pieces)
  download_is_enough(whole, split(whole, devices), device, pieces, installed)
  prove every a: Outcome {
    every b: Outcome {
      if resolves_to(installed, device, id, a) and resolves_to(whole, device, id, b) { a == b }
    }
  } by {
    enough_resolves_the_same(whole, installed, device, id, a, b)
  }
}

// These are the pieces that the split tells the device to download, and no others.
pub spec fn is_download(divided: Split, device: Device, pieces: [Table]) -> Bool {
  divided.downloads.get(device) is some(keys)
    and (every key in keys {
      any piece in pieces { divided.pieces.get(key) == piece }
    })
    and (every piece in pieces {
      any key in keys { divided.pieces.get(key) == piece }
    })
}

// `all` has each name and variant that any of the pieces has, and nothing else.
pub spec fn is_union(all: Table, pieces: [Table]) -> Bool {
  (every id, name in all.names {
    any piece in pieces { piece.names.get(id) == name }
  })
    and (every piece in pieces {
      every id, _ in piece.names { all.names.has(id) }
    })
    and every id: Id {
      every config: Config {
        if all.value(id, config) is some(value) {
          any piece in pieces { piece.value(id, config) == value }
        } else {
          every piece in pieces { piece.value(id, config) is none }
        }
      }
    }
}

pub data Misfit { message: Text }

pub fn install_files(take files: List<TableFile>) -> Table {
  // It accepts exactly the files that belong together and add up to a sound table.
  spec together = install((old files).map(file => file.resources))
  claim succeeds == (belong_together((old files).map(file => file.tag)) and is_sound(together))
  claim if succeeds { identical(result, together) }
  claim if succeeds { is_union(result, (old files).map(file => file.resources)) }

  check_together(files.map(file => file.tag)) catch e { fail Misfit { message: e.message } }

  // A `map` would copy each table.
  var pieces = List<Table>()
  for file in take files { pieces.push(file.resources) }
  installed = install(pieces)
  check_sound(installed) catch flaw {
    fail Misfit { message: "these pieces don't fit their base: {flaw}" }
  }

  installed
}

pub fn install(pieces: [Table]) -> Table {
  claim is_union(result, pieces)
  claim terminates
  claim never panics

  var installed = Table {}
  for at, piece in pieces {
    invariant is_union(installed, pieces[..at])

    add_piece(edit installed, piece)
  }

  installed
}

fn add_piece(edit installed: Table, piece: Table) {
  claim every id: Id {
    installed.names.get(id) == (piece.names.get(id) else (old installed).names.get(id))
  }

  claim every id: Id {
    every config: Config {
      installed.value(id, config)
        == (piece.value(id, config) else (old installed).value(id, config))
    }
  }

  for id, name in piece.names { installed.names[id] = name }
  for config, section in piece.sections {
    invariant every id: Id {
      every c: Config {
        installed.value(id, c)
          == if _rest.has(c) {
            (old installed).value(id, c)
          } else {
            piece.value(id, c) else (old installed).value(id, c)
          }
      }
    }

    add_section(edit installed.sections.get_or_insert(config, Map()), section)
  }
}

fn add_section(edit installed: Section, section: Section) {
  claim every id: Id {
    installed.get(id) == (section.get(id) else (old installed).get(id))
  }

  for id, value in section { installed[id] = value }
}
