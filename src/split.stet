// Dividing a table into a base and optional pieces.
import ./config { Config, Device, unqualified }
import ./preferences { fits }
import ./resources { Id, Table, Value, Variant }

// A piece is known by the language and screen type of its variants, which is a Config with no
// region. The base is the piece for any language and any screen.
pub const base = unqualified

// The piece that a variant belongs in. A language's regions share one.
pub fn home_of(config: Config) -> Config {
  claim result.language == config.language and result.region is none
  claim result.size == config.size and result.density == config.density

  Config { ..config, region: none }
}

pub data Split {
  pieces: Map<Config, Table>,
  downloads: Map<Device, Set<Config>>,  // The pieces that each listed device needs.
}

pub spec fn Split.value(self, key: Config, id: Id, config: Config) -> Value? {
  if @pieces.get(key) is some(piece) { piece.value(id, config) } else { none }
}

// Whether the variant is in the piece that it belongs in.
pub fn Split.keeps(self, id: Id, config: Config) -> Bool {
  claim result == (@value(home_of(config), id, config) is not none)

  @pieces.get(home_of(config)) is some(piece) and piece.has(id, config)
}

// The base has every name under its own number, and no other piece names anything. Each variant in
// a piece belongs there, and has the same number, config and value in the whole table.
pub spec fn Split.is_faithful_to(self, whole: Table) -> Bool {
  @pieces.has(base)
    and (every key, piece in @pieces {
      if key == base { piece.names == whole.names } else { piece.names.is_empty() }
    })
    and every key: Config {
      every id: Id {
        every config: Config {
          if @value(key, id, config) is some(value) {
            key == home_of(config) and whole.value(id, config) == value
          }
        }
      }
    }
}

// The device downloads the base, and each variant that it selects is in a piece that it downloads.
pub spec fn Split.serves(self, whole: Table, device: Device) -> Bool {
  @downloads.get(device) is some(keys)
    and keys.has(base)
    and (every key in keys { @pieces.has(key) })
    and every id: Id {
      every config: Config {
        if whole.selects(device, id, config) {
          keys.has(home_of(config)) and @value(home_of(config), id, config) is not none
        }
      }
    }
}

// The device selects something that belongs in this piece.
spec fn needs(whole: Table, device: Device, key: Config) -> Bool {
  any id: Id {
    any config: Config { home_of(config) == key and whole.selects(device, id, config) }
  }
}

pub spec fn Split.wastes_no_download(self, whole: Table) -> Bool {
  every device, keys in @downloads {
    every key in keys { key == base or needs(whole, device, key) }
  }
}

pub fn split(whole: Table, devices: [Device]) -> Split {
  // Resource numbers never change.
  claim result.is_faithful_to(whole)

  claim every device in devices { result.serves(whole, device) }

  // A variant is dropped exactly when it isn't a default and no listed device selects it.
  claim every id: Id {
    every config: Config {
      if whole.value(id, config) is not none {
        (result.value(home_of(config), id, config) is not none)
          == (config == unqualified or any device in devices { whole.selects(device, id, config) })
      }
    }
  }

  // No device downloads an optional piece that it takes nothing from.
  claim result.wastes_no_download(whole)

  claim terminates
  claim never panics

  var divided = Split { pieces: Map(), downloads: Map() }
  divided.pieces[base] = defaults_of(whole)
  for at, device in devices {
    invariant divided.is_faithful_to(whole) and divided.wastes_no_download(whole)
    invariant every served, _ in divided.downloads { divided.serves(whole, served) }
    invariant every done in devices[..at] { divided.downloads.has(done) }
    invariant every id: Id {
      divided.value(base, id, unqualified) == whole.value(id, unqualified)
    }

    invariant every id: Id {
      every config: Config {
        if divided.value(home_of(config), id, config) is not none {
          config == unqualified or any listed in devices { whole.selects(listed, id, config) }
        }
      }
    }

    if not divided.downloads.has(device) { divided.add_device(whole, device) }
  }

  divided
}

// Nobody pays to download another language, or what's only for a larger screen.
pub proof fn downloads_fit_their_device(whole: Table, devices: [Device], device: Device) {
  claim if split(whole, devices).downloads.get(device) is some(keys) {
    every key in keys { fits(key, device) }
  }
}

fn defaults_of(whole: Table) -> Table {
  claim result.names == whole.names
  claim every id: Id {
    every config: Config {
      result.value(id, config) == if config == unqualified { whole.value(id, config) } else { none }
    }
  }

  var defaults = Table { names: whole.names }
  if whole.sections.get(unqualified) is some(section) { defaults.sections[unqualified] = section }
  defaults
}

fn Split.add_device(edit self, whole: Table, device: Device) {
  proved require @is_faithful_to(whole)
  claim @is_faithful_to(whole) and @serves(whole, device)
  claim every key in @downloads[device] { key == base or needs(whole, device, key) }
  claim every other: Device {
    other == device or identical(@downloads.get(other), (old @downloads).get(other))
  }

  claim every key, _ in old @pieces { @pieces.has(key) }
  claim every id: Id {
    every config: Config {
      (@value(home_of(config), id, config) is not none)
        == ((old self).value(home_of(config), id, config) is not none
          or whole.selects(device, id, config))
    }
  }

  var keys = Set.of([base])
  picks = whole.picks(device)
  prove every id: Id {
    every config: Config {
      whole.selects(device, id, config) == (picks.get(id) is some(pick) and pick.config == config)
    }
  }

  for id, pick in picks {
    invariant @is_faithful_to(whole) and keys.has(base)
    invariant every key in keys {
      @pieces.has(key) and (key == base or needs(whole, device, key))
    }

    invariant every key, _ in old @pieces { @pieces.has(key) }
    invariant every i, done in picks { _rest.has(i) or keys.has(home_of(done.config)) }
    invariant every i: Id {
      every config: Config {
        (@value(home_of(config), i, config) is not none)
          == ((old self).value(home_of(config), i, config) is not none
            or (not _rest.has(i) and whole.selects(device, i, config)))
      }
    }

    keys.add(home_of(pick.config))
    @keep(id, pick)
  }

  @downloads[device] = keys
}

fn Split.keep(edit self, id: Id, variant: Variant) {
  claim every key: Config {
    every i: Id {
      every config: Config {
        @value(key, i, config)
          == if key == home_of(variant.config) and i == id and config == variant.config {
            some(variant.value)
          } else {
            (old self).value(key, i, config)
          }
      }
    }
  }

  @pieces.get_or_insert(home_of(variant.config), Table {}).put(id, variant.config, variant.value)
}
