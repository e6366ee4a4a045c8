// A table of resources, and the variant of each that a device picks.
import ./config { Config, Density, Device, unqualified }
import ./preferences { comes_before, fits, is_in_419 }

// A resource's number, which an app's code has compiled in.
pub type Id = u32

pub fn id_text(id: Id) -> Text { "0x{id.hex(8)}" }

pub type Value =
  | label(Text)
  | color(u32)  // Red, green, blue and alpha, from the highest byte down.
  | icon(Text)  // The path of a picture.
  | reference(Id)

pub data Variant { config: Config, value: Value }

// The variants that share a config.
pub type Section = Map<Id, Value>

// A whole table, a piece of one, or several pieces together. Variants are grouped by their config,
// so that a device can pass over a whole language at once.
pub data Table { names: Map<Id, Text> = Map(), sections: Map<Config, Section> = Map() }

// The value of one variant, or none if the table doesn't have it.
pub spec fn Table.value(self, id: Id, config: Config) -> Value? {
  if @sections.get(config) is some(section) { section.get(id) } else { none }
}

pub fn Table.has(self, id: Id, config: Config) -> Bool {
  claim result == (@value(id, config) is not none)

  @sections.get(config) is some(section) and section.has(id)
}

pub fn Table.put(edit self, id: Id, config: Config, value: Value) {
  claim every i: Id {
    every c: Config {
      @value(i, c) == if i == id and c == config { some(value) } else { (old self).value(i, c) }
    }
  }

  @sections.get_or_insert(config, Map())[id] = value
}

// The table has this variant, the device accepts it, and it beats each other one that's accepted.
pub spec fn Table.selects(self, device: Device, id: Id, config: Config) -> Bool {
  @value(id, config) is not none and device.accepts(config) and every other: Config {
    if other != config and @value(id, other) is not none and device.accepts(other) {
      device.prefers(config, other)
    }
  }
}

// `picks` has the variant that the device selects for each resource. It leaves a resource out only
// if the device accepts none of its variants.
pub spec fn Table.are_picks(self, device: Device, picks: Map<Id, Variant>) -> Bool {
  (every id, pick in picks {
    @selects(device, id, pick.config) and @value(id, pick.config) == pick.value
  })
    and every id: Id {
      every config: Config {
        if @value(id, config) is not none and device.accepts(config) { picks.has(id) }
      }
    }
}

pub fn Table.picks(self, device: Device) -> Map<Id, Variant> {
  claim @are_picks(device, result)

  // Of a resource's variants that fit, the device picks the first in README.md's order.
  claim every id: Id {
    every config: Config {
      if @value(id, config) is not none and fits(config, device) {
        result.get(id) is some(pick)
          and fits(pick.config, device)
          and (pick.config == config or comes_before(pick.config, config, device))
      }
    }
  }

  // A picture is never scaled up if the same variant comes in a density that's high enough.
  claim every id, pick in result {
    every density: Density {
      if density >= device.density and @value(id, Config { ..pick.config, density }) is not none {
        pick.config.density is some(picked) and picked >= device.density
      }
    }
  }

  // Nobody is given another language, or the version for a region that they aren't in.
  claim every _, pick in result {
    (if pick.config.language is some(language) { language == device.language })
      and (if pick.config.region is some(region) {
        device.region == region or (region == :area(419) and is_in_419(device.region))
      })
  }

  // A phone in Latin America never falls back on its language's general wording, such as Spain's,
  // if there's one for 419.
  claim every id: Id {
    if is_in_419(device.region)
        and @value(id, Config { language: device.language, region: :area(419) }) is not none {
      result.get(id) is some(pick)
        and pick.config.language == device.language
        and pick.config.region is not none
    }
  }

  // A translation that fits the device is never passed over for an untranslated variant.
  claim every id: Id {
    every config: Config {
      if @value(id, config) is not none and device.accepts(config) and config.language is not none {
        result.get(id) is some(pick) and pick.config.language == device.language
      }
    }
  }

  var best = Map<Id, Variant>()
  for config, section in @sections {
    invariant every id, pick in best {
      device.accepts(pick.config) and @value(id, pick.config) == pick.value
    }

    invariant every id: Id {
      every seen: Config {
        if not _rest.has(seen) and @value(id, seen) is not none and device.accepts(seen) {
          best.get(id) is some(pick) and (pick.config == seen or device.prefers(pick.config, seen))
        }
      }
    }

    if device.accepts(config) { keep_better(edit best, device, config, section) }
  }

  best
}

pub fn Table.selected_configs(self, device: Device) -> Set<Config> {
  claim every id: Id {
    every config: Config {
      if @selects(device, id, config) { result.has(config) }
    }
  }

  var configs = Set<Config>()
  picks = @picks(device)
  prove every id: Id {
    every config: Config {
      if @selects(device, id, config) { picks.get(id) is some(pick) and pick.config == config }
    }
  }

  for _, pick in picks { configs.add(pick.config) }
  configs
}

// `picks` has each resource's default variant, and nothing else.
pub spec fn Table.are_defaults(self, picks: Map<Id, Variant>) -> Bool {
  every id: Id {
    picks.get(id) == @value(id, unqualified).map(value => Variant { config: unqualified, value })
  }
}

pub fn Table.defaults(self) -> Map<Id, Variant> {
  claim @are_defaults(result)

  var picks = Map<Id, Variant>()
  section = @sections.get(unqualified) else return picks
  for id, value in section { picks[id] = Variant { config: unqualified, value } }
  picks
}

spec fn better_of(device: Device, rival: Variant?, config: Config, value: Value?) -> Variant? {
  offered = value else return rival
  if rival is some(held) and not device.prefers(config, held.config) { return rival }
  Variant { config, value: offered }
}

fn keep_better(edit best: Map<Id, Variant>, device: Device, config: Config, section: Section) {
  claim every id: Id {
    best.get(id) == better_of(device, (old best).get(id), config, section.get(id))
  }

  for id, value in section {
    if best.get(id) is some(held) and not device.prefers(config, held.config) { continue }
    best[id] = Variant { config, value }
  }
}
