// Lemmas for the rule that names don't change what a device downloads. What `split` claims leaves
// it no choice of pieces or variants, and mentions no name.
part of hidden_names

proof fn same_downloads(a: Table, b: Table, of_a: Split, of_b: Split, device: Device) {
  require identical(a.sections, b.sections)
  require of_a.serves(a, device), of_a.wastes_no_download(a)
  require of_b.serves(b, device), of_b.wastes_no_download(b)
  claim of_a.downloads[device] == of_b.downloads[device]

  prove every id: Id {
    every config: Config {
      a.selects(device, id, config) == b.selects(device, id, config)
    }
  }

  prove every key in of_a.downloads[device] { of_b.downloads[device].has(key) }
  prove every key in of_b.downloads[device] { of_a.downloads[device].has(key) }
}

spec fn keeps_what_is_selected(divided: Split, whole: Table, devices: [Device]) -> Bool {
  every id: Id {
    every config: Config {
      if whole.value(id, config) is not none {
        (divided.value(home_of(config), id, config) is not none)
          == (config == unqualified or any device in devices { whole.selects(device, id, config) })
      }
    }
  }
}

proof fn same_variants(a: Table, b: Table, of_a: Split, of_b: Split, devices: [Device]) {
  require identical(a.sections, b.sections)
  require of_a.is_faithful_to(a), keeps_what_is_selected(of_a, a, devices)
  require of_b.is_faithful_to(b), keeps_what_is_selected(of_b, b, devices)
  claim every key: Config {
    every id: Id {
      every config: Config { of_a.value(key, id, config) == of_b.value(key, id, config) }
    }
  }
}
