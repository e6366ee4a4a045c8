// Keeping the resources' real names out of what a phone downloads.
import ./config { Config, Device, unqualified }
import ./install { enough_resolves_the_same }
import ./resolve { resolve }
import ./resources { Id, Table }
import ./soundness { are_sound_names, is_name }
import ./split { Split, home_of, split }

part proofs/hidden_names

pub fn hidden_name(id: Id) -> Text {
  claim is_name(result) and result.size == 9

  "r{id.hex(8)}"
}

// `hidden` has the same numbers, and each one's name depends on that number alone.
pub spec fn hides(hidden: Map<Id, Text>, names: Map<Id, Text>) -> Bool {
  (every id, _ in names { hidden.has(id) })
    and every id, name in hidden { names.has(id) and name == hidden_name(id) }
}

// This keeps the order, so that nothing else in a base changes.
pub fn hide(names: Map<Id, Text>) -> Map<Id, Text> {
  claim hides(result, names) and are_sound_names(result)

  var hidden = Map<Id, Text>()
  for id, _ in names { hidden[id] = hidden_name(id) }

  hidden
}

// Whether hiding could have replaced these names. Nothing else in a base says that it did.
pub fn look_hidden(names: Map<Id, Text>) -> Bool {
  claim result == (not names.is_empty() and hides(names, names))

  not names.is_empty() and names.all((id, name) => name == hidden_name(id))
}

// The two tables have the same numbers and the same variants, whatever they're named.
pub spec fn differ_only_in_names(a: Table, b: Table) -> Bool {
  identical(a.sections, b.sections) and every id: Id { a.names.has(id) == b.names.has(id) }
}

// `shipped` is the whole table, with its real names unless they're to be hidden.
pub spec fn is_shipped_as(whole: Table, shipped: Table, hides_names: Bool) -> Bool {
  differ_only_in_names(shipped, whole)
    and if hides_names {
      hides(shipped.names, whole.names)
    } else {
      identical(shipped.names, whole.names)
    }
}

// Returns the table that devices get their pieces from, and the real names if it no longer has
// them.
pub fn table_to_ship(take whole: Table, hides_names: Bool) -> (Table, Map<Id, Text>?) {
  claim is_shipped_as(old whole, result.0, hides_names)

  if not hides_names { return (whole, none) }
  Table { names, sections } = take whole
  (Table { names: hide(names), sections }, names)
}

// Each listed device downloads the same pieces, which have the same variants under the same
// numbers.
pub proof fn names_dont_change_downloads(a: Table, b: Table, devices: [Device], device: Device) {
  require differ_only_in_names(a, b), devices.has(device)
  claim split(a, devices).downloads[device] == split(b, devices).downloads[device]
  claim every key: Config {
    every id: Id {
      every config: Config {
        split(a, devices).value(key, id, config) == split(b, devices).value(key, id, config)
      }
    }
  }

  same_downloads(a, b, split(a, devices), split(b, devices), device)
  same_variants(a, b, split(a, devices), split(b, devices), devices)
}

pub proof fn names_dont_change_values(a: Table, b: Table, device: Device) {
  require differ_only_in_names(a, b)
  claim every id, _ in a.names { resolve(a, device)[id] == resolve(b, device)[id] }

  prove every id, _ in a.names { resolve(a, device)[id] == resolve(b, device)[id] } by {
    enough_resolves_the_same(b, a, device, id, resolve(a, device)[id], resolve(b, device)[id])
  }
}
