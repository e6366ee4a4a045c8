// Tables as text for people.
import json
import printf
import ./config { Device }
import ./qualifiers { config_text }
import ./resolve { resolve }
import ./resources { Id, Table, Value, id_text }

// Writes a table as source text, in order of number. Only the base has names, so an optional piece
// is written with numbers alone.
pub fn source_text(resources: Table) -> Text {
  var entries = Map<Id, Text>()
  for id, _ in resources.names { entries[id] = "{id_text(id)} {name_of(resources, id)}\n" }
  for config, section in resources.sections {
    qualifiers = config_text(config)
    for id, value in section {
      edit entry = entries.get_or_insert_by(id, () => "{id_text(id)}\n")
      entry.add("  {qualifiers} = {value_text(resources, value)}\n")
    }
  }

  entries.keys().sorted().map(id => entries[id]).join("")
}

// Writes a line for each resource, in order of number, with its final value on the device.
pub fn resolved_text(resources: Table, device: Device) -> Text {
  claim terminates
  claim never panics

  outcomes = resolve(resources, device)
  var text = ""
  for id in resources.names.keys().sorted() {
    shown = match outcomes[id] {
      :found(found) => value_text(resources, found.value)
      :missing(lacking) => "<no variant of {name_of(resources, lacking)} fits>"
      :circular => "<circular reference>"
    }

    text.add("{id_text(id)} {name_of(resources, id)} = {shown}\n")
  }

  text
}

pub fn name_of(resources: Table, id: Id) -> Text {
  printf.replace_control_chars(resources.names.get(id) else return id_text(id))
}

fn value_text(resources: Table, value: Value) -> Text {
  match value {
    :label(text) => quote(text)
    :color(color) if color & 0xff == 0xff => "#{(color >> 8).hex(6)}"
    :color(color) => "#{color.hex(8)}"
    :icon(path) => "icon {quote(path)}"
    :reference(id) => "@{name_of(resources, id)}"
  }
}

// A JSON string that also escapes what JSON allows, but a terminal would act on.
fn quote(text: Str) -> Text {
  var quoted = ""
  for c in json.quote(text).chars {
    if c.is_unsafe_to_print() {
      for unit in "{c}".to_utf16() { quoted.add("\\u{unit.hex(4)}") }
    } else {
      quoted.push_char(c)
    }
  }

  quoted
}
