// What makes a table sound. A checksum only shows that a file is as its writer left it, so a reader
// checks this too.
import ./config { Config }
import ./resources { Id, Section, Table, Value, id_text }

// Each name is valid and has one number, and each number that a variant uses has a name.
pub spec fn is_sound(resources: Table) -> Bool {
  are_sound_names(resources.names) and every id: Id {
    every config: Config {
      if resources.value(id, config) is some(value) { is_named(id, value, resources.names) }
    }
  }
}

pub spec fn are_sound_names(names: Map<Id, Text>) -> Bool {
  every id, name in names {
    is_name(name) and every other_id, other in names { other_id == id or other != name }
  }
}

// The variant's own resource has a name, and so has any that it refers to.
pub spec fn is_named(id: Id, value: Value, names: Map<Id, Text>) -> Bool {
  names.has(id) and (if value is :reference(target) { names.has(target) })
}

pub fn is_name(text: Str) -> Bool {
  text.get(0) is some(first)
    and first.is_letter()
    and text.bytes.all(c => c is 'a'..='z' | 'A'..='Z' | '0'..='9' | '_' | '.' | '/')
}

pub type Flaw = invalid_name(Id) | repeated_name(Text) | unnamed(Id)

pub Flaw is Shown {
  fn text(self) -> Text {
    match self {
      :invalid_name(id) => "{id_text(id)} has an invalid name"
      :repeated_name(name) => "two resources are named {name}"
      :unnamed(id) => "{id_text(id)} is used, but has no name"
    }
  }
}

pub fn check_sound(resources: Table) {
  claim succeeds == is_sound(resources)

  check_names(resources.names)
  for _, section in resources.sections { check_section(section, resources.names) }
}

fn check_names(names: Map<Id, Text>) {
  claim succeeds == are_sound_names(names)

  var ids = Map<Text, Id>()
  for id, name in names {
    invariant every seen, owner in ids { names.get(owner) == seen and not _rest.has(owner) }
    invariant every done, seen in names {
      _rest.has(done) or (is_name(seen) and ids.get(seen) == done)
    }

    if not is_name(name) { fail Flaw.invalid_name(id) }
    if ids.has(name) { fail Flaw.repeated_name(name) }
    ids[name] = id
  }
}

fn check_section(section: Section, names: Map<Id, Text>) {
  claim succeeds == every id, value in section { is_named(id, value, names) }

  for id, value in section {
    if not names.has(id) { fail Flaw.unnamed(id) }
    if value is :reference(target) and not names.has(target) { fail Flaw.unnamed(target) }
  }
}

// Leaving out variants can't make a table unsound.
pub proof fn part_with_all_names_is_sound(some_of: Table, whole: Table) {
  require is_sound(whole), some_of.names == whole.names
  require every id: Id {
    every config: Config {
      if some_of.value(id, config) is some(value) { whole.value(id, config) == value }
    }
  }

  claim is_sound(some_of)
}
