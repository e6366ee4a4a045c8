// A table as it's stored, with its labels and icons as positions in a string pool of its own.
import ./config { Config }
import ./resources { Id, Section, Table, Value }

pub type Stored = label(Size) | color(u32) | icon(Size) | reference(Id)

pub data Packed {
  strings: List<Text>,
  names: Map<Id, Text>,
  sections: Map<Config, Map<Id, Stored>>,
}

spec fn value_in(strings: [Text], stored: Stored) -> Value? {
  match stored {
    :label(at) => if at < strings.size { Value.label(strings[at]) } else { none }
    :color(color) => Value.color(color)
    :icon(at) => if at < strings.size { Value.icon(strings[at]) } else { none }
    :reference(id) => Value.reference(id)
  }
}

spec fn holds_section(strings: [Text], rows: Map<Id, Stored>, section: Section) -> Bool {
  (every id, _ in rows { section.has(id) }) and every id, value in section {
    rows.get(id) is some(row) and value_in(strings, row) == value
  }
}

pub spec fn Packed.holds(self, resources: Table) -> Bool {
  @names == resources.names
    and (every config, _ in @sections { resources.sections.has(config) })
    and every config, section in resources.sections {
      @sections.get(config) is some(rows) and holds_section(@strings, rows, section)
    }
}

// ## Packing

type Pool { strings: List<Text> = [], positions: Map<Text, Size> = Map() }
  claim every text, at in @positions { @strings.get(at) == text }

fn Pool.intern(edit self, text: Str) -> Size {
  claim (old @strings).is_prefix_of(@strings) and @strings.get(result) == text

  if @positions.get(text) is some(at) { return at }
  @positions[text] = @strings.size
  @strings.push(text)
  @strings.size - 1
}

fn Pool.store(edit self, value: Value) -> Stored {
  claim (old @strings).is_prefix_of(@strings) and value_in(@strings, result) == value

  match value {
    :label(text) => :label(@intern(text))
    :color(color) => :color(color)
    :icon(path) => :icon(@intern(path))
    :reference(id) => :reference(id)
  }
}

fn Pool.store_section(edit self, section: Section) -> Map<Id, Stored> {
  claim (old @strings).is_prefix_of(@strings) and holds_section(@strings, result, section)

  var rows = Map<Id, Stored>()
  for id, value in section {
    invariant every done, row in rows {
      section.has(done) and value_in(@strings, row) == section[done]
    }

    invariant every done, _ in section { _rest.has(done) or rows.has(done) }

    rows[id] = @store(value)
  }

  rows
}

pub fn pack(resources: Table) -> Packed {
  claim result.holds(resources)

  var pool = Pool {}, sections = Map<Config, Map<Id, Stored>>()
  for config, section in resources.sections {
    invariant every done, rows in sections {
      resources.sections.has(done) and holds_section(pool.strings, rows, resources.sections[done])
    }

    invariant every done, _ in resources.sections { _rest.has(done) or sections.has(done) }

    sections[config] = pool.store_section(section)
  }

  Packed { strings: pool.strings, names: resources.names, sections }
}

// ## Unpacking

// Returns none if a value points outside the pool.
pub fn Packed.unpack(self) -> Table? {
  claim every resources: Table {
    if @holds(resources) { result == resources }
  }

  var sections = Map<Config, Section>()
  for config, rows in @sections {
    invariant every done, section in sections {
      @sections.has(done) and holds_section(@strings, @sections[done], section)
    }

    invariant every done, _ in @sections { _rest.has(done) or sections.has(done) }

    sections[config] = try load_section(@strings, rows)
  }

  Table { names: @names, sections }
}

fn load_section(strings: [Text], rows: Map<Id, Stored>) -> Section? {
  claim if result is some(section) {
    holds_section(strings, rows, section)
  } else {
    every section: Section { not holds_section(strings, rows, section) }
  }

  var section = Map<Id, Value>()
  for id, row in rows {
    invariant every done, value in section {
      rows.has(done) and value_in(strings, rows[done]) == value
    }

    section[id] = try load(strings, row)
  }

  section
}

fn load(strings: [Text], stored: Stored) -> Value? {
  claim result == value_in(strings, stored)

  match stored {
    :label(at) => :label(try strings.get(at))
    :color(color) => :color(color)
    :icon(at) => :icon(try strings.get(at))
    :reference(id) => :reference(id)
  }
}
