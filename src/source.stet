// Reading a table's source text, in which each resource is followed by its variants.
//
//     0x7f010001 label/greeting
//       default = "Hello"
//       fr-CA = "Allô"
import json
import ./lines { Line, trim_unseen, written_lines }
import ./qualifiers { parse_config }
import ./resources { Id, Table, Value }
import ./soundness { is_name, is_sound }

pub fn parse(text: Str) -> Table {
  claim if succeeds { is_sound(result) }
  claim terminates
  claim never panics

  var whole = Table {}, ids = Map<Text, Id>()

  // Variants are read once every name is known, since a reference may point forward.
  var variant_lines = List<(Id, Line)>(), current: Id? = none
  var commented_out: Str? = none  // A resource whose first line is a comment just above.
  for line in written_lines(text) {
    invariant every id, name in whole.names { is_name(name) and ids.get(name) == id }
    invariant every _, id in ids { whole.names.has(id) }  // So each reference has a named number.
    invariant if current is some(id) { whole.names.has(id) }
    invariant every entry in variant_lines { whole.names.has(entry.0) }

    if line.comment() is some(comment) {
      commented_out = name_in(Line { ..line, text: comment }) else commented_out
    } else if is_heading(line) {
      (id, name) = parse_heading(line)
      if whole.names.get(id) is some(owner) { fail line.error("{owner} already has this number") }
      if ids.has(name) { fail line.error("there's already a resource named {name}") }
      whole.names[id] = name
      ids[name] = id
      current = id
      commented_out = none
    } else if commented_out is some(name) {
      fail line.error("this variant follows {name}, which is commented out")
    } else {
      id = current else fail line.error("expected a resource, as in 0x7f010001 label/greeting")
      variant_lines.push((id, line))
    }
  }

  for (id, line) in variant_lines { add_variant(edit whole, id, line, ids) }
  whole
}

fn is_heading(line: Line) -> Bool { line.text.starts_with("0x") }

// The resource's name, if the line is a valid number and name.
fn name_in(line: Line) -> Str? {
  if not is_heading(line) { return none }
  (_, name) = parse_heading(line) catch _ { return none }
  name
}

fn parse_heading(line: Line) -> (Id, Str) {
  claim if succeeds { is_name(result.1) }

  [number, name] = line.text.words().list() else fail line.error("expected a number and a name")
  id = parse_hex(number.trim_prefix("0x"))
    else fail line.error("a resource's number is from 0x0 to 0xffffffff")
  if not is_name(name) {
    fail line.error("a name begins with a letter, and has only letters, digits, _, . and /")
  }

  (id, name)
}

fn add_variant(edit whole: Table, id: Id, line: Line, ids: Map<Text, Id>) {
  proved require is_sound(whole) and whole.names.has(id)
  proved require every _, target in ids { whole.names.has(target) }
  claim is_sound(whole) and identical(whole.names, old whole.names)

  (left, some(right)) = line.text.cut('=') else fail line.error("expected QUALIFIERS = VALUE")
  config = parse_config(trim_unseen(left)) catch e { fail line.error("{e}") }
  if whole.has(id, config) {
    fail line.error("{whole.names[id]} already has this variant")
  }

  whole.put(id, config, parse_value(trim_unseen(right), line, ids))
}

fn parse_value(text: Str, line: Line, ids: Map<Text, Id>) -> Value {
  claim if succeeds and result is :reference(target) {
    any _, id in ids { id == target }
  }

  if text.strip_prefix("@") is some(name) {
    return :reference(ids.get(name) else fail line.error("there's no resource named {name}"))
  }

  if text.strip_prefix("#") is some(digits) {
    return :color(parse_color(digits) else fail line.error("a color is #rrggbb or #rrggbbaa"))
  }

  quoted = json.try_decode<Text>(text.trim_prefix("icon "))
    else fail line.error(`expected "a label", icon "a path", #rrggbb or @name`)
  if json.has_lone_surrogate(text) {
    fail line.error(`this string has half of a pair of escapes, such as \ud83d\ude00`)
  }

  if text.starts_with("icon ") { :icon(quoted) } else { :label(quoted) }
}

fn parse_color(digits: Str) -> u32? {
  match digits.size {
    6 => parse_hex("{digits}ff")
    8 => parse_hex(digits)
    else => none
  }
}

fn parse_hex(digits: Str) -> u32? { u32.of(try digits.parse_digits(16)) }
