// Reading a list of devices, which has a line such as "Pixel in Montreal = fr-CA-420dpi" for each.
import ./config { Device }
import ./lines { content_lines, trim_unseen }
import ./qualifiers { parse_device }

pub data Listed { name: Text, device: Device }

pub fn parse(text: Str) -> List<Listed> {
  claim if succeeds { result.all_distinct(entry => entry.name) }
  claim terminates
  claim never panics

  var listed = List<Listed>(), names = Set<Text>()
  for line in content_lines(text) {
    (left, some(right)) = line.text.cut('=') else fail line.error("expected NAME = QUALIFIERS")
    name = trim_unseen(left)
    if name.is_empty() { fail line.error("a device needs a name") }
    if names.has(name) { fail line.error("there's already a device named {name}") }
    names.add(name)
    device = parse_device(trim_unseen(right)) catch e { fail line.error("{e}") }
    listed.push(Listed { name, device })
  }

  listed
}
