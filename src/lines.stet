// What the text formats share: one item on each line, and comment lines that begin with #.

pub data Line { number: Int, text: Str }
pub data LineError { number: Int, message: Text }

pub fn Line.error(self, message: Str) -> LineError { LineError { number: @number, message } }

// Returns the lines that aren't blank or comments, without the space around them.
pub fn content_lines(text: Str) -> List<Line> {
  var found = List<Line>()
  for index, line in text.trim_prefix("\u{feff}").lines() {
    trimmed = line.trim()
    if trimmed.is_empty() or trimmed.starts_with("#") { continue }
    found.push(Line { number: index + 1, text: trimmed })
  }

  found
}

expect content_lines("\u{feff}# note\r\n\r\n  a #1\r\n") == [Line { number: 3, text: "a #1" }]
