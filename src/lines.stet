// What the text formats share: one item on each line, and comment lines that begin with #.
import unicode

pub data Line { number: Int, text: Str }
pub data LineError { number: Int, message: Text }
pub data NotText {}

pub LineError is Shown {
  fn text(self) -> Text { "line {@number}: {@message}" }
}

pub NotText is Shown {
  fn text(self) -> Text { "this isn't UTF-8 text" }
}

pub fn as_text(take contents: List<u8>) -> Text { contents.into_text() else fail NotText {} }

pub fn Line.error(self, message: Str) -> LineError { LineError { number: @number, message } }

// What a comment says after its leading #s and spaces, or none if the line isn't a comment.
pub fn Line.comment(self) -> Str? {
  if not @text.starts_with("#") { return none }
  unicode.split_prefix_where(@text, c => c == '#' or is_unseen(c)).1
}

// Returns the lines that aren't blank or comments, without the space around them.
pub fn content_lines(text: Str) -> List<Line> {
  written_lines(text).filter(line => line.comment() is none)
}

// Returns the lines that aren't blank, without the space around them.
pub fn written_lines(text: Str) -> List<Line> {
  var found = List<Line>()
  for index, written in text.lines() {
    line = Line { number: index + 1, text: trim_unseen(written) }

    // An editor may show the rest as another line, which would be skipped unnoticed.
    if line.comment() is not none and line.text.chars.any(is_line_break) {
      fail line.error("this comment has a line break that isn't LF or CR LF")
    }

    if not line.text.is_empty() { found.push(line) }
  }

  found
}

fn is_line_break(c: Char) -> Bool {
  c is '\r' | '\u{b}' | '\u{c}' | '\u{85}' | '\u{2028}' | '\u{2029}'
}

// Removes the spaces and invisible marks at either end, such as a joined file's byte-order mark.
pub fn trim_unseen(text: Str) -> Str { unicode.trim_where(text, is_unseen) }

fn is_unseen(c: Char) -> Bool { c.is_space() or is_stray_mark(c) }

fn is_stray_mark(c: Char) -> Bool {
  // Variation selectors and tags change how the character before them looks.
  unicode.is_default_ignorable(c) and c is not '\u{fe00}'..='\u{fe0f}' | '\u{e0020}'..='\u{e01ef}'
}

expect content_lines("\u{feff}# note\r\n\r\n  a #1\r\n") == [Line { number: 3, text: "a #1" }]
