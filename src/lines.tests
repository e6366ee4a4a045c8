// What both text formats do with their lines.
import ./devices { Listed }
import ./qualifiers { parse_config, parse_device }
import ./source

// What an editor, a paste or the joining of two files can leave, and a reader can't see.
table Unseen        | text: Str {
  nothing           | ""
  space             | " "
  tab               | "\t"
  no_break_space    | "\u{a0}"
  narrow_space      | "\u{202f}"
  ideographic_space | "\u{3000}"
  byte_order_mark   | "\u{feff}"
  zero_width_space  | "\u{200b}"
  direction_mark    | "\u{200e}"
  several           | " \u{feff}\t\u{202a}\u{a0}"
}

// The last two end with characters that are only seen as part of an emoji.
table Name | text: Str {
  plain    | "Pixel 8"
  spaced   | "Télé\u{a0}2"
  persian  | "گوشی\u{200c}ها"
  heart    | "\u{2764}\u{fe0f}"
  flag     | "\u{1f3f4}\u{e0067}\u{e0062}\u{e0073}\u{e0063}\u{e0074}\u{e007f}"
}

// A blank line, a comment and then `left = right`, with the gaps around each part.
fn padded(left: Str, right: Str, gaps: [Unseen; 4]) -> Text {
  [a, b, c, d] = gaps.map(gap => gap.text) else panic("there are four gaps")
  "\n{a}\n{a}# {left} = {right}\n{a}{left}{b}={c}{right}{d}\n"
}

test "what can't be seen around a device's parts changes nothing" (name: Name, gaps: [Unseen; 4]) {
  expect devices.parse(padded(name.text, "fr-mdpi", gaps))
    == [Listed { name: name.text, device: parse_device("fr-mdpi") }]
}

test "what can't be seen around a variant's parts changes nothing" (gaps: [Unseen; 4]) {
  label = "\u{feff} Solde\u{a0}"
  whole = source.parse("{gaps[0].text}0x1 a{gaps[3].text}{padded("fr", "\"{label}\"", gaps)}")
  expect whole.names[1] == "a" and whole.sections[parse_config("fr")][1] == :label(label)
}

// Everything that Unicode takes as the end of a line.
table Ending          | text: Str {
  lf                  | "\n"
  cr_lf               | "\r\n"
  cr                  | "\r"
  vertical_tab        | "\u{b}"
  form_feed           | "\u{c}"
  next_line           | "\u{85}"
  line_separator      | "\u{2028}"
  paragraph_separator | "\u{2029}"
}

type Content = item | comment | blank

// An ending of none is LF too, which makes LF likelier, so that fewer files are refused.
data ShownLine { content: Content, ending: Ending? }

// Checks a reader on a file whose items are named n0, n1 and so on, by their position.
fn expect_no_line_is_lost(
  shown: [ShownLine],
  item_text: fn(Int) -> Text,
  names_in: fn(Str) -> List<Text> fails LineError,
) {
  var text = "", expected = List<Text>()
  for at, line in shown {
    if line.content is :comment { text.add("# A note") }
    if line.content is :item {
      text.add(item_text(at))
      expected.push("n{at}")
    }

    text.add(line.ending?.text else "\n")
  }

  found = names_in(text) catch _ {
    expect shown.any(line => line.ending is some(ending) and ending is not :lf | :cr_lf)
    return
  }

  expect found == expected
}

test "a device list is read in full, or refused for how a line ends" (shown: [ShownLine; 4]) {
  expect_no_line_is_lost(
    shown,
    at => "n{at} = fr-mdpi",
    text => { devices.parse(text).map(entry => entry.name) },
  )
}

test "a source is read in full, or refused for how a line ends" (shown: [ShownLine; 4]) {
  expect_no_line_is_lost(shown, at => "0x{at} n{at}", text => source.parse(text).names.values())
}
