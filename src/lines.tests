// What both text formats do with their lines.
import ./devices { Listed }
import ./qualifiers { parse_config, parse_device }
import ./source

// What an editor, a paste or the joining of two files can leave, and a reader can't see.
table Unseen        | text: Str {
  nothing           | ""
  space             | " "
  tab               | "\t"
  no_break_space    | "\u{a0}"
  narrow_space      | "\u{202f}"
  ideographic_space | "\u{3000}"
  byte_order_mark   | "\u{feff}"
  zero_width_space  | "\u{200b}"
  direction_mark    | "\u{200e}"
  several           | " \u{feff}\t\u{202a}\u{a0}"
}

// The last two end with characters that are only seen as part of an emoji.
table Name | text: Str {
  plain    | "Pixel 8"
  spaced   | "Télé\u{a0}2"
  persian  | "گوشی\u{200c}ها"
  heart    | "\u{2764}\u{fe0f}"
  flag     | "\u{1f3f4}\u{e0067}\u{e0062}\u{e0073}\u{e0063}\u{e0074}\u{e007f}"
}

// A blank line, a comment and then `left = right`, with the gaps around each part.
fn padded(left: Str, right: Str, gaps: [Unseen; 4]) -> Text {
  [a, b, c, d] = gaps.map(gap => gap.text) else panic("there are four gaps")
  "\n{a}\n{a}# {left} = {right}\n{a}{left}{b}={c}{right}{d}\n"
}

test "what can't be seen around a device's parts changes nothing" (name: Name, gaps: [Unseen; 4]) {
  expect devices.parse(padded(name.text, "fr-mdpi", gaps))
    == [Listed { name: name.text, device: parse_device("fr-mdpi") }]
}

test "what can't be seen around a variant's parts changes nothing" (gaps: [Unseen; 4]) {
  label = "\u{feff} Solde\u{a0}"
  whole = source.parse("{gaps[0].text}0x1 a{gaps[3].text}{padded("fr", "\"{label}\"", gaps)}")
  expect whole.names[1] == "a" and whole.sections[parse_config("fr")][1] == :label(label)
}
