import ./config { unqualified }
import ./samples { SampleVariant, french, table_of }
import ./source

test "a table reads back from its listing" (variants: List<SampleVariant>, text: Text) {
  var whole = table_of(variants)
  whole.put(0, unqualified, :label(text))
  whole.put(1, unqualified, :icon(text))
  expect source.parse(source_text(whole)) == whole
}

test "a piece with no names is listed by number" {
  var piece = Table {}
  piece.put(2, unqualified, :reference(1))
  piece.put(1, unqualified, :color(0x000a0bff))
  expect source_text(piece)
    == "0x00000001\n  default = #000a0b\n0x00000002\n  default = @0x00000001\n"
}

test "a resource with no value says why" {
  whole = source.parse("0x3 c\ndefault = @c\n0x1 a\ndefault = @b\n0x2 b\nde = #000000")
  expect resolved_text(whole, Device { language: french, density: 160 }).lines() == [
    "0x00000001 a = <no variant of b fits>",
    "0x00000002 b = <no variant of b fits>",
    "0x00000003 c = <circular reference>",
  ]
}

test "a label can't control the terminal, or reverse the text around it" {
  whole = source.parse("0x1 a\ndefault = \"é\u{9b}2J\u{202e}\"")
  expect source_text(whole).lines()[1] == `  default = "é\u009b2J\u202e"`
  expect resolved_text(whole, Device { language: french, density: 160 }).lines()
    == [`0x00000001 a = "é\u009b2J\u202e"`]
}

test "every character in a label or a path is listed safely, and reads back" {
  var every_char = ""
  for code in 0..=0x10ffff {
    if Char.of(u32(code)) is some(c) { every_char.push_char(c) }
  }

  var whole = table_of([])
  whole.put(0, unqualified, if each(false, true) { :icon(every_char) } else { :label(every_char) })
  dumped = source_text(whole)
  expect source.parse(dumped) == whole
  for text in [dumped, resolved_text(whole, Device { language: french, density: 160 })] {
    expect text.chars.all(c => c == '\n' or not c.is_unsafe_to_print())
  }
}
