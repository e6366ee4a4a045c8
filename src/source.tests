import ./config { Config, Density, unqualified }
import ./samples { french }

test "every kind of value is read, and a reference may point forward" {
  text = """
    0x10 title
      default = @logo
      fr = "a = \\"b\\" # c\\n"
    # A comment.
    0xffffffff logo
      default = #0A3d62
      fr = #01020304
      hdpi = icon "logo.png"
    """
  var expected = Table {}
  expected.names[0x10] = "title"
  expected.names[0xffffffff] = "logo"
  expected.put(0x10, unqualified, :reference(0xffffffff))
  expected.put(0x10, Config { language: french }, :label("a = \"b\" # c\n"))
  expected.put(0xffffffff, unqualified, :color(0x0a3d62ff))
  expected.put(0xffffffff, Config { language: french }, :color(0x01020304))
  expected.put(0xffffffff, Config { density: 240 }, :icon("logo.png"))
  expect parse(text) == expected
}

fn complaint(text: Str) -> Text {
  _ = parse(text) catch e { return "{e.number}: {e.message}" }
  "accepted"
}

test "a number, a name or a variant can't be used twice" {
  expect complaint("0x1 a\n0x01 b") == "2: a already has this number"
  expect complaint("0x1 a\n0x2 a") == "2: there's already a resource named a"
  expect complaint("0x1 a\nmdpi = @a\n160dpi = @a") == "3: a already has this variant"
}

test "a mistake is reported with its line" {
  expect complaint("fr = @a") == "1: expected a resource, as in 0x7f010001 label/greeting"
  expect complaint("0x1") == "1: expected a number and a name"
  expect complaint("0x100000000 a") == "1: a resource's number is from 0x0 to 0xffffffff"
  expect complaint("0x1 a-b").starts_with("1: a name begins with a letter")
  expect complaint("0x1 a\n\nfr") == "3: expected QUALIFIERS = VALUE"
  expect complaint("0x1 a\nfr-ca = @a").starts_with("2: unexpected qualifier 'ca'")
  expect complaint("0x1 a\nfr = @b") == "2: there's no resource named b"
  expect complaint("0x1 a\nfr = #fff") == "2: a color is #rrggbb or #rrggbbaa"
  expect complaint("0x1 a\nfr = \"open").starts_with(`2: expected "a label"`)
}

test "half of a character's escape is refused, and a whole one is read" {
  kind = each("", "icon ")
  half = each(`\ud83d`, `\ude00`, `\ud83d!`, `\ude00\ud83d`)
  expect complaint("0x1 a\nfr = {kind}\"Merci {half}\"")
    == `2: this string has half of a pair of escapes, such as \ud83d\ude00`
  whole = parse("0x1 a\ndefault = " + `"\ud83d\ude00 \\ud83d \ufffd"`)
  expect whole.sections[unqualified][1] == :label("\u{1f600} \\ud83d \u{fffd}")
}

// ## Lines that are commented out

table Marker | text: Str {
  tight      | "#"
  spaced     | "  # "
  doubled    | "##\t"
  twice      | "# # "
  pasted     | "\u{feff}#\u{a0}\u{200b}"
}

// What may come between two lines. None of these is a valid number and name.
table Filler | text: Str {
  blank      | " \t"
  bare       | "#"
  prose      | "# 0x2 is kept for later"
  number     | "# 0x2"
  no_prefix  | "# add fee"
  too_large  | "# 0x100000000 a"
  bad_name   | "# 0x2 a-b"
  boxed      | "# 0x2 a #"
}

data WrittenLine { is_heading: Bool, marker: Marker?, filler: Filler? }

test "a variant is never given to another resource than the one that it's written under" (
  lines: List<WrittenLine>,
) {
  var written: List<Text> = ["0x0 n0"], expected = Table { names: Map.of_pairs([(0, "n0")]) }
  var owner: Id = 0, first_orphan: Text? = none
  for at, line in lines.first_items(100) {
    if line.filler is some(filler) { written.push(filler.text) }
    marker = line.marker?.text else ""
    if line.is_heading {
      owner = Id(at + 1)
      written.push("{marker}0x{owner.hex(2)} n{owner}")
      if line.marker is none { expected.names[owner] = "n{owner}" }
      continue
    }

    written.push("{marker}{at + 1}dpi = #00000000")
    if line.marker is not none { continue }
    expected.put(owner, Config { density: Density(at + 1) }, :color(0))
    if first_orphan is none and not expected.names.has(owner) {
      first_orphan = "{written.size}: this variant follows n{owner}, which is commented out"
    }
  }

  text = written.join("\n")
  if first_orphan is some(refusal) {
    expect complaint(text) == refusal
  } else {
    expect parse(text) == expected
  }
}
