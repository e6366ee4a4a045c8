import tasks
import ./qualifiers { parse_device }
import ./shipment { ship }
import ./source

test "missing values and cycles get one line for each kind of device" {
  whole = source.parse("0x2 b\nfr = #000000\n0x1 a\ndefault = @a\nfr = @b")
  expect missing_values(whole, ["de-mdpi", "fr-mdpi", "de-160dpi"].map(text => parse_device(text)))
    == ["the whole table gives de-normal-mdpi no value for 2 resources, starting with a"]
}

fn unlisted_warning_for(text: Str) -> Text? { unlisted_warning(source.parse(text)) }

test "an unlisted phone may lack what has no default, and whatever leads there or into a cycle" {
  expect unlisted_warning_for("") is none
  expect unlisted_warning_for("0x1 a\ndefault = @b\nfr = @a\n0x2 b\ndefault = #000000") is none

  may_lack = "a phone that isn't listed may have no value for"
  for variants in ["", "mdpi = #000000", "small = #000000", "419 = #000000", "default = @a"] {
    expect unlisted_warning_for("0x1 a\n{variants}") == "{may_lack} 1 resource, starting with a"
  }

  expect unlisted_warning_for("0x9 a\nfr = #000000\n0x5 b\ndefault = @a\n0x2 c\ndefault = @b")
    == "{may_lack} 3 resources, starting with c"
  expect unlisted_warning_for("0x3 a\ndefault = @b\n0x2 b\ndefault = @a\n0x1 c\ndefault = @b")
    == "{may_lack} 3 resources, starting with c"
}

test "the report says when nothing was dropped" {
  expect dropped_table(Table {}, split(Table {}, [])) == "No variant was dropped.\n"
}

test "a percentage is only rounded up if it isn't whole, and may pass 100" {
  device = parse_device("fr-mdpi")
  bundle = Bundle(split(Table {}, [device]), 1)
  bytes = bundle.files["base.rtb"].size
  expect cost_of(bundle, device, bytes * 4) == Cost { files: ["base.rtb"], bytes, percent: 25 }
  expect cost_of(bundle, device, bytes * 4 - 1).percent == 26
  expect cost_of(bundle, device, bytes * 4 + 1).percent == 25
  expect cost_of(bundle, device, 1 << 40).percent == 1
  expect cost_of(bundle, device, 1).percent == bytes * 100
}

test "the warnings don't need a copy of a long label for each reference to it" {
  var text = "0x0 terms\ndefault = \"{"x".repeat(100_000)}\"\n"
  for id in 1..2000 { text.add("0x{id} r{id}\ndefault = @terms\n") }
  whole = source.parse(text)
  devices = [parse_device("fr-mdpi")]

  // The copies would take 200 MB.
  expect tasks
    .isolated(limits: tasks.Limits { memory: 16 << 20 }, () => missing_values(whole, devices))
    .is_empty()
}

// Which of the resources before it each one refers to.
type Shape = the_first | the_last | halfway

test "splitting takes no more memory for a long value that's reached many times" {
  shape = each(Shape.all)
  var text = "0x0 r0\n{each("default", "fr")} = {each("", "icon ")}\"{"x".repeat(100_000)}\"\n"
  for id in 1..500 {
    target = match shape {
      :the_first => 0
      :the_last => id - 1
      :halfway => id / 2
    }

    text.add("0x{id} r{id}\ndefault = @r{target}\n")
  }

  whole = source.parse(text)
  devices = List.filled_by(100, at => parse_device("fr-{at + 1}dpi"))
  listed = devices.map(device => Listed { name: device_text(device), device })

  // A copy for each device would take 10 MB, and one for each reference 50 MB.
  printed = tasks.isolated(limits: tasks.Limits { memory: 3 << 20 }, () => {
    summary(whole, text.size, listed, ship(whole, listed, 1).bundle)
      + missing_values(whole, devices).join("\n")
  })

  expect printed.ends_with("No variant was dropped.\n")
  warning = tasks.isolated(limits: tasks.Limits { memory: 3 << 20 }, () => unlisted_warning(whole))
  expect (warning is none) == whole.has(0, unqualified)
}
