// What `split` tells its user.
import unicode
import ./bundle { Bundle, file_name, in_order }
import ./config { Device }
import ./devices { Listed }
import ./listing { name_of }
import ./qualifiers { config_text, device_text }
import ./resolve { resolve }
import ./resources { Table }
import ./split { Split }

pub fn summary(whole: Table, whole_bytes: Size, listed: [Listed], bundle: Bundle) -> Text {
  require whole_bytes > 0

  resources = whole.names.size.with_noun("resource", "resources")
  variants = variant_count(whole).with_noun("variant", "variants")
  [
    "The whole table has {resources} and {variants} in {whole_bytes.with_commas()} bytes.\n",
    pieces_table(bundle),
    downloads_table(bundle, listed, whole_bytes),
    dropped_table(whole, bundle.divided),
  ].join("\n")
}

fn variant_count(resources: Table) -> Int {
  resources.sections.map((_, section) => section.size).sum()
}

fn pieces_table(bundle: Bundle) -> Text {
  var rows: List<List<Text>> = [["PIECE", "VARIANTS", "BYTES"]]
  for key in in_order(bundle.divided.pieces.keys()) {
    variants = variant_count(bundle.divided.pieces[key])
    name = file_name(key)
    rows.push([name, variants.with_commas(), bundle.files[name].size.with_commas()])
  }

  unicode.format_table(rows, [:left, :right, :right])
}

fn downloads_table(bundle: Bundle, listed: [Listed], whole_bytes: Size) -> Text {
  var rows: List<List<Text>> = [["DEVICE", "BYTES", "OF WHOLE", "DOWNLOADS"]]
  for entry in listed {
    keys = in_order(bundle.divided.downloads[entry.device].keys())
    total = keys.sum(key => bundle.files[file_name(key)].size)
    percent = (total * 100).ceil_div(whole_bytes)
    rows.push([entry.name, total.with_commas(), "{percent}%", keys.map(file_name).join(" ")])
  }

  unicode.format_table(rows, [:left, :right, :right])
}

fn dropped_table(whole: Table, divided: Split) -> Text {
  var rows = List<List<Text>>()
  for config, section in whole.sections {
    dropped = section.count((id, _) => not divided.keeps(id, config))
    if dropped > 0 { rows.push([config_text(config), dropped.with_commas()]) }
  }

  if rows.is_empty() { return "No variant was dropped.\n" }
  rows.sort()
  rows.insert(0, ["DROPPED", "VARIANTS"])
  unicode.format_table(rows, [:left, :right])
}

// A warning for each kind of device that even the whole table leaves without some value.
pub fn warnings(whole: Table, devices: [Device]) -> List<Text> {
  Set.of(devices).filter_map(device => {
    unresolved = resolve(whole, device)
      .filter_map((id, outcome) => if outcome is :found(_) { none } else { some(id) })
    first = name_of(whole, try unresolved.min())
    count = unresolved.size.with_noun("resource", "resources")
    "the whole table gives {device_text(device)} no value for {count}, starting with {first}"
  })
}
