// What `split` tells its user.
import unicode
import ./bundle { Bundle, file_name, in_order }
import ./config { Config, Device, unqualified }
import ./devices { Listed }
import ./listing { name_of }
import ./qualifiers { config_text, device_text }
import ./resolve { Outcome, has_every_value, resolve, resolve_defaults }
import ./resources { Id, Table }
import ./split { Split, split }

pub fn summary(whole: Table, whole_bytes: Size, listed: [Listed], bundle: Bundle) -> Text {
  require whole_bytes > 0
  claim terminates

  resources = whole.names.size.with_noun("resource", "resources")
  variants = variant_count(whole).with_noun("variant", "variants")
  [
    "The whole table has {resources} and {variants} in {whole_bytes.with_commas()} bytes.\n",
    pieces_table(bundle),
    downloads_table(bundle, listed, whole_bytes),
    dropped_table(whole, bundle.divided),
  ].join("\n")
}

fn variant_count(resources: Table) -> Int {
  resources.sections.map((_, section) => section.size).sum()
}

fn pieces_table(bundle: Bundle) -> Text {
  var rows: List<List<Text>> = [["PIECE", "VARIANTS", "BYTES"]]
  for key in in_order(bundle.divided.pieces.keys()) {
    variants = variant_count(bundle.divided.pieces[key])
    name = file_name(key)
    rows.push([name, variants.with_commas(), bundle.files[name].size.with_commas()])
  }

  unicode.format_table(rows, [:left, :right, :right])
}

data Cost { files: List<Text>, bytes: Int, percent: Int }

fn cost_of(bundle: Bundle, device: Device, whole_bytes: Size) -> Cost {
  require whole_bytes > 0

  // The bytes are those of the files that the device downloads.
  claim bundle.are_files_for(device, result.files)
  claim result.bytes == result.files.sum(name => bundle.files.get(name)?.size else 0)

  // The percentage never understates a download, and overstates it by less than a point.
  claim (result.percent - 1) * whole_bytes < 100 * result.bytes <= result.percent * whole_bytes

  files = bundle.files_for(device)
  bytes = files.sum(name => bundle.files[name].size)
  Cost { files, bytes, percent: (bytes * 100).ceil_div(whole_bytes) }
}

fn downloads_table(bundle: Bundle, listed: [Listed], whole_bytes: Size) -> Text {
  var rows: List<List<Text>> = [["DEVICE", "BYTES", "OF WHOLE", "DOWNLOADS"]]
  for entry in listed {
    cost = cost_of(bundle, entry.device, whole_bytes)
    rows.push([entry.name, cost.bytes.with_commas(), "{cost.percent}%", cost.files.join(" ")])
  }

  unicode.format_table(rows, [:left, :right, :right])
}

// How many variants each config lost. One that lost none is left out.
fn dropped_counts(whole: Table, divided: Split) -> Map<Config, Int> {
  claim every config, count in result { count > 0 and whole.sections.has(config) }
  claim every config, section in whole.sections {
    (result.get(config) else 0) == section.count((id, _) => not divided.keeps(id, config))
  }

  var counts = Map<Config, Int>()
  for config, section in whole.sections {
    dropped = section.count((id, _) => not divided.keeps(id, config))
    if dropped > 0 { counts[config] = dropped }
  }

  counts
}

// A config's count is of its variants that no listed device selects, and defaults aren't counted.
pub proof fn dropped_counts_are_of_unselected_variants(
  whole: Table,
  devices: [Device],
  config: Config,
) {
  require whole.sections.has(config)
  claim (dropped_counts(whole, split(whole, devices)).get(config) else 0)
    == whole.sections[config].count((id, _) => {
      config != unqualified and not any device in devices { whole.selects(device, id, config) }
    })
}

fn dropped_table(whole: Table, divided: Split) -> Text {
  var rows = dropped_counts(whole, divided)
    .map((config, count) => [config_text(config), count.with_commas()].list())
  if rows.is_empty() { return "No variant was dropped.\n" }
  rows.sort()
  rows.insert(0, ["DROPPED", "VARIANTS"])
  unicode.format_table(rows, [:left, :right])
}

// A line for each kind of device that even the whole table leaves without some value.
pub fn missing_values(whole: Table, devices: [Device]) -> List<Text> {
  claim result.is_empty() == every device in devices { has_every_value(whole, device) }
  claim terminates

  Set.of(devices).filter_map(device => {
    gap = try gap_text(whole, resolve(whole, device))
    "the whole table gives {device_text(device)} {gap}"
  })
}

// The defaults are all that a phone which isn't listed can count on.
pub fn unlisted_warning(whole: Table) -> Text? {
  claim (result is none)
    == every id, _ in whole.names { resolve_defaults(whole).get(id) is some(:found(_)) }
  claim terminates

  gap = try gap_text(whole, resolve_defaults(whole))
  "a phone that isn't listed may have {gap}"
}

// Counts the resources that have no value, and names the one with the lowest number.
fn gap_text(whole: Table, outcomes: Map<Id, Outcome>) -> Text? {
  claim if every id, _ in whole.names { outcomes.has(id) } {
    (result is none) == every id, _ in whole.names { outcomes.get(id) is some(:found(_)) }
  }

  unresolved = outcomes.filter_map((id, outcome) => {
    if outcome is not :found(_) and whole.names.has(id) { some(id) } else { none }
  })

  first = name_of(whole, try unresolved.min())
  "no value for {unresolved.size.with_noun("resource", "resources")}, starting with {first}"
}
