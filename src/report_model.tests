// What `split` should say, worked out from README.md, the model phone and the saved files' sizes.
import ./config { Config, Device, unqualified }
import ./model
import ./qualifiers { config_text, device_text }
import ./resources { Id, Table }

// A device is named for its position, as in d0.
pub data Expected { whole: Table, devices: List<Device> }

pub fn Expected.device_list(self) -> Text {
  var text = ""
  for at, device in @devices { text.add("d{at} = {device_text(device)}\n") }
  text
}

fn piece_of(config: Config) -> Text {
  key = Config { language: config.language, size: config.size, density: config.density }
  if key == unqualified { "base.rtb" } else { "{config_text(key)}.rtb" }
}

fn base_first(names: [Text]) -> List<Text> {
  var sorted = Set.of(names).keys().filter(name => name != "base.rtb").sorted()
  sorted.insert(0, "base.rtb")
  sorted
}

fn Expected.files_for(self, device: Device) -> List<Text> {
  chosen = @whole.names.filter_map((id, _) => model.chosen_config(@whole, device, id))
  base_first(chosen.map(piece_of))
}

pub fn Expected.pieces(self) -> List<Text> {
  base_first(@devices.flat_map(device => @files_for(device)))
}

// The config of each variant that's kept, or else of each that's dropped.
fn Expected.variants(self, kept: Bool) -> List<Config> {
  var found = List<Config>()
  for config, section in @whole.sections {
    for id, _ in section {
      is_chosen = @devices.any(device => model.chosen_config(@whole, device, id) == config)
      if kept == (is_chosen or config == unqualified) { found.push(config) }
    }
  }

  found
}

// The report's lines, with one space between columns.
pub fn Expected.report(self, whole_bytes: Int, sizes: Map<Text, Int>) -> List<Text> {
  kept = @variants(kept: true)
  dropped = @variants(kept: false).map(config_text)
  variants = (kept.size + dropped.size).with_noun("variant", "variants")
  var lines: List<Text> = [
    "The whole table has {@whole.names.size} resources and {variants} in {whole_bytes.with_commas()} bytes.",
    "",
    "PIECE VARIANTS BYTES",
  ]

  for name in @pieces() {
    lines.push(
      "{name} {kept.count(config => piece_of(config) == name)} {sizes[name].with_commas()}"
    )
  }

  lines.append(["", "DEVICE BYTES OF WHOLE DOWNLOADS"])
  for at, device in @devices {
    files = @files_for(device)
    bytes = files.sum(name => sizes[name])
    var percent = 0
    while percent * whole_bytes < 100 * bytes { percent += 1 }
    lines.push("d{at} {bytes.with_commas()} {percent}% {files.join(" ")}")
  }

  lines.append([
    "",
    if dropped.is_empty() { "No variant was dropped." } else { "DROPPED VARIANTS" },
  ])
  for name in Set.of(dropped).keys().sorted() {
    lines.push("{name} {dropped.count(other => other == name)}")
  }

  lines
}

pub fn Expected.download_list(self, sizes: Map<Text, Int>) -> Text {
  var text = "device,qualifiers,file,bytes\n"
  for at, device in @devices {
    for name in @files_for(device) {
      text.add("d{at},{device_text(device)},{name},{sizes[name]}\n")
    }
  }

  text
}

// A line for each kind of device that lacks a value.
pub fn Expected.missing_values(self, prefix: Str) -> Text {
  var text = ""
  for at, device in @devices {
    if @devices[..at].has(device) { continue }
    lacking =
      @whole.names.keys().sorted().filter(id => model.outcome(@whole, device, id) is not :found(_))
    first = lacking.first() else continue
    text.add("{prefix}the whole table gives {device_text(device)} no value for ")
    text.add(
      "{lacking.size.with_noun("resource", "resources")}, starting with {@whole.names[first]}\n"
    )
  }

  text
}

// The resources that get no value from the defaults alone. Each pass finds those that have one by a
// reference more.
fn Expected.lacking_by_default(self) -> List<Id> {
  var lacking = @whole.names.keys().sorted()
  defaults = @whole.sections.get(unqualified) else return lacking
  for _ in 0..@whole.names.size {
    lacking = lacking.filter(id => match defaults.get(id) {
      none => true
      some(:reference(target)) => lacking.has(target)
      some(_) => false
    })
  }

  lacking
}

pub fn Expected.warnings(self) -> Text {
  var text = @missing_values("ressplit: warning: ")
  lacking = @lacking_by_default()
  first = lacking.first() else return text
  text.add("ressplit: warning: a phone that isn't listed may have no value for ")
  text + "{lacking.size.with_noun("resource", "resources")}, starting with {@whole.names[first]}\n"
}
