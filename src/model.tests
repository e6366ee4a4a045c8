// A slow and obvious phone, which shares no logic with the program.
import ./config { Config, Device, Region, ScreenSize }
import ./resolve { Outcome }
import ./resources { Id, Table }

const in_419 = """
  AG AI AR AW BB BL BO BQ BR BS BV BZ CL CO CR CU CW DM DO EC FK GD GF GP GS GT GY HN HT JM KN KY
  LC MF MQ MS MX NI PA PE PR PY SR SV SX TC TT UY VC VE VG VI
  """

// The regions that a device is in, from the one that it prefers most.
fn regions_of(device: Device) -> List<Region> {
  own = device.region else return []
  :country(first, second) = own else return [own]
  if in_419.words().has("{Char(first)}{Char(second)}") { [own, :area(419)] } else { [own] }
}

// Keeps the candidates that pass the test, unless none does.
fn narrow(edit candidates: List<Config>, is_better: fn(Config) -> Bool) {
  if candidates.any(is_better) { candidates.retain(is_better) }
}

// Chooses by elimination, one qualifier at a time.
pub fn chosen_config(whole: Table, device: Device, id: Id) -> Config? {
  var left = whole.sections.keys().filter(config => whole.sections[config].has(id))
  left.retain(config => (config.language else device.language) == device.language)
  regions = regions_of(device)
  left.retain(config => if config.region is some(region) { regions.has(region) } else { true })
  left.retain(config => Int(config.size else ScreenSize.small) <= Int(device.size))
  narrow(edit left, config => config.language is not none)
  for region in regions { narrow(edit left, config => config.region == region) }
  for size in reverse ScreenSize.all { narrow(edit left, config => config.size == size) }
  densities = left.filter_map(config => config.density)
  density = densities.filter(each_one => each_one >= device.density).min() else densities.max()
  left.retain(config => config.density == density)
  if left.size > 1 { panic("the preferences left a tie") }
  left.pop()
}

pub fn outcome(whole: Table, device: Device, start: Id) -> Outcome {
  var id = start

  // A chain that's longer than the table must have come back on itself.
  for _ in 0..=whole.names.size {
    config = chosen_config(whole, device, id) else return :missing(id)
    value = whole.sections[config][id]
    :reference(target) = value else return :found(Frozen.of(value))
    id = target
  }

  :circular
}
