// A slow and obvious phone, which shares no logic with the program.
import ./config { Config, Device, ScreenSize }
import ./resolve { Outcome }
import ./resources { Id, Table }

// Keeps the candidates that pass the test, unless none does.
fn narrow(edit candidates: List<Config>, is_better: fn(Config) -> Bool) {
  if candidates.any(is_better) { candidates.retain(is_better) }
}

// Chooses by elimination, one qualifier at a time.
pub fn chosen_config(whole: Table, device: Device, id: Id) -> Config? {
  var left = whole.sections.keys().filter(config => whole.sections[config].has(id))
  left.retain(config => (config.language else device.language) == device.language)
  left.retain(config => (config.region else device.region) == device.region)
  left.retain(config => Int(config.size else ScreenSize.small) <= Int(device.size))
  narrow(edit left, config => config.language is not none)
  narrow(edit left, config => config.region is not none)
  for size in reverse ScreenSize.all { narrow(edit left, config => config.size == size) }
  densities = left.filter_map(config => config.density)
  density = densities.filter(each_one => each_one >= device.density).min() else densities.max()
  left.retain(config => config.density == density)
  if left.size > 1 { panic("the preferences left a tie") }
  left.pop()
}

pub fn outcome(whole: Table, device: Device, start: Id) -> Outcome {
  var id = start

  // A chain that's longer than the table must have come back on itself.
  for _ in 0..=whole.names.size {
    config = chosen_config(whole, device, id) else return :missing(id)
    value = whole.sections[config][id]
    :reference(target) = value else return :found(Frozen.of(value))
    id = target
  }

  :circular
}
