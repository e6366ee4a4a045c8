import ./model
import ./samples { SampleDevice, SampleVariant, canada, english, french, table_of }

const in_french = Config { language: french }
const in_quebec = Config { language: french, region: canada }
const montreal = Device { language: french, region: canada, density: 320 }

test "a variant that fits but always loses is dropped, unless it's the default" {
  var whole = table_of([])
  for config in [unqualified, in_french, in_quebec] { whole.put(1, config, :color(0)) }
  divided = split(whole, [montreal])
  expect divided.keeps(1, unqualified) and divided.keeps(1, in_quebec)
  expect not divided.keeps(1, in_french)
  expect divided.downloads[montreal] == Set.of([base, in_french])
}

test "a device skips its language's piece if that only has other regions" {
  var whole = table_of([])
  whole.put(1, in_quebec, :color(0))
  paris = Device { ..montreal, region: :country('F', 'R') }
  expect split(whole, [montreal, paris]).downloads[paris] == Set.of([base])
}

test "with no devices there's only a base" {
  var whole = table_of([])
  whole.put(1, Config { language: english }, :color(0))
  expect split(whole, []).pieces == Map.of_pairs([(base, table_of([]))])
}

test "the model agrees on what's kept" (
  variants: List<SampleVariant>,
  samples: List<SampleDevice>,
) {
  whole = table_of(variants)
  devices = samples.map(sample => sample.device())
  divided = split(whole, devices)
  for variant in variants {
    config = variant.config()
    is_chosen = devices.any(device => model.chosen_config(whole, device, variant.id) == config)
    expect divided.keeps(variant.id, config) == (is_chosen or config == unqualified)
  }
}
