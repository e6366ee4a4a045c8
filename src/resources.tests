import ./config { AreaCode, Region, Upper, unqualified }
import ./model
import ./qualifiers { parse_config }
import ./samples { SampleDevice, SampleVariant, english, french, table_of }

test "each resource falls back on its own" {
  var whole = Table {}
  whole.put(1, unqualified, :label("Hello"))
  whole.put(1, Config { language: french }, :label("Bonjour"))
  whole.put(2, unqualified, :label("IBAN"))
  whole.put(3, Config { language: english }, :label("Sort code"))
  picks = whole.picks(Device { language: french, density: 160 })
  expect picks[1].value == :label("Bonjour")
  expect picks[2].value == :label("IBAN")
  expect not picks.has(3)
}

test "a device picks what the model does" (variants: List<SampleVariant>, sample: SampleDevice) {
  whole = table_of(variants)
  picks = whole.picks(sample.device())
  for id, _ in whole.names {
    expect picks.get(id)?.config == model.chosen_config(whole, sample.device(), id)
  }
}

// Each resource has its own subset of the configs, so that every subset competes once.
fn table_of_subsets(configs: [Config]) -> Table {
  var whole = Table {}
  for subset in 0..(1 << configs.size) {
    for at, config in configs {
      if (subset >> at) & 1 == 1 { whole.put(Id(subset), config, :color(0)) }
    }
  }

  whole
}

fn expect_picks_of_model(configs: [Config], device: Device) {
  whole = table_of_subsets(configs)
  picks = whole.picks(device)
  for subset in 0..(1 << configs.size) {
    expect picks.get(Id(subset))?.config == model.chosen_config(whole, device, Id(subset))
  }
}

test "any densities are chosen among as in the model" (offered: [Density?; 4], screen: Density) {
  expect_picks_of_model(offered.map(density => Config { density }), Device {
    language: french,
    density: screen,
  })
}

test "each screen chooses as in the model among neighboring and extreme densities" {
  offered: List<Density?> = [none, 1, 159, 160, 161, 320, 65_535]
  screen = Density(each(1, 2, 158, 159, 160, 161, 162, 240, 319, 320, 321, 65_534, 65_535))
  expect_picks_of_model(offered.map(density => Config { density }), Device {
    language: french,
    density: screen,
  })
}

test "a device in each region that there can be chooses among regions as in the model" {
  var regions = List<Region>()
  for code in 0..=999 { regions.push(:area(AreaCode(code))) }
  for first in u8('A')..='Z' {
    for second in u8('A')..='Z' { regions.push(:country(Upper(first), Upper(second))) }
  }

  configs = ["fr", "fr-419", "fr-MX", "419", "001"].map(text => parse_config(text))
  for region in regions {
    expect_picks_of_model(configs, Device { language: french, region, density: 160 })
  }
}
