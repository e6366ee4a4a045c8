import ./config { unqualified }
import ./model
import ./samples { SampleDevice, SampleVariant, english, french, table_of }

test "each resource falls back on its own" {
  var whole = Table {}
  whole.put(1, unqualified, :label("Hello"))
  whole.put(1, Config { language: french }, :label("Bonjour"))
  whole.put(2, unqualified, :label("IBAN"))
  whole.put(3, Config { language: english }, :label("Sort code"))
  picks = whole.picks(Device { language: french, density: 160 })
  expect picks[1].value == :label("Bonjour")
  expect picks[2].value == :label("IBAN")
  expect not picks.has(3)
}

test "a device picks what the model does" (variants: List<SampleVariant>, sample: SampleDevice) {
  whole = table_of(variants)
  picks = whole.picks(sample.device())
  for id, _ in whole.names {
    expect picks.get(id)?.config == model.chosen_config(whole, sample.device(), id)
  }
}
