import ./config { Config, unqualified }
import ./model
import ./samples { SampleDevice, SampleVariant, english, french, table_of }

const in_english = Device { language: english, density: 160 }
const in_french = Device { language: french, density: 160 }

test "a reference is followed on the same device" {
  var whole = table_of([])
  whole.put(0, unqualified, :reference(1))
  whole.put(1, Config { language: french }, :label("Solde"))
  expect resolve(whole, in_french)[0] == :found(Frozen.of(:label("Solde")))
  expect resolve(whole, in_english)[0] == :missing(1)
}

test "a cycle only affects the devices that pick all of it" {
  var whole = table_of([])
  whole.put(0, unqualified, :reference(1))
  whole.put(1, unqualified, :reference(2))
  whole.put(2, unqualified, :color(7))
  whole.put(2, Config { language: french }, :reference(1))
  expect resolve(whole, in_english)[0] == :found(Frozen.of(:color(7)))
  expect resolve(whole, in_french)[0] == :circular
}

test "resources resolve as in the model" (variants: List<SampleVariant>, sample: SampleDevice) {
  whole = table_of(variants)
  outcomes = resolve(whole, sample.device())
  for id, _ in whole.names {
    expect outcomes[id] == model.outcome(whole, sample.device(), id)
  }
}
