import ./config { unqualified }
import ./model
import ./samples { SampleDevice, SampleVariant, french, table_of }

fn installed_on(divided: Split, device: Device) -> Table {
  install(divided.downloads[device].map(key => divided.pieces[key]))
}

test "a reference can cross from a language's piece to a screen's" {
  var whole = table_of([])
  whole.put(0, unqualified, :reference(1))
  whole.put(1, Config { language: french }, :reference(2))
  whole.put(2, Config { density: 320 }, :icon("carte.png"))
  device = Device { language: french, density: 300 }
  installed = installed_on(split(whole, [device]), device)
  expect resolve(installed, device)[0] == :found(Frozen.of(:icon("carte.png")))
}

test "each device gets from its pieces what the model gets from the whole table" (
  variants: List<SampleVariant>,
  samples: List<SampleDevice>,
) {
  whole = table_of(variants)
  devices = samples.map(sample => sample.device())
  divided = split(whole, devices)
  for device in devices {
    outcomes = resolve(installed_on(divided, device), device)
    for id, _ in whole.names { expect outcomes[id] == model.outcome(whole, device, id) }
  }
}
