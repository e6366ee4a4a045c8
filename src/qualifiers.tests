import ./samples { canada, french }

test "every kind of qualifier is read" {
  expect parse_config("fr-CA-large-xhdpi")
    == Config { language: french, region: canada, size: :large, density: 320 }
  expect parse_config("419-420dpi") == Config { region: :area(419), density: 420 }
  expect config_text(parse_config("fil-001-320dpi")) == "fil-001-xhdpi"
}

test "each named density has the dots per inch that README.md gives" {
  names = ["ldpi", "mdpi", "hdpi", "xhdpi", "xxhdpi", "xxxhdpi"]
  expect names.filter_map(name => parse_config(name).density) == [120, 160, 240, 320, 480, 640]
}

test "a config reads back from its text" (config: Config) {
  expect parse_config(config_text(config)) == config
}

test "a device reads back from its text" (device: Device) {
  expect parse_device(device_text(device)) == device
}

test "qualifiers that are unknown, repeated, out of range or out of order are refused" {
  text = each(
    "",
    "fr-",
    "fr-ca",
    "CA-fr",
    "fr-fr",
    "french",
    "é",
    "0dpi",
    "65536dpi",
    "hdpi-large",
    "fr-default",
  )
  expect parse_config(text) fails :unexpected(_)
}

test "a device needs a language and a density" {
  expect parse_device(each("fr-CA", "xhdpi", "default")) fails :incomplete_device
  expect parse_device("fr-mdpi") == Device { language: french, size: :normal, density: 160 }
}
