import ./lines { LineError }
import ./samples { canada, french }

test "two names may have the same qualifiers" {
  device = Device { language: french, region: canada, density: 420 }
  expect parse("# Quebec\nPixel 8 = fr-CA-420dpi\nPixel 9=fr-CA-normal-420dpi")
    == [Listed { name: "Pixel 8", device }, Listed { name: "Pixel 9", device }]
}

test "a mistake is reported with its line" {
  expect parse("fr-mdpi") fails LineError { number: 1, message: "expected NAME = QUALIFIERS" }
  expect parse("= fr-mdpi") fails LineError { number: 1, message: "a device needs a name" }
  expect parse("a = fr-mdpi\na = de-mdpi") fails LineError {
    number: 2,
    message: "there's already a device named a",
  }

  expect parse("\na = fr") fails LineError {
    number: 2,
    message: "a device needs a language and a density, as in fr-xhdpi",
  }
}
