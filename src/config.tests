const french = Language { first: 'f', second: 'r' }
const canada = Region.country('C', 'A')
const tablet = Device { language: french, region: canada, size: :large, density: 300 }

test "a device refuses another language, another region and a larger screen" {
  expect not tablet.accepts(Config { language: Language { ..french, third: 'r' } })
  expect not tablet.accepts(Config { language: french, region: :country('F', 'R') })
  expect not tablet.accepts(Config { size: :xlarge })
  expect not Device { ..tablet, region: none }.accepts(Config { region: canada })
}

test "language comes first, then region, then size, then density" {
  best_first = [
    Config { language: french, region: canada },
    Config { language: french, size: :large, density: 300 },
    Config { language: french },
    Config { region: canada },
    Config { size: :large },
    Config { size: :small, density: 300 },
    Config { density: 300 },
    Config { density: 320 },
    Config { density: 65_535 },
    Config { density: 299 },
    Config { density: 1 },
    unqualified,
  ]

  for i, a in best_first {
    expect tablet.accepts(a)
    for j, b in best_first { expect tablet.prefers(a, b) == (i < j) }
  }
}
