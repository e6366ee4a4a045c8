const french = Language { first: 'f', second: 'r' }
const canada = Region.country('C', 'A')
const tablet = Device { language: french, region: canada, size: :large, density: 300 }

test "a device refuses another language, another region and a larger screen" {
  expect not tablet.accepts(Config { language: Language { ..french, third: 'r' } })
  expect not tablet.accepts(Config { language: french, region: :country('F', 'R') })
  expect not tablet.accepts(Config { size: :xlarge })
  expect not Device { ..tablet, region: none }.accepts(Config { region: canada })
}

test "language comes first, then region, then size, then density" {
  best_first = [
    Config { language: french, region: canada },
    Config { language: french, size: :large, density: 300 },
    Config { language: french },
    Config { region: canada },
    Config { size: :large },
    Config { size: :small, density: 300 },
    Config { density: 300 },
    Config { density: 320 },
    Config { density: 65_535 },
    Config { density: 299 },
    Config { density: 1 },
    unqualified,
  ]

  for i, a in best_first {
    expect tablet.accepts(a)
    for j, b in best_first { expect tablet.prefers(a, b) == (i < j) }
  }
}

test "a device prefers its own code, then 419, then no region, after language and before size" {
  guiana = Region.country('G', 'F')
  cayenne = Device { ..tablet, region: guiana }
  best_first = [
    Config { language: french, region: guiana },
    Config { language: french, region: :area(419), size: :large },
    Config { language: french, region: :area(419) },
    Config { language: french, size: :large, density: 300 },
    Config { language: french },
    Config { region: guiana },
    Config { region: :area(419), density: 300 },
    Config { region: :area(419) },
    Config { size: :large },
    unqualified,
  ]

  for i, a in best_first {
    expect cayenne.accepts(a)
    for j, b in best_first { expect cayenne.prefers(a, b) == (i < j) }
  }
}

test "419 only reaches down to its countries, and no other area does" {
  mexico = Region.country('M', 'X')
  expect not Device { ..tablet, region: :area(419) }.accepts(Config { region: mexico })
  for region in [Region.country('P', 'E'), :area(1), :area(13), :area(150)] {
    expect not Device { ..tablet, region: mexico }.accepts(Config { region })
  }

  outside: List<Region?> = [none, :country('U', 'S'), :country('E', 'S'), :area(5)]
  for region in outside {
    expect not Device { ..tablet, region }.accepts(Config { region: :area(419) })
  }
}
