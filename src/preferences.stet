// The table of qualifiers in README.md, row by row, for claims to use. It shares no logic with the
// code in config.stet that it checks, and has to stay that way.
import ./config { Config, Density, Device, Region, ScreenSize }

// The column "Fits a device".
pub spec fn fits(config: Config, device: Device) -> Bool {
  (if config.language is some(language) { device.language == language })
    and (if config.region is some(region) {
      device.region == region or (region == :area(419) and is_in_419(device.region))
    })
    and (if config.size is some(size) { device.size == size or is_larger(device.size, size) })
}

// The column "The device prefers". The first row in which two configs differ decides.
pub spec fn comes_before(a: Config, b: Config, device: Device) -> Bool {
  wins_on_region = region_place(a.region, device) < region_place(b.region, device)
  wins_on_size = a.size is some(size) and (if b.size is some(rival) { is_larger(size, rival) })
  wins_on_density = a.density is some(density)
    and (if b.density is some(rival) { is_nearer(density, rival, device.density) })

  (a.language is not none and b.language is none)
    or (a.language == b.language and wins_on_region)
    or (a.language == b.language and a.region == b.region and wins_on_size)
    or (a.language == b.language and a.region == b.region and a.size == b.size and wins_on_density)
}

const countries_in_419: [Str; 52] = [
  "AG", "AI", "AR", "AW", "BB", "BL", "BO", "BQ", "BR", "BS", "BV", "BZ", "CL", "CO", "CR", "CU",
  "CW", "DM", "DO", "EC", "FK", "GD", "GF", "GP", "GS", "GT", "GY", "HN", "HT", "JM", "KN", "KY",
  "LC", "MF", "MQ", "MS", "MX", "NI", "PA", "PE", "PR", "PY", "SR", "SV", "SX", "TC", "TT", "UY",
  "VC", "VE", "VG", "VI",
]

pub spec fn is_in_419(region: Region?) -> Bool {
  region is some(:country(first, second))
    and any code in countries_in_419 { code.get(0) == first and code.get(1) == second }
}

// A device's own code comes first, then 419, and then no region.
spec fn region_place(region: Region?, device: Device) -> Int {
  if region is none { 3 } else if region == device.region { 1 } else { 2 }
}

// The sizes are named, so that reordering ScreenSize's cases can't change the rule unnoticed.
spec fn is_larger(a: ScreenSize, b: ScreenSize) -> Bool {
  match a {
    :small => false
    :normal => b is :small
    :large => b is :small | :normal
    :xlarge => b is :small | :normal | :large
  }
}

// A screen's own density or the nearest above comes first, and then the nearest below.
spec fn is_nearer(a: Density, b: Density, screen: Density) -> Bool {
  screen <= a < b or b < screen <= a or b < a < screen
}
