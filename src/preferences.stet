// The table of qualifiers in README.md, row by row, for claims to use. It shares no logic with the
// code in config.stet that it checks, and has to stay that way.
import ./config { Config, Density, Device, ScreenSize }

// The column "Fits a device".
pub spec fn fits(config: Config, device: Device) -> Bool {
  (if config.language is some(language) { device.language == language })
    and (if config.region is some(region) { device.region == region })
    and (if config.size is some(size) { device.size == size or is_larger(device.size, size) })
}

// The column "The device prefers". The first row in which two configs differ decides.
pub spec fn comes_before(a: Config, b: Config, device: Device) -> Bool {
  wins_on_size = a.size is some(size) and (if b.size is some(rival) { is_larger(size, rival) })
  wins_on_density = a.density is some(density)
    and (if b.density is some(rival) { is_nearer(density, rival, device.density) })

  (a.language is not none and b.language is none)
    or (a.language == b.language and a.region is not none and b.region is none)
    or (a.language == b.language and a.region == b.region and wins_on_size)
    or (a.language == b.language and a.region == b.region and a.size == b.size and wins_on_density)
}

// The sizes are named, so that reordering ScreenSize's cases can't change the rule unnoticed.
spec fn is_larger(a: ScreenSize, b: ScreenSize) -> Bool {
  match a {
    :small => false
    :normal => b is :small
    :large => b is :small | :normal
    :xlarge => b is :small | :normal | :large
  }
}

// A screen's own density or the nearest above comes first, and then the nearest below.
spec fn is_nearer(a: Density, b: Density, screen: Density) -> Bool {
  screen <= a < b or b < screen <= a or b < a < screen
}
