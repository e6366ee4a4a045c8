// What a variant is meant for, what a device is, and the fixed order of a device's preferences.
import ./preferences { comes_before, fits }

pub type Lower = u8 where 'a' <= it <= 'z'
pub type Upper = u8 where 'A' <= it <= 'Z'

// A code such as "fr" or "fil". It isn't a Text, so that copying a Config doesn't allocate.
pub data Language { first: Lower, second: Lower, third: Lower? = none }

// A country such as "CA", or a numbered area of the world such as "419".
pub type Region = country(Upper, Upper) | area(AreaCode)
pub type AreaCode = u16 where it <= 999

// The only area that also stands for the countries in it.
const latin_america = Region.area(419)

// From the smallest to the largest.
pub type ScreenSize = small | normal | large | xlarge

// Dots per inch.
pub type Density = u16 where it >= 1

// The devices that a variant is meant for. A qualifier that's none allows any device.
pub data Config {
  language: Language? = none,
  region: Region? = none,
  size: ScreenSize? = none,
  density: Density? = none,
}

// The config of a default variant.
pub const unqualified = Config {}

pub data Device {
  language: Language,
  region: Region? = none,
  size: ScreenSize = :normal,
  density: Density,
}

// Whether the device can use a variant at all. Any density will do, since pictures can be scaled.
pub fn Device.accepts(self, config: Config) -> Bool {
  claim result == fits(config, self)

  (config.language is none or config.language == @language)
    and (if config.region is some(region) { @is_in(region) } else { true })
    and (if config.size is some(needed) { Int(needed) <= Int(@size) } else { true })
}

fn Device.is_in(self, region: Region) -> Bool {
  own = @region else return false
  own == region
    or (region == latin_america
      and own is :country(first, second)
      and is_latin_american(first, second))
}

// By the two letters of a country's code.
fn is_latin_american(first: Upper, second: Upper) -> Bool {
  match first {
    'A' => second is 'G' | 'I' | 'R' | 'W'
    'B' => second is 'B' | 'L' | 'O' | 'Q' | 'R' | 'S' | 'V' | 'Z'
    'C' => second is 'L' | 'O' | 'R' | 'U' | 'W'
    'D' => second is 'M' | 'O'
    'E' => second is 'C'
    'F' => second is 'K'
    'G' => second is 'D' | 'F' | 'P' | 'S' | 'T' | 'Y'
    'H' => second is 'N' | 'T'
    'J' => second is 'M'
    'K' => second is 'N' | 'Y'
    'L' => second is 'C'
    'M' => second is 'F' | 'Q' | 'S' | 'X'
    'N' => second is 'I'
    'P' => second is 'A' | 'E' | 'R' | 'Y'
    'S' => second is 'R' | 'V' | 'X'
    'T' => second is 'C' | 'T'
    'U' => second is 'Y'
    'V' => second is 'C' | 'E' | 'G' | 'I'
    else => false
  }
}

// Of two configs that the device accepts, whether it would rather have `a` than `b`. The first
// qualifier in which they differ decides.
pub fn Device.prefers(self, a: Config, b: Config) -> Bool {
  claim if fits(a, self) and fits(b, self) { result == comes_before(a, b, self) }

  if a.language != b.language { return b.language is none }
  if a.region != b.region { return a.region == @region or b.region is none }
  if a.size != b.size { return size_score(a.size) > size_score(b.size) }
  density_cost(@density, a.density) < density_cost(@density, b.density)
}

fn size_score(size: ScreenSize?) -> Int {
  if size is some(known) { Int(known) } else { -1 }
}

// Scaling down looks better than scaling up, and either beats a variant with no density. Within
// each of those groups, the nearest density is best.
fn density_cost(screen: Int, offered: Density?) -> (Int, Int) {
  density = Int(offered else return (2, 0))
  if density >= screen { (0, density - screen) } else { (1, screen - density) }
}

// Of two different configs that a device accepts, it prefers exactly one. So the order of the
// variants in a file can't decide anything.
pub proof fn there_are_no_ties(device: Device, a: Config, b: Config) {
  require device.accepts(a), device.accepts(b)
  claim if a == b { not device.prefers(a, b) } else { device.prefers(a, b) != device.prefers(b, a) }
}

pub proof fn preference_is_transitive(device: Device, a: Config, b: Config, c: Config) {
  require device.accepts(a), device.accepts(b), device.accepts(c)
  require device.prefers(a, b), device.prefers(b, c)
  claim device.prefers(a, c)
}
