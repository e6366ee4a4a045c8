// Small worlds for generated tests. They have so few ids and qualifiers that variants often
// compete, and references often form chains and cycles.
import ./config { Config, Density, Device, Language, Region, ScreenSize }
import ./resources { Id, Table, Value }

pub const english = Language { first: 'e', second: 'n' }
pub const french = Language { first: 'f', second: 'r' }
pub const canada = Region.country('C', 'A')

pub table FewLanguages | language: Language {
  en                   | english
  fr                   | french
}

pub table FewRegions | region: Region {
  ca                 | canada
  mx                 | :country('M', 'X')
  latin_america      | :area(419)
}

pub table FewDensities | density: Density {
  low                  | 160
  middle               | 320
  unnamed              | 400
  high                 | 480
}

// A device's density may equal a variant's, or be below, above, just beside or midway between them.
pub table DeviceDensities | density: Density {
  below_all               | 120
  low                     | 160
  just_above_low          | 161
  midway                  | 240
  just_below_middle       | 319
  middle                  | 320
  unnamed                 | 420
  high                    | 480
  above_all               | 640
}

pub type FewIds = Id where it < 4
pub type FewValues = label(Bool) | color(u32) | icon(Bool) | reference(FewIds)

pub data SampleVariant {
  id: FewIds,
  language: FewLanguages?,
  region: FewRegions?,
  size: ScreenSize?,
  density: FewDensities?,
  content: FewValues,
}

pub data SampleDevice {
  language: FewLanguages,
  region: FewRegions?,
  size: ScreenSize,
  density: DeviceDensities,
}

pub fn SampleDevice.device(self) -> Device {
  Device {
    language: @language.language,
    region: @region?.region,
    size: @size,
    density: @density.density,
  }
}

pub fn SampleVariant.config(self) -> Config {
  Config {
    language: @language?.language,
    region: @region?.region,
    size: @size,
    density: @density?.density,
  }
}

pub fn FewValues.value(self) -> Value {
  match self {
    :label(which) => :label("{which}")
    :color(color) => :color(color)
    :icon(which) => :icon("{which}")
    :reference(id) => :reference(id)
  }
}

pub fn table_of(variants: [SampleVariant]) -> Table {
  var whole = Table {}
  for id in 0..4 { whole.names[Id(id)] = "r{id}" }
  for variant in variants {
    whole.put(variant.id, variant.config(), variant.content.value())
  }

  whole
}
