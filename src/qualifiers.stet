// Configs and devices as text, such as "fr-CA-large-xhdpi".
import ./config {
  AreaCode, Config, Density, Device, Language, Lower, Region, ScreenSize, Upper, unqualified,
}

part proofs/qualifiers

pub type InvalidQualifiers = unexpected(Text) | incomplete_device

pub InvalidQualifiers is Shown {
  fn text(self) -> Text {
    match self {
      :unexpected(word) => "unexpected qualifier '{word}': the order is language, region, size, density, as in fr-CA-large-xhdpi"
      :incomplete_device => "a device needs a language and a density, as in fr-xhdpi"
    }
  }
}

table NamedDensity | dpi: Density {
  ldpi             | 120
  mdpi             | 160
  hdpi             | 240
  xhdpi            | 320
  xxhdpi           | 480
  xxxhdpi          | 640
}

pub fn parse_config(text: Str) -> Config {
  if text == "default" { return unqualified }
  parse_words(text.split('-').list())
}

fn parse_words(words: [Str]) -> Config {
  claim every config: Config {
    if are_words_of(words, config) { succeeds and result == config }
  }

  var at = 0
  language = take_qualifier(words, edit at, parse_language)
  region = take_qualifier(words, edit at, parse_region)
  size = take_qualifier(words, edit at, word => ScreenSize.from_name(word))
  density = take_qualifier(words, edit at, parse_density)
  if words.get(at) is some(word) { fail InvalidQualifiers.unexpected(word) }
  Config { language, region, size, density }
}

pub fn parse_device(text: Str) -> Device {
  config = parse_config(text)
  language = config.language else fail InvalidQualifiers.incomplete_device
  density = config.density else fail InvalidQualifiers.incomplete_device
  Device { language, region: config.region, size: config.size else :normal, density }
}

// Moves past the next word only if it's this kind of qualifier.
fn take_qualifier<T: Plain>(words: [Str], edit at: Int, parse: fn(Str) -> T?) -> T? {
  qualifier = try parse(try words.get(at))
  at += 1
  qualifier
}

fn parse_language(word: Str) -> Language? {
  if not 2 <= word.size <= 3 { return none }
  var language = Language { first: try Lower.of(word[0]), second: try Lower.of(word[1]) }
  if word.size == 3 { language.third = try Lower.of(word[2]) }
  language
}

fn parse_region(word: Str) -> Region? {
  match word.size {
    2 => :country(try Upper.of(word[0]), try Upper.of(word[1]))
    3 => :area(try AreaCode.of(try word.parse_digits(10)))
    else => none
  }
}

fn parse_density(word: Str) -> Density? {
  if NamedDensity.from_name(word) is some(named) { return named.dpi }
  digits = try word.strip_suffix("dpi")
  Density.of(try digits.parse_digits(10))
}

pub fn config_text(config: Config) -> Text {
  // A config reads back from its text, so no two have the same text.
  claim parse_config(result) == config

  words = config_words(config)
  if words.is_empty() { return "default" }
  proof joined_words_split(words, words.size)
  words.join("-")
}

fn config_words(config: Config) -> List<Text> {
  claim are_words_of(result, config)
  claim every word in result { is_plain_word(word) }

  var words = List<Text>()
  if config.language is some(language) { words.push(language_text(language)) }
  if config.region is some(region) { words.push(region_text(region)) }
  if config.size is some(size) { words.push(size.name) }
  if config.density is some(density) { words.push(density_text(density)) }
  words
}

pub fn device_text(device: Device) -> Text {
  claim parse_device(result) == device

  Device { language, region, size, density } = device
  config_text(Config { language, region, size, density })
}

fn language_text(language: Language) -> Text {
  claim is_language_word(result, language) and is_plain_word(result)

  var text = "{Char(language.first)}{Char(language.second)}"
  if language.third is some(letter) { text.push_char(Char(letter)) }
  text
}

fn region_text(region: Region) -> Text {
  claim is_region_word(result, region) and is_plain_word(result)

  match region {
    :country(first, second) => "{Char(first)}{Char(second)}"
    :area(code) => code.zero_pad(3)
  }
}

fn density_text(density: Density) -> Text {
  claim is_density_word(result, density) and is_plain_word(result)

  named = NamedDensity.all.first_where(known => known.dpi == density) else return "{density}dpi"
  named.name
}
