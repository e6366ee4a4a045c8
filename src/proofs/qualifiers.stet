// Why a config reads back from its text: each word is read as its own kind of qualifier, and can't
// be mistaken for a kind that comes earlier.
part of qualifiers

spec fn is_language_word(word: Str, language: Language) -> Bool { parse_language(word) == language }

spec fn is_region_word(word: Str, region: Region) -> Bool {
  parse_language(word) is none and parse_region(word) == region
}

spec fn is_size_word(word: Str, size: ScreenSize) -> Bool {
  word.size > 3 and ScreenSize.from_name(word) == size
}

spec fn is_density_word(word: Str, density: Density) -> Bool {
  word.size > 3 and ScreenSize.from_name(word) is none and parse_density(word) == density
}

spec fn is_plain_word(word: [u8]) -> Bool { not word.has('-') and word != "default" }

// There's a word for each qualifier that the config has, in order.
spec fn are_words_of(words: [Str], config: Config) -> Bool {
  region_at = if config.language is none { 0 } else { 1 }
  size_at = region_at + if config.region is none { 0 } else { 1 }
  density_at = size_at + if config.size is none { 0 } else { 1 }
  words.size == density_at + (if config.density is none { 0 } else { 1 })
    and (if config.language is some(language) { is_language_word(words[0], language) })
    and (if config.region is some(region) { is_region_word(words[region_at], region) })
    and (if config.size is some(size) { is_size_word(words[size_at], size) })
    and (if config.density is some(density) { is_density_word(words[density_at], density) })
}

proof fn joined_words_split(words: [[u8]], count: Int) {
  require 0 < count == words.size, every word in words { not word.has('-') }
  claim words.join("-").parts('-') == words
  decreases count

  if count > 1 { joined_words_split(words[..count - 1], count - 1) }
}

// This follows from the round trip too, but only where `parse_config` is known to return.
pub proof fn texts_differ(a: Config, b: Config) {
  claim (config_text(a) == config_text(b)) == (a == b)
  claim config_text(a) != "base"

  if a != unqualified { joined_words_split(config_words(a), config_words(a).size) }
  if b != unqualified { joined_words_split(config_words(b), config_words(b).size) }
}
