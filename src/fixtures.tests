// Models, addresses and blanks that the tests of several modules use.
import random
import ./lexicon { Tier, Word }
import ./model { Favorite, Learned, Row }

pub const wedding_model: [u8] = embed "../samples/wedding.model"

// What may stray into a typed code, or around a sample.
pub type Blank = space | tab

pub fn blank_text(blanks: [Blank]) -> Text {
  blanks.map(blank => if blank is :space { " " } else { "\t" }).join("")
}

// These overlap, so that an address can be divided in many ways.
pub const fragments: List<Text> = [
  "/a", "/a/", "a/1", "1.5", "=1", "ab", "abab", "%2", "%20", "%c3%A9", "0", "F", ".", "é",
]

pub type Fragment = Int where 0 <= it < fragments.size

pub fn address_of(parts: [Fragment]) -> List<u8> {
  parts.flat_map(part => copy fragments[part].bytes)
}

// A model that no samples would give, with weights from the lowest to the highest.
pub fn arbitrary_learned(seed: Int) -> Learned {
  var rng = random.new(seed), words = List<Word>()
  for fragment in fragments.sorted() {
    if fragment.size >= 2 and rng.chance(0.7) { words.push(copy fragment.bytes) }
  }

  var learned = Learned { words }
  for tier in Tier.all {
    for key in 0..min(tier.key_count(words.size), 128) {
      if rng.chance(if tier is :after_byte { 0.1 } else { 0.6 }) {
        learned.rows[Int(tier)].push(arbitrary_row(edit rng, key, words.size))
      }
    }
  }

  learned
}

fn arbitrary_row(edit rng: random.Rng, key: Size, word_count: Size) -> Row {
  first_word = lexicon.first_word_symbol
  var symbols = List.filled_by(rng.below(30), _ => rng.below(first_word))
  for index in 0..word_count {
    if rng.chance(0.3) { symbols.push(first_word + index) }
  }

  symbols.sort()
  symbols.dedup()
  favorites = symbols.map(symbol => Favorite { symbol, level: u8(rng.below(256)) })
  Row { key, fallback: u8(rng.below(256)), favorites }
}
