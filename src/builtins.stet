// The pieces that every model has, before it has learned any words.
//
// A piece's position in `all` is its symbol. The order and the weights are part of the format of
// printed codes, so they can never change.
import ./patterns { CharClass, Pattern, every_byte, literal, run_of }

pub type Kind = end | character | escape | number | identifier | known

// `weight` is how likely the piece is, relative to the others, where the samples say nothing.
pub data Entry { kind: Kind, pattern: Pattern, weight: Int }

// The piece that ends every address. It has no bytes.
pub const end_symbol = 0

// The most bytes in any piece, whether it's built in or a model's word. A longer identifier or text
// takes several pieces. Printed codes and saved models depend on this, so it can never change.
pub const max_piece_size = 64

// What a model's words weigh together. The rest add up to about ten times this.
pub const words_weight = 100_000

pub const all: List<Entry> = list_all()

// Every byte is a piece by itself, so any address can be divided. Only the end is empty, and no
// piece is impossible.
pub proof fn suit_any_address() {
  claim every c in 0..256 { all[1 + c].pattern == [patterns.Slot.exactly(u8(c))] }
  claim all[end_symbol].pattern.size == 0
  claim every symbol in 1..all.size { 1 <= all[symbol].pattern.size <= max_piece_size }
  claim every symbol in 0..all.size { all[symbol].weight >= 1 }
  claim all.sum(entry => entry.weight) <= 2_000_000
}

fn list_all() -> List<Entry> {
  var entries: List<Entry> = [Entry { kind: :end, pattern: [], weight: 30_000 }]
  for c in every_byte {
    entries.push(Entry { kind: :character, pattern: literal([c]), weight: character_weight(c) })
  }

  entries + escapes() + numbers() + identifiers() + web_words()
}

// What addresses everywhere have, which a handful of samples may not show.
fn web_words() -> List<Entry> {
  [
    "http://", "http://www.", "https://", "https://www.", ".com", ".com/", ".org/", ".net/",
    ".html", ".php", "index", "id=",
  ].map(text => Entry { kind: :known, pattern: literal(text), weight: 4_000 })
}

// Uses of a to z in a thousand letters of English, with the rarest rounded up.
const letter_uses = [
  80, 17, 35, 40, 115, 20, 23, 35, 72, 4, 10, 45, 30, 65, 72, 26, 3, 63, 68, 80, 30, 11, 18, 4, 17,
  3,
]

fn character_weight(c: u8) -> Int {
  match c {
    'a'..='z' => 480 * letter_uses[c - 'a']
    'A'..='Z' => 1_000 + 25 * letter_uses[c - 'A']
    '0'..='9' => 3_000
    '/' => 60_000
    '.' | '-' => 30_000
    '=' | '&' | '_' | '+' | ':' | '?' => 8_000
    ',' | '#' | '!' | '@' | '%' | '~' => 2_000
    ' '..='~' => 500
    else => 20
  }
}

// One character in UTF-8, escaped in capitals or in lower case. An escape that mixes the two is
// left to other pieces.
fn escapes() -> List<Entry> {
  escapes_in(:upper_hex, :upper_c_or_d, :upper_8_to_b, "%E", 4_000)
    + escapes_in(:lower_hex, :lower_c_or_d, :lower_8_to_b, "%e", 1_000)
}

fn escapes_in(
  hex: CharClass,
  c_or_d: CharClass,
  eight_to_b: CharClass,
  percent_e: Str,
  weight: Int,
) -> List<Entry> {
  low = run_of(hex, 1)
  continuation = literal("%") + run_of(eight_to_b, 1) + low
  [
    literal("%2") + low,
    literal("%") + run_of(:octal_digit, 1) + low,
    literal("%") + run_of(hex, 2),
    literal("%") + run_of(c_or_d, 1) + low + continuation,
    literal(percent_e) + low + continuation + continuation,
  ].map(pattern => Entry { kind: :escape, pattern, weight })
}

// Whole numbers, and decimals such as coordinates. One with zeros in front is an identifier.
fn numbers() -> List<Entry> {
  var entries = List<Entry>()
  for digits in 2..=20 {
    entries.push(Entry { kind: :number, pattern: whole_number(digits), weight: 16_000 / digits })
  }

  for digits in 1..=3 {
    for places in 1..=15 {
      pattern = whole_number(digits) + literal(".") + run_of(:digit, places)
      entries.push(Entry { kind: :number, pattern, weight: if places <= 7 { 800 } else { 100 } })
    }
  }

  entries
}

fn whole_number(digits: Int) -> Pattern {
  if digits == 1 {
    run_of(:digit, 1)
  } else {
    run_of(:nonzero_digit, 1) + run_of(:digit, digits - 1)
  }
}

const identifier_classes: List<CharClass> = [
  :digit,
  :lower_hex,
  :upper_hex,
  :lower,
  :upper,
  :lower_or_digit,
  :upper_or_digit,
  :letter_or_digit,
  :base64_url,
  :not_ascii,
]

fn identifiers() -> List<Entry> {
  var entries = List<Entry>()
  for class in identifier_classes {
    for size in 1..=max_piece_size {
      weight = if size == max_piece_size { 1_000 } else { 3_200 / max(size, 8) }
      entries.push(Entry { kind: :identifier, pattern: run_of(class, size), weight })
    }
  }

  entries + [uuid(:lower_hex, :lower_8_to_b), uuid(:upper_hex, :upper_8_to_b)]
}

// A random UUID, which is version 4.
fn uuid(hex: CharClass, variant: CharClass) -> Entry {
  groups = [
    run_of(hex, 8),
    run_of(hex, 4),
    literal("4") + run_of(hex, 3),
    run_of(variant, 1) + run_of(hex, 3),
    run_of(hex, 12),
  ]

  Entry { kind: :identifier, pattern: groups.join(literal("-")), weight: 1_000 }
}
