// Codes that are in print depend on what this file checks. If one of these tests fails, undo the
// change, or give the new format its own first bytes in model_file and keep the old one.
//
// The codes and the checksums came from the first version of the program. Never make them again.
import crc
import ./alphabet { Alphabet, Preset }
import ./builtins
import ./codec
import ./coder { Encoder, Interval }
import ./fixtures { wedding_model }
import ./lexicon { Context, Lexicon, Tier, Word }
import ./model { Favorite, Learned, Model, Row }
import ./model_file
import ./patterns { every_byte }

const printed_addresses = [
  "https://www.google.com/maps/place/Rose+Barn/@51.3811204,-2.3590123,17z",
  "https://www.amazon.com/wedding/registry/2XK7Q9ZL4MB1T",
  "HTTP://Example.ORG/caf%C3%a9/%e2%80%99?z=007&id=9b1deb4d-3b7d-4bad-9bdd-2b0d7b3dcb6d#é",
]

test "printed codes still read the same" {
  (preset, index, code) = each(
    (Preset.qr, 0, "V*G*WYQI644BVGHZOAKSR3.AM8"),
    (Preset.qr, 1, "PH4187DPH58TH4"),
    (
      Preset.qr,
      2,
      "21:A5N-FVOK*GZ/KHWX$L*UP$K46IOGI%PD/2LJMBZ+L:ID46/JH/39++Y00N:041GIQLI+RX8P8WKATQ-BN2*.",
    ),
    (Preset.url, 0, "kN1j9WIla3OttlZRiMBbWqqc"),
    (Preset.typed, 0, "Q5R6T9F8DVMXFEE8Y925BSGB5HAC"),
    (Preset.digits, 1, "57701012471983602730705"),
    (Preset.ascii, 1, "W7L<f-j49)H>@"),
  )

  (wedding, letters) = (Model(model_file.read(wedding_model)), Alphabet(preset.characters))
  expect codec.unpack(wedding, letters, code) == printed_addresses[index].bytes
  expect codec.pack(wedding, letters, printed_addresses[index]) == code.bytes
}

// Each line has an alphabet, a code and its address, which has been percent-encoded once more.
const printed_codes: [u8] = embed "../samples/printed-codes.txt"

test "so do codes for each printable character, each kind of piece and each alphabet" {
  wedding = Model(model_file.read(wedding_model))
  lines = printed_codes.utf8_lossy().lines().map(line => copy line)
  expect lines.size == 182
  for line in lines {
    [name, code, address] = line.split(' ').list() else panic("a line has three fields")
    preset = Preset.from_name(name) else panic("a line names an alphabet")
    expect codec.unpack(wedding, Alphabet(preset.characters), code)
      == address.bytes.percent_decode()
  }
}

// A few codes can't reach every context, row or rounding, so the rest of these tests try each part
// of the format by itself.

test "the built-in pieces and the alphabets haven't changed" {
  var listing = Preset.all.flat_map(preset => concat([preset.characters, "\n"]))
  for entry in builtins.all {
    listing.extend("\n{entry.weight}")
    for slot in entry.pattern {
      listing.push(' ')
      listing.extend(every_byte.filter(c => slot.accepts(c)))
    }
  }

  expect crc.crc32(0, listing) == 1_440_509_158
}

fn keys_after(pieces: Lexicon, text: [u8]) -> List<Int> {
  context = pieces.contexts(text)[text.size]
  Tier.all.map(tier => context.key(tier))
}

test "every byte leads to the same context, in every phase" {
  no_words = Lexicon([])
  for c in every_byte {
    is_separator = "!#&,/:;=?@".bytes.has(c)
    byte_key = match c {
      '0'..='9' => Int('0')
      'A'..='Z' => Int(c) + 32
      else => Int(c)
    }

    for phase, before in ["", "a", "/", "/a", "//", "//a", "///", "///a"] {
      next = if is_separator { [2, 2, 4, 4, 6, 6, 7, 7] } else { [1, 1, 3, 3, 5, 5, 7, 7] }
      expect keys_after(no_words, concat([before, [c]])) == [0, byte_key, next[phase]]
    }

    // A word is a cue if it has a separator anywhere.
    for word in [concat([[c], "ab"]), concat(["a", [c], "b"]), concat(["ab", [c]])] {
      expect keys_after(Lexicon([word]), word)[2] == if is_separator { 8 } else { 1 }
    }
  }
}

// Adds each symbol's interval in this context to a checksum.
fn add_odds(edit checksum: u32, model: Model, context: Context) {
  odds = model.odds(context)
  var listing = List<u8>()
  listing.put_le64(u64(odds.total))
  for symbol in 0..model.lexicon.entries.size {
    interval = odds.interval(symbol)
    listing.put_le64(u64(interval.start))
    listing.put_le64(u64(interval.size))
  }

  checksum = crc.crc32(checksum, listing)
}

test "a trained model's odds are the same after each of its words, and after each byte" {
  wedding = Model(model_file.read(wedding_model))
  var checksum: u32 = 0
  for text in wedding.lexicon.words.map(word => copy word[..])
      + every_byte.map(c => concat([[c]])) {
    add_odds(edit checksum, wedding, wedding.lexicon.contexts(text)[text.size])
  }

  expect checksum == 2_211_817_855
}

test "so are those of every level, in each tier, with or without the others" {
  var checksum: u32 = 0
  for level in every_byte {
    // The words' weights are rounded, by how many there are.
    words: List<Word> = List.filled_by(Int(level) % 8, i => concat(["word{i}"]))
    var learned = Learned { words }
    for tier in 0..3 {
      if (Int(level) / 8 + 1) & (1 << tier) == 0 { continue }
      favorites: List<Favorite> = [
        Favorite { symbol: tier, level },
        Favorite { symbol: 300, level: level *% 37 },
        Favorite { symbol: lexicon.first_word_symbol + words.size - 1, level: ~level },
      ]
      learned.rows[tier].push(Row { key: 0, fallback: level *% 101, favorites })
    }

    add_odds(edit checksum, Model(learned), lexicon.start)
  }

  expect checksum == 2_234_449_050
}

test "the coder writes the same digits in every base" {
  var checksum: u32 = 0
  for base in 2..=alphabet.max_base {
    // Every beginning of the series is finished, since a code can end in several ways.
    var encoder = Encoder(base)
    for i in 0..60 {
      total = (coder.max_total >> (i % 36)) - i % 2
      size = 1 + total / (3 + i * i)
      start = if i % 10 >= 7 { 0 } else { (total - size) * (i * base % 13) / 12 }
      encoder.put(Interval { start, size, total })
      checksum = crc.crc32(checksum, (copy encoder).finish() + [255])
    }
  }

  expect checksum == 2_805_081_499
}
