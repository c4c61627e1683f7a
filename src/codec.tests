import crc
import random
import ./alphabet { Base, Preset }
import ./cost
import ./fixtures { Fragment }
import ./model { Learned }
import ./model_file

fn alphabet_of(base: Base) -> Alphabet { Alphabet((Preset.ascii.characters + " ")[..base]) }

// The code reads back, and is no longer than the cheapest division's cost calls for.
fn check(model: Model, letters: Alphabet, address: [u8]) {
  code = pack(model, letters, address)
  expect unpack(model, letters, code) == address

  lattice = Lattice(model, address)
  pieces = lattice.cheapest()
  total =
    pieces.sum(piece => piece.cost) + model.odds(lattice.contexts[address.size]).cost(end_symbol)

  // This allows for rounding.
  bits = cost.in_bits(total + address.size) + 0.0005 * F64(pieces.size + 1)
  expect F64(code.size) <= (bits / F64(letters.base()).log2()).ceil()
}

test "an address comes back under any model" (seed: u8, base: Base, parts: List<Fragment>) {
  check(Model(fixtures.arbitrary_learned(seed)), alphabet_of(base), fixtures.address_of(parts))
}

test "so do any bytes" (seed: u8, base: Base, address: List<u8>) {
  check(Model(fixtures.arbitrary_learned(seed)), alphabet_of(base), address)
}

test "so does every byte, in every base" {
  model = Model(Learned {})
  for base in 2..=alphabet.max_base { check(model, alphabet_of(base), patterns.every_byte) }
}

test "addresses that differ only in spelling each come back" {
  model = Model(Learned {})
  letters = Alphabet(each(Preset.all).characters)
  for address in [
    "",
    "https://example.org/a%2Fb?x=1&y=2",
    "https://example.org/a%2fb?x=1&y=2",
    "https://example.org/a/b?x=1&y=2",
    "https://example.org/a%2Fb?y=2&x=1",
    "HTTPS://Example.ORG/a%2Fb?x=1&y=2",
    "https://example.org/a%2Fb?x=01&y=2.50&",
    "https://example.org/caf%C3%a9%20+%2?#",
    "https://example.org/café ",
  ] {
    check(model, letters, address)
  }
}

test "a code that nobody packed is read or refused" (seed: u8, base: Base, numbers: List<u8>) {
  letters = alphabet_of(base)
  code = letters.spell(numbers.map(number => u8(number % base)))
  _ = unpack(Model(fixtures.arbitrary_learned(seed)), letters, code) catch Unreadable(_) { return }
}

test "a random identifier costs little more than its bits" {
  var rng = random.new(3)
  members = patterns.CharClass.base64_url.members()
  address = List.filled_by(640, _ => members[rng.below(64)])
  expect pack(Model(Learned {}), alphabet_of(64), address).size <= 660
}

// Codes that are in print depend on what the rest of this file checks. If one of these tests fails,
// undo the change, or give the new format its own first bytes in model_file and keep the old one.
const wedding_model: [u8] = embed "../samples/wedding.model"

const printed_addresses = [
  "https://www.google.com/maps/place/Rose+Barn/@51.3811204,-2.3590123,17z",
  "https://www.amazon.com/wedding/registry/2XK7Q9ZL4MB1T",
  "HTTP://Example.ORG/caf%C3%a9/%e2%80%99?z=007&id=9b1deb4d-3b7d-4bad-9bdd-2b0d7b3dcb6d#é",
]

test "printed codes still read the same" {
  (preset, index, code) = each(
    (Preset.qr, 0, "V*G*WYQI644BVGHZOAKSR3.AM8"),
    (Preset.qr, 1, "PH4187DPH58TH4"),
    (
      Preset.qr,
      2,
      "21:A5N-FVOK*GZ/KHWX$L*UP$K46IOGI%PD/2LJMBZ+L:ID46/JH/39++Y00N:041GIQLI+RX8P8WKATQ-BN2*.",
    ),
    (Preset.url, 0, "kN1j9WIla3OttlZRiMBbWqqc"),
    (Preset.typed, 0, "Q5R6T9F8DVMXFEE8Y925BSGB5HAC"),
    (Preset.digits, 1, "57701012471983602730705"),
    (Preset.ascii, 1, "W7L<f-j49)H>@"),
  )

  (wedding, letters) = (Model(model_file.read(wedding_model)), Alphabet(preset.characters))
  expect unpack(wedding, letters, code) == printed_addresses[index].bytes
  expect pack(wedding, letters, printed_addresses[index]) == code.bytes
}

test "the built-in pieces and the alphabets haven't changed" {
  var listing = Preset.all.flat_map(preset => concat([preset.characters, "\n"]))
  for entry in builtins.all {
    listing.extend("\n{entry.weight}")
    for slot in entry.pattern {
      listing.push(' ')
      listing.extend(patterns.every_byte.filter(c => slot.accepts(c)))
    }
  }

  expect crc.crc32(0, listing) == 1_440_509_158
}
