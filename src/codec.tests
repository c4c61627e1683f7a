import random
import ./alphabet { Base, Preset }
import ./cost
import ./fixtures { Fragment }
import ./model { Learned }

fn alphabet_of(base: Base) -> Alphabet { Alphabet((Preset.ascii.characters + " ")[..base]) }

// The code reads back, and is no longer than the cheapest division's cost calls for.
fn check(model: Model, letters: Alphabet, address: [u8]) {
  code = pack(model, letters, address)
  expect unpack(model, letters, code) == address

  lattice = Lattice(model, address)
  pieces = lattice.cheapest()
  total =
    pieces.sum(piece => piece.cost) + model.odds(lattice.contexts[address.size]).cost(end_symbol)

  // This allows for rounding.
  bits = cost.in_bits(total + address.size) + 0.0005 * F64(pieces.size + 1)
  expect F64(code.size) <= (bits / F64(letters.base()).log2()).ceil()
}

test "an address comes back under any model" (seed: u8, base: Base, parts: List<Fragment>) {
  check(Model(fixtures.arbitrary_learned(seed)), alphabet_of(base), fixtures.address_of(parts))
}

test "so do any bytes" (seed: u8, base: Base, address: List<u8>) {
  check(Model(fixtures.arbitrary_learned(seed)), alphabet_of(base), address)
}

test "so does every byte, in every base" {
  model = Model(Learned {})
  for base in 2..=alphabet.max_base { check(model, alphabet_of(base), patterns.every_byte) }
}

test "addresses that differ only in spelling each come back" {
  model = Model(Learned {})
  letters = Alphabet(each(Preset.all).characters)
  for address in [
    "",
    "https://example.org/a%2Fb?x=1&y=2",
    "https://example.org/a%2fb?x=1&y=2",
    "https://example.org/a/b?x=1&y=2",
    "https://example.org/a%2Fb?y=2&x=1",
    "HTTPS://Example.ORG/a%2Fb?x=1&y=2",
    "https://example.org/a%2Fb?x=01&y=2.50&",
    "https://example.org/caf%C3%a9%20+%2?#",
    "https://example.org/café ",
  ] {
    check(model, letters, address)
  }
}

test "a code that nobody packed is read or refused" (seed: u8, base: Base, numbers: List<u8>) {
  letters = alphabet_of(base)
  code = letters.spell(numbers.map(number => u8(number % base)))
  _ = unpack(Model(fixtures.arbitrary_learned(seed)), letters, code) catch Unreadable(_) { return }
}

test "a random identifier costs little more than its bits" {
  var rng = random.new(3)
  members = patterns.CharClass.base64_url.members()
  address = List.filled_by(640, _ => members[rng.below(64)])
  expect pack(Model(Learned {}), alphabet_of(64), address).size <= 660
}
