import ./builtins { Kind }
import ./cost
import ./fixtures { Fragment }
import ./model { Learned }

// What a piece costs at an offset, in bits, or none if it doesn't fit there. This doesn't use the
// trie or the rounded costs.
fn plain_bits(model: Model, address: [u8], at: Int, symbol: Int) -> F64? {
  pattern = model.lexicon.entries[symbol].pattern
  if pattern.is_empty() or pattern.size > address.size - at { return none }

  var ways = 1.0
  for i, slot in pattern {
    match slot {
      :exactly(c) => if address[at + i] != c { return none }
      :one_of(class) => {
        if not class.members().has(address[at + i]) { return none }
        ways *= F64(class.members().size)
      }
    }
  }

  interval = model.odds(model.lexicon.contexts(address[..at])[at]).interval(symbol)
  (ways * F64(interval.total) / F64(interval.size)).log2()
}

// Tries every symbol at every offset, going forward.
fn plain_least_bits(model: Model, address: [u8]) -> F64 {
  var least = List.filled(address.size + 1, F64.infinity())
  least[0] = 0.0
  for at in 0..address.size {
    for symbol, entry in model.lexicon.entries {
      bits = plain_bits(model, address, at, symbol) else continue
      end = at + entry.pattern.size
      least[end] = min(least[end], least[at] + bits)
    }
  }

  least[address.size]
}

fn check_cheapest(model: Model, address: [u8]) {
  var at = 0, bits = 0.0, stated = 0
  for piece in Lattice(model, address).cheapest() {
    bits += plain_bits(model, address, at, piece.symbol) else panic("the piece doesn't fit")
    at += piece.size
    stated += piece.cost
  }

  // Each logarithm is rounded, and a byte can take three.
  rounding = cost.in_bits(3 * address.size)
  expect at == address.size
  expect (bits - plain_least_bits(model, address)).abs() <= rounding
  expect (bits - cost.in_bits(stated)).abs() <= rounding
}

test "no division is cheaper, by a plain search" (seed: u8, parts: List<Fragment>) {
  check_cheapest(
    Model(fixtures.arbitrary_learned(seed)),
    fixtures.address_of(parts.first_items(12)),
  )
}

test "nor is one for any bytes" (address: List<u8>) {
  check_cheapest(Model(Learned {}), address.first_items(40))
}

test "nor for identifiers that are too long for one piece" {
  check_cheapest(Model(Learned {}), "47d8a00baf21de75".repeat(5) + "Zx_" + "9071".repeat(17))
}

fn divided(words: [Str], address: Str) -> List<(Kind, Text)> {
  model = Model(Learned { words: words.map(word => copy word.bytes) })
  var at = 0
  Lattice(model, address).cheapest().map(piece => {
    at += piece.size
    (model.lexicon.entries[piece.symbol].kind, copy address[at - piece.size..at])
  })
}

test "an address is divided into the four kinds of piece" {
  expect divided(["/place/", "?id="], "/place/%C3%A9/51.5073509?id=47d8a00baf21de75") == [
    (:known, "/place/"),
    (:escape, "%C3%A9"),
    (:character, "/"),
    (:number, "51.5073509"),
    (:known, "?id="),
    (:identifier, "47d8a00baf21de75"),
  ]
}

test "the longest word isn't taken where a shorter one leads to a cheaper rest" {
  expect divided(["/gift", "/gifts", "shop/"], "/giftshop/")
    == [(:known, "/gift"), (:known, "shop/")]
}
