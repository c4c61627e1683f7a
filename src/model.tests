import ./fixtures { Fragment }

fn chance(odds: Odds, symbol: Int) -> F64 { F64(odds.interval(symbol).size) / F64(odds.total) }

test "the symbols share out the whole range, and none is left out" (
  seed: u8,
  parts: List<Fragment>,
) {
  model = Model(fixtures.arbitrary_learned(seed))
  address = fixtures.address_of(parts)
  odds = model.odds(model.lexicon.contexts(address)[address.size])
  var next = 0
  for symbol in 0..model.lexicon.entries.size {
    interval = odds.interval(symbol)
    expect interval.start == next
    next += interval.size
    expect odds.symbol_at(interval.start) == symbol and odds.symbol_at(next - 1) == symbol
    expect (cost.in_bits(odds.cost(symbol)) + chance(odds, symbol).log2()).abs() < cost.in_bits(2)
  }

  expect next == odds.total
}

test "each tier takes its share, and leaves the rest to the one below" {
  // Each row gives half to one symbol, less the 64th that always falls back.
  rows = [1, 2, 3].map(symbol => [
    Row { key: 0, fallback: 9, favorites: [Favorite { symbol, level: 9 }] },
  ])
  model = Model(Learned { rows: [rows[0], rows[1], rows[2]] })
  odds = model.odds(lexicon.start)
  (own, rest) = (63.0 / 128.0, 65.0 / 128.0)
  expect (chance(odds, 3) - own).abs() < 0.0001
  expect (chance(odds, 2) - rest * own).abs() < 0.0001
  expect (chance(odds, 1) - rest * rest * own).abs() < 0.0001

  // After a letter, only the first of those rows applies.
  expect (chance(model.odds(model.lexicon.contexts("a")[1]), 1) - own).abs() < 0.0001
}

test "16 levels double a weight" {
  level = u8(each(0..240))
  expect weight_of(level + 16) == 2 * weight_of(level)
  expect weight_of(level + 1) > weight_of(level)
}
