import ./fixtures { Fragment }

// The least cost of the bytes from `first` up to `end`, if one placement isn't allowed.
fn least(lattice: Lattice, first: Int, end: Int, banned: Placement? = none) -> Int {
  var costs = Map.of_pairs([(end, 0)])
  for at in reverse first..end {
    for piece in lattice.pieces_at(at) {
      if banned == Placement { at, symbol: piece.symbol } { continue }
      total = piece.cost + (costs.get(at + piece.size) else continue)
      costs[at] = min(total, costs.get(at) else total)
    }
  }

  costs.get(first) else panic("every byte is a piece")
}

test "a word's saving is what banning it there would add" (seed: u8, parts: List<Fragment>) {
  (trained, sample) =
    (Model(fixtures.arbitrary_learned(seed)), fixtures.address_of(parts.first_items(12)))
  lattice = Lattice(trained, sample)
  for word in Survey(trained, sample).word_uses {
    without = least(lattice, 0, sample.size, Placement { at: word.at, symbol: word.symbol })
    expect word.saving == without - least(lattice, 0, sample.size)
  }
}

test "free bytes leave the cost of the text on each side" (seed: u8, parts: List<Fragment>) {
  (trained, sample) =
    (Model(fixtures.arbitrary_learned(seed)), fixtures.address_of(parts.first_items(5)))
  (lattice, survey) = (Lattice(trained, sample), Survey(trained, sample))
  for at in 0..sample.size - 1 {
    rest = least(lattice, 0, at) + least(lattice, at + 2, sample.size)
    expect survey.saving_if_free(at, at + 2) == least(lattice, 0, sample.size) - rest
  }
}
