// Measures what a word is worth to one sample, by how it changes the cheapest division.
import ./division { Lattice, Piece }
import ./lexicon { first_word_symbol }
import ./builtins
import ./model { Model }

// A piece, and the offset in its sample at which it begins.
pub data Placement { at: Size, symbol: u32 }

// A word in the cheapest division, and how much more the next best way past it would cost.
pub data WordUse { at: Size, symbol: u32, saving: Int }

pub type Survey {
  pub readonly placed: List<Placement>,
  pub readonly word_uses: List<WordUse>,
  pub readonly cost: Int,   // Including the end.
  costs_before: List<Int>,  // For each offset, the least that the text before it can cost.
  costs_after: List<Int>,
}

// Includes the end.
pub fn placements(pieces: [Piece]) -> List<Placement> {
  var placed = List<Placement>(), at = 0
  for piece in pieces {
    placed.push(Placement { at, symbol: piece.symbol })
    at += piece.size
  }

  placed + [Placement { at, symbol: builtins.end_symbol }]
}

pub fn Survey.new(model: Model, sample: [u8]) -> Survey {
  lattice = Lattice(model, sample)
  routes = lattice.routes()
  placed = placements(routes.cheapest_division())
  var word_uses = placed
    .filter(placement => placement.symbol >= first_word_symbol)
    .map(word => WordUse { at: word.at, symbol: word.symbol, saving: Int.max_value() })

  var costs_before = List.filled(sample.size + 1, Int.max_value()), next_word = 0
  costs_before[0] = 0
  for at in 0..sample.size {
    if next_word < word_uses.size and word_uses[next_word].at < at { next_word += 1 }
    for piece in lattice.pieces_at(at) {
      end = at + piece.size
      through = costs_before[at] + piece.cost
      costs_before[end] = min(costs_before[end], through)

      // A division without the word has to cover the word's first byte with some other piece.
      for edit word in word_uses[next_word..] {
        if word.at >= end { break }
        if word.at != at or word.symbol != piece.symbol {
          word.saving = min(word.saving, through + routes.costs[end] - routes.costs[0])
        }
      }
    }
  }

  cost = routes.costs[0] + lattice.end_cost()
  Survey { placed, word_uses, cost, costs_before, costs_after: routes.costs }
}

// What would be saved if the bytes from `at` up to `end` could be had for nothing. It's negative if
// cutting the sample there costs more than they do, as in the middle of an identifier.
pub fn Survey.saving_if_free(self, at: Int, end: Int) -> Int {
  @costs_after[0] - @costs_before[at] - @costs_after[end]
}
