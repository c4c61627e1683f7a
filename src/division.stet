// Finds the cheapest way to divide an address into pieces.
//
// A piece's cost depends on where it is in the address, and not on the pieces before it. So this is
// a shortest path through the address's offsets, which one pass from the end finds exactly.
import ./builtins
import ./lexicon { Context }
import ./model { Model }

pub data Piece { symbol: u32, size: u8, cost: u32 } where size >= 1

// An address, with all the pieces that a model has for it.
pub type Lattice {
  model: read Model,
  pub readonly address: [u8],
  pub readonly contexts: List<Context>,
}

pub fn Lattice.new(model: Model, address: [u8]) -> Lattice {
  Lattice { model, address, contexts: model.lexicon.contexts(address) }
}

// Every piece that can begin at this offset.
pub fn Lattice.pieces_at(self, at: Int) -> List<Piece> {
  require 0 <= at < @address.size

  odds = @model.odds(@contexts[at])
  @model.lexicon.prefixes_of(@address[at..]).map(symbol => Piece {
    symbol,
    size: u8(@model.lexicon.entries[symbol].pattern.size),
    cost: odds.cost(symbol) + @model.lexicon.slot_costs[symbol],
  })
}

pub fn Lattice.end_cost(self) -> Int {
  @model.odds(@contexts[@address.size]).cost(builtins.end_symbol)
}

// For each offset, the least that the rest of the address can cost, and the first piece of a
// division that costs that.
pub data Routes { costs: List<Int>, first_pieces: List<Piece> }

pub fn Lattice.routes(self) -> Routes {
  var costs = List.filled(@address.size + 1, 0)
  var first_pieces = List.filled(@address.size, Piece { symbol: 0, size: 1, cost: 0 })
  for at in reverse 0..@address.size {
    best = @pieces_at(at).min_by(piece => costs[at + piece.size] + piece.cost)
      else panic("every byte is a piece")

    costs[at] = costs[at + best.size] + best.cost
    first_pieces[at] = best
  }

  Routes { costs, first_pieces }
}

pub fn Routes.follow(self) -> List<Piece> {
  var pieces = List<Piece>(), at = 0
  while at < @first_pieces.size {
    pieces.push(@first_pieces[at])
    at += @first_pieces[at].size
  }

  pieces
}

// The end isn't among the pieces, since it costs the same after every division.
pub fn Lattice.cheapest(self) -> List<Piece> { @routes().follow() }
