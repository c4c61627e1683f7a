// Finds the cheapest way to divide an address into pieces.
//
// A piece's cost depends on where it is in the address, and not on the pieces before it. So this is
// a shortest path through the address's offsets, which one pass from the end finds exactly.
part proofs/division

import ./builtins
import ./exact_codec { can_begin, cost_from, divides_from, is_cheapest, pattern_of, piece_cost }
import ./lexicon { Context }
import ./model { Model }

// A terabyte. The costs in a longer address might not fit in 64 bits.
pub const max_address_size = 1 << 40

pub data Piece { symbol: u32, size: u8, cost: u32 } where size >= 1

// An address, with all the pieces that a model has for it.
pub type Lattice {
  pub readonly model: read Model,
  pub readonly address: [u8],
  pub readonly contexts: List<Context>,
}
  claim @address.size <= max_address_size and @contexts.size == @address.size + 1
  claim every at in 0..@contexts.size {
    @contexts[at] == @model.lexicon.context_after(@address[..at])
  }

pub fn Lattice.new(model: Model, address: [u8]) -> Lattice {
  require address.size <= max_address_size

  claim never panics
  claim terminates
  claim result.address == address and identical(result.model, model)

  Lattice { model, address, contexts: model.lexicon.contexts(address) }
}

// Whether the piece matches the address at this offset, and has its true size and cost.
pub spec fn Lattice.fits(self, at: Int, piece: Piece) -> Bool {
  can_begin(@model, @address, at, piece.symbol)
    and piece.size == pattern_of(@model, piece.symbol).size
    and piece.cost == piece_cost(@model, @address, at, piece.symbol)
}

// Every piece that can begin at this offset.
pub fn Lattice.pieces_at(self, at: Int) -> List<Piece> {
  require 0 <= at < @address.size

  claim never panics except ["deep recursion"]
  claim terminates
  claim result.size > 0
  claim every piece in result { @fits(at, piece) }
  claim every symbol in 0..@model.lexicon.entries.size {
    if can_begin(@model, @address, at, symbol) {
      any piece in result { piece.symbol == symbol }
    }
  }

  proof lexicon.sizes_are_in_range(@model.lexicon)
  odds = @model.odds(@contexts[at])
  @model.lexicon.prefixes_of(@address[at..]).map(symbol => Piece {
    symbol,
    size: u8(@model.lexicon.entries[symbol].pattern.size),
    cost: odds.cost(symbol) + @model.lexicon.fill_costs[symbol],
  })
}

pub fn Lattice.end_cost(self) -> Int {
  @model.odds(@contexts[@address.size]).cost(builtins.end_symbol)
}

// For each offset, the least that the rest of the address can cost, and the first piece of a
// division that costs that.
pub data Routes { costs: List<Int>, first_pieces: List<Piece> }

pub fn Lattice.routes(self) -> Routes {
  claim never panics except ["deep recursion"]
  claim terminates
  claim @is_solved_from(0, result.costs, result.first_pieces)

  var costs = List.filled(@address.size + 1, 0)
  var first_pieces = List.filled(@address.size, Piece { symbol: 0, size: 1, cost: 0 })
  for at in reverse 0..@address.size {
    // No piece at a later offset beats the one that's noted there.
    invariant @is_solved_from(at, costs, first_pieces)
    invariant every i in 0..costs.size { 0 <= costs[i] <= (@address.size - i) * max_byte_cost }

    pieces = @pieces_at(at)
    best = best_first_piece(pieces, costs[at..])
    prove @is_best_at(at, costs[at + best.size] + best.cost, costs)
    costs[at] = costs[at + best.size] + best.cost
    first_pieces[at] = best
  }

  Routes { costs, first_pieces }
}

// `rest` has the cost of what's left after each number of bytes.
fn best_first_piece(pieces: [Piece], rest: [Int]) -> Piece {
  proved require pieces.size > 0
  proved require every piece in pieces {
    piece.size < rest.size and 0 <= rest[piece.size] < 3 << 61
  }

  claim never panics
  claim pieces.has(result) and result.size < rest.size
  claim every piece in pieces {
    piece.size < rest.size and rest[result.size] + result.cost <= rest[piece.size] + piece.cost
  }

  var best = pieces.first() else panic("every byte is a piece")
  var least = rest[best.size] + best.cost
  for piece in pieces {
    invariant least == rest[best.size] + best.cost

    total = rest[piece.size] + piece.cost
    if total < least { (best, least) = (piece, total) }
  }

  best
}

pub fn Routes.cheapest_division(self) -> List<Piece> {
  claim never panics
  claim terminates
  claim result == route_from(0, @first_pieces)

  var pieces = List<Piece>(), at = 0
  while at < @first_pieces.size {
    pieces.push(@first_pieces[at])
    at += @first_pieces[at].size
  }

  pieces
}

// The end isn't among the pieces, since it costs the same after every division.
pub fn Lattice.cheapest(self) -> List<Piece> {
  claim never panics except ["deep recursion"]
  claim terminates
  claim is_cheapest(@model, @address, symbols_of(result))

  routes = @routes()
  proof route_costs_what_is_noted(self, routes, 0)
  prove every other: List<u32> {
    if divides_from(@model, @address, 0, other) {
      routes.costs[0] <= cost_from(@model, @address, 0, other)
    }
  } by {
    no_division_costs_less(self, routes, 0, other)
  }

  routes.cheapest_division()
}

pub spec fn symbols_of(pieces: [Piece]) -> [u32] { pieces.map(piece => piece.symbol) }
