// Finds the cheapest way to divide an address into pieces.
//
// A piece's cost depends on where it is in the address, and not on the pieces before it. So this is
// a shortest path through the address's offsets, which one pass from the end finds exactly.
import ./builtins
import ./lexicon { Context }
import ./model { Model }

pub data Piece { symbol: u32, size: u8, cost: u32 } where size >= 1

// An address, with all the pieces that a model has for it.
pub type Lattice {
  model: read Model,
  pub readonly address: [u8],
  pub readonly contexts: List<Context>,
}

pub fn Lattice.new(model: Model, address: [u8]) -> Lattice {
  Lattice { model, address, contexts: model.lexicon.contexts(address) }
}

// Every piece that can begin at this offset.
pub fn Lattice.pieces_at(self, at: Int) -> List<Piece> {
  require 0 <= at < @address.size

  odds = @model.odds(@contexts[at])
  @model.lexicon.prefixes_of(@address[at..]).map(symbol => Piece {
    symbol,
    size: u8(@model.lexicon.entries[symbol].pattern.size),
    cost: odds.cost(symbol) + @model.lexicon.slot_costs[symbol],
  })
}

pub fn Lattice.end_cost(self) -> Int {
  @model.odds(@contexts[@address.size]).cost(builtins.end_symbol)
}

// For each offset, the least that the rest of the address can cost, and the first piece of a
// division that costs that.
pub data Routes { costs: List<Int>, first_pieces: List<Piece> }

pub fn Lattice.routes(self) -> Routes {
  claim @is_solved_from(0, result.costs, result.first_pieces)

  var costs = List.filled(@address.size + 1, 0)
  var first_pieces = List.filled(@address.size, Piece { symbol: 0, size: 1, cost: 0 })
  for at in reverse 0..@address.size {
    // No piece at a later offset beats the one that's noted there.
    invariant @is_solved_from(at, costs, first_pieces)

    best = best_first_piece(@pieces_at(at), costs[at..])
    costs[at] = costs[at + best.size] + best.cost
    first_pieces[at] = best
  }

  Routes { costs, first_pieces }
}

// `rest` has the cost of what's left after each number of bytes.
fn best_first_piece(pieces: [Piece], rest: [Int]) -> Piece {
  claim pieces.has(result) and result.size < rest.size
  claim every piece in pieces {
    piece.size < rest.size and rest[result.size] + result.cost <= rest[piece.size] + piece.cost
  }

  var best = pieces.first() else panic("every byte is a piece")
  var least = rest[best.size] + best.cost
  for piece in pieces {
    invariant least == rest[best.size] + best.cost

    total = rest[piece.size] + piece.cost
    if total < least { (best, least) = (piece, total) }
  }

  best
}

pub fn Routes.follow(self) -> List<Piece> {
  claim result == route_from(0, @first_pieces)

  var pieces = List<Piece>(), at = 0
  while at < @first_pieces.size {
    pieces.push(@first_pieces[at])
    at += @first_pieces[at].size
  }

  pieces
}

// The end isn't among the pieces, since it costs the same after every division.
pub fn Lattice.cheapest(self) -> List<Piece> {
  claim @divides_from(0, result)
  claim every other: List<Piece> {
    if @divides_from(0, other) { total_cost(result) <= total_cost(other) }
  }

  routes = @routes()
  proof route_costs_what_is_noted(self, routes, 0)
  prove every other: List<Piece> {
    if @divides_from(0, other) { routes.costs[0] <= total_cost(other) }
  } by {
    no_division_costs_less(self, routes, 0, other)
  }

  routes.follow()
}

// The rest of this file is only for the proofs.

spec fn Lattice.offers(self, at: Int) -> [Piece] {
  if 0 <= at < @address.size { @pieces_at(at) } else { [] }
}

// Whether each piece can begin where the one before it ends, and the last ends with the address.
spec fn Lattice.divides_from(self, at: Int, pieces: [Piece]) -> Bool {
  first = pieces.first() else return at == @address.size
  @offers(at).has(first) and @divides_from(at + first.size, pieces[1..])
}

spec fn total_cost(pieces: [Piece]) -> Int { pieces.sum(piece => piece.cost) }

spec fn route_from(at: Int, first_pieces: [Piece]) -> [Piece] {
  decreases first_pieces.size - at

  piece = first_pieces.get(at) else return []
  [piece] + route_from(at + piece.size, first_pieces)
}

spec fn Lattice.is_solved_from(self, first: Int, costs: [Int], first_pieces: [Piece]) -> Bool {
  costs.size == @address.size + 1
    and first_pieces.size == @address.size
    and costs[@address.size] == 0
    and every at in max(first, 0)..@address.size {
      @offers(at).has(first_pieces[at])
        and at + first_pieces[at].size <= @address.size
        and costs[at] == first_pieces[at].cost + costs[at + first_pieces[at].size]
        and every piece in @offers(at) {
          at + piece.size <= @address.size and costs[at] <= piece.cost + costs[at + piece.size]
        }
    }
}

proof fn route_costs_what_is_noted(lattice: Lattice, routes: Routes, at: Int) {
  require lattice.is_solved_from(0, routes.costs, routes.first_pieces),
    0 <= at <= lattice.address.size
  decreases lattice.address.size - at

  claim lattice.divides_from(at, route_from(at, routes.first_pieces))
  claim total_cost(route_from(at, routes.first_pieces)) == routes.costs[at]

  if at < lattice.address.size {
    route_costs_what_is_noted(lattice, routes, at + routes.first_pieces[at].size)
  }
}

proof fn no_division_costs_less(lattice: Lattice, routes: Routes, at: Int, pieces: [Piece]) {
  require lattice.is_solved_from(0, routes.costs, routes.first_pieces),
    0 <= at <= lattice.address.size

  claim if lattice.divides_from(at, pieces) { routes.costs[at] <= total_cost(pieces) }

  if pieces.first() is some(first) and lattice.offers(at).has(first) {
    no_division_costs_less(lattice, routes, at + first.size, pieces[1..])
  }
}
