// Why following the noted pieces gives the cheapest division.
part of division

// A byte takes at most two choices: one for its symbol, and one for its slot.
const max_byte_cost = 2 * 41 * 65_536

spec fn route_from(at: Int, first_pieces: [Piece]) -> [Piece] {
  decreases first_pieces.size - at

  piece = first_pieces.get(at) else return []
  [piece] + route_from(at + piece.size, first_pieces)
}

// Whether no piece that can begin here leads to less than `least`.
spec fn Lattice.is_best_at(self, at: Int, least: Int, costs: [Int]) -> Bool {
  costs.size == @address.size + 1 and every symbol in 0..@model.lexicon.entries.size {
    if can_begin(@model, @address, at, symbol) {
      least
        <= piece_cost(@model, @address, at, symbol) + costs[at + pattern_of(@model, symbol).size]
    }
  }
}

spec fn Lattice.is_solved_from(self, first: Int, costs: [Int], first_pieces: [Piece]) -> Bool {
  costs.size == @address.size + 1
    and first_pieces.size == @address.size
    and costs[@address.size] == 0
    and every at in max(first, 0)..@address.size {
      @fits(at, first_pieces[at])
        and costs[at] == first_pieces[at].cost + costs[at + first_pieces[at].size]
        and @is_best_at(at, costs[at], costs)
    }
}

proof fn route_costs_what_is_noted(lattice: Lattice, routes: Routes, at: Int) {
  require lattice.is_solved_from(0, routes.costs, routes.first_pieces),
    0 <= at <= lattice.address.size
  decreases lattice.address.size - at

  spec symbols = symbols_of(route_from(at, routes.first_pieces))
  claim divides_from(lattice.model, lattice.address, at, symbols)
  claim cost_from(lattice.model, lattice.address, at, symbols) == routes.costs[at]

  if at < lattice.address.size {
    spec next = at + routes.first_pieces[at].size
    route_costs_what_is_noted(lattice, routes, next)
    prove symbols[1..] == symbols_of(route_from(next, routes.first_pieces))
  }
}

proof fn no_division_costs_less(lattice: Lattice, routes: Routes, at: Int, symbols: [u32]) {
  require lattice.is_solved_from(0, routes.costs, routes.first_pieces)
  require divides_from(lattice.model, lattice.address, at, symbols)
  decreases symbols.size

  claim routes.costs[at] <= cost_from(lattice.model, lattice.address, at, symbols)

  if symbols.first() is some(first) {
    lexicon.sizes_are_in_range(lattice.model.lexicon)
    no_division_costs_less(
      lattice,
      routes,
      at + pattern_of(lattice.model, first).size,
      symbols[1..],
    )
  }
}
