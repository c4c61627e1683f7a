// What a division of an address is, what it costs, and what its code is. None of this depends on
// the search or the matcher. This module is only for the proofs.
//
// A division is a list of symbols, which leaves out the end.
import ./alphabet { Alphabet }
import ./builtins { end_symbol }
import ./coder { Interval }
import ./exact_coder { code_for }
import ./lexicon { slots_cost }
import ./model { Model }
import ./patterns { Slot, begins_with }

pub spec fn pattern_of(model: Model, symbol: Int) -> [Slot] {
  if model.lexicon.entries.get(symbol) is some(entry) { entry.pattern } else { [] }
}

// Whether this piece can begin at this offset.
pub spec fn can_begin(model: Model, address: [u8], at: Int, symbol: Int) -> Bool {
  0 <= at <= address.size and model.lexicon.matches(symbol, address[at..])
}

// Whether each piece can begin where the one before it ends, and the last ends with the address.
pub spec fn divides_from(model: Model, address: [u8], at: Int, symbols: [u32]) -> Bool {
  decreases symbols.size

  claim if result { 0 <= at <= address.size }

  first = symbols.first() else return at == address.size
  can_begin(model, address, at, first)
    and divides_from(model, address, at + pattern_of(model, first).size, symbols[1..])
}

// The choice that names a symbol at an offset.
pub spec fn symbol_choice(model: Model, address: [u8], at: Int, symbol: Int) -> Interval {
  require 0 <= at <= address.size, 0 <= symbol < model.lexicon.entries.size

  model.odds(model.lexicon.context_after(address[..at])).interval(symbol)
}

pub spec fn piece_cost(model: Model, address: [u8], at: Int, symbol: Int) -> Int {
  require 0 <= at <= address.size, 0 <= symbol < model.lexicon.entries.size

  symbol_choice(model, address, at, symbol).cost() + slots_cost(pattern_of(model, symbol))
}

pub spec fn cost_from(model: Model, address: [u8], at: Int, symbols: [u32]) -> Int {
  require divides_from(model, address, at, symbols)
  decreases symbols.size

  first = symbols.first() else return 0
  piece_cost(model, address, at, first)
    + cost_from(model, address, at + pattern_of(model, first).size, symbols[1..])
}

// Whether these pieces divide the address, and no others do for less.
pub spec fn is_cheapest(model: Model, address: [u8], symbols: [u32]) -> Bool {
  divides_from(model, address, 0, symbols) and every other: List<u32> {
    if divides_from(model, address, 0, other) {
      cost_from(model, address, 0, symbols) <= cost_from(model, address, 0, other)
    }
  }
}

// The choice that says which byte a slot holds, if it's open.
pub spec fn slot_choices(slot: Slot, c: u8) -> [Interval] {
  require slot.can_hold(c)

  :one_of(class) = slot else return []
  [Interval { start: class.members().find(c) else never, size: 1, total: class.members().size }]
}

// Whether the address from this offset is the last slots of one piece, and then whole pieces.
pub spec fn continues(model: Model, address: [u8], at: Int, slots: [Slot], symbols: [u32]) -> Bool {
  0 <= at <= address.size
    and begins_with(address[at..], slots)
    and divides_from(model, address, at + slots.size, symbols)
}

// The choices for those slots and pieces, and then for the end.
pub spec fn choices_from(
  model: Model,
  address: [u8],
  at: Int,
  slots: [Slot],
  symbols: [u32],
) -> [Interval] {
  require continues(model, address, at, slots, symbols)
  decreases (symbols.size, slots.size)

  if slots.first() is some(slot) {
    return slot_choices(slot, address[at])
      + choices_from(model, address, at + 1, slots[1..], symbols)
  }

  symbol = symbols.first() else return [symbol_choice(model, address, at, end_symbol)]
  [symbol_choice(model, address, at, symbol)]
    + choices_from(model, address, at, pattern_of(model, symbol), symbols[1..])
}

// Whether this is the code of the address, when it's divided into these pieces.
pub spec fn is_code_of(
  model: Model,
  letters: Alphabet,
  address: [u8],
  symbols: [u32],
  code: [u8],
) -> Bool {
  if not divides_from(model, address, 0, symbols) { return false }
  digits = code_for(choices_from(model, address, 0, [], symbols), letters.base())
  code.size == digits.size and every i in 0..code.size { code[i] == letters.characters[digits[i]] }
}
