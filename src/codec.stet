// Turns an address into a code and back.
//
// A code is a series of arithmetic-coded choices. Each piece has one for its symbol, and then one
// for each of its open slots. The last piece is the end.
part proofs/codec

import ./alphabet { Alphabet, Base, ForeignCharacter }
import ./builtins { end_symbol }
import ./code_length { wastes_nothing }
import ./coder { Decoder, Encoder, Interval, Unreadable }
import ./division { Lattice, Piece, symbols_of }
import ./exact_codec {
  choices_from, continues, divides_from, is_cheapest, is_code_of, pattern_of, symbol_choice,
  slot_choices,
}
import ./exact_coder { code_for }
import ./lexicon
import ./model { Model, Odds }
import ./numerals { are_digits }
import ./patterns { Slot }

pub fn pack(model: Model, letters: Alphabet, address: [u8]) -> List<u8> {
  require address.size <= division.max_address_size

  // Any address works. The matcher recurses, but only once for each byte of a piece.
  claim never panics except ["deep recursion"]
  claim terminates
  claim every c in result { letters.characters.has(c) }
  claim unpack(model, letters, result) == address

  // It's the code of the cheapest division, and no longer than that division's cost calls for.
  claim any symbols: List<u32> {
    is_cheapest(model, address, symbols)
      and is_code_of(model, letters, address, symbols, result)
      and wastes_nothing(model, letters, address, symbols, result)
  }

  lattice = Lattice(model, address)
  pieces = lattice.cheapest()
  code = letters.spell(encode(lattice, pieces, letters.base()))
  proof code_length.no_character_is_wasted(model, letters, address, symbols_of(pieces), code)
  code
}

fn encode(lattice: Lattice, pieces: [Piece], base: Base) -> List<u8> {
  spec symbols = symbols_of(pieces)
  spec all_choices = choices_from(lattice.model, lattice.address, 0, [], symbols)
  proved require divides_from(lattice.model, lattice.address, 0, symbols)

  claim never panics
  claim terminates
  claim result == code_for(all_choices, base)

  (model, address) = (lattice.model, lattice.address)
  var encoder = Encoder(base), at = 0
  for done, piece in pieces {
    invariant encoder.base == base and continues(model, address, at, [], symbols[done..])
    invariant encoder.choices + choices_from(model, address, at, [], symbols[done..]) == all_choices

    prove symbols[done..][0] == piece.symbol and symbols[done..][1..] == symbols[done + 1..]
    encoder.put(model.odds(lattice.contexts[at]).interval(piece.symbol))
    pattern = model.lexicon.entries[piece.symbol].pattern
    for i, slot in pattern {
      invariant encoder.base == base
        and continues(model, address, at, pattern[i..], symbols[done + 1..])
      invariant encoder.choices
          + choices_from(model, address, at, pattern[i..], symbols[done + 1..])
        == all_choices

      prove pattern[i..][0] == slot and pattern[i..][1..] == pattern[i + 1..]
      put_slot(edit encoder, slot, address[at])
      at += 1
    }
  }

  encoder.put(model.odds(lattice.contexts[at]).interval(end_symbol))
  encoder.finish()
}

fn put_slot(edit encoder: Encoder, slot: Slot, c: u8) {
  proved require slot.can_hold(c)

  claim never panics
  claim terminates
  claim encoder.base == old encoder.base
    and encoder.choices == old encoder.choices + slot_choices(slot, c)

  if slot is :one_of(class) {
    members = class.members()
    start = members.find(c) else panic("the piece matches the address")
    encoder.put(Interval { start, size: 1, total: members.size })
  }
}

// This reads any division, and not just the cheapest, so printed codes don't depend on the search.
pub fn unpack(model: Model, letters: Alphabet, code: [u8]) -> List<u8>
    fails ForeignCharacter | Unreadable {
  claim never panics
  claim terminates
  claim every original: List<u8>, symbols: List<u32> {
    if is_code_of(model, letters, original, symbols, code) { succeeds and result == original }
  }

  digits = letters.digits_of(code)
  decode(model, digits, letters.base())
}

fn decode(model: Model, digits: [u8], base: Base) -> List<u8> fails Unreadable {
  proved require are_digits(digits, base)

  claim never panics
  claim terminates
  claim every original: List<u8>, symbols: List<u32> {
    if are_digits_of(model, base, original, symbols, digits) { succeeds and result == original }
  }

  var decoder = Decoder(digits, base), address = List<u8>(), context = lexicon.start
  spec var done = 0  // The pieces that have been begun.
  loop {
    // If the code was packed, this much of its address has come back, and it still holds the rest.
    invariant retraces(model, decoder, address, [], done)
    invariant context == model.lexicon.context_after(address)
    decreases decoder.choices_left()

    spec before = decoder
    proof symbol_is_there(model, decoder, address, done)
    symbol = read_symbol(edit decoder, model.odds(context))
    proof symbol_is_retraced(model, before, decoder, address, done, symbol)
    if symbol == end_symbol { break }

    spec done += 1
    for i, slot in model.lexicon.entries[symbol].pattern {
      spec slots = pattern_of(model, symbol)[i..]

      invariant context == model.lexicon.context_after(address)
      invariant retraces(model, decoder, address, slots, done)

      spec earlier = decoder
      proof slot_is_there(model, decoder, address, slots, done)
      c = read_slot(edit decoder, slot)
      proof slot_is_retraced(model, earlier, decoder, address, slots, done, c)
      address.push(c)
      context = model.lexicon.advance(context, address)
    }
  }

  decoder.finish()
  address
}

fn read_symbol(edit decoder: Decoder, odds: Odds) -> Int fails Unreadable {
  claim never panics
  claim terminates
  claim if succeeds { 0 <= result < odds.symbol_count() }
  claim if succeeds { 0 <= decoder.choices_left() < old decoder.choices_left() }
  claim if succeeds { has_read_symbol(old decoder, decoder, odds, result) }
  claim if fails {
    every symbol in 0..odds.symbol_count() { not (old decoder).is_next(odds.interval(symbol)) }
  }

  symbol = odds.symbol_at(decoder.point(odds.total))
  decoder.accept(odds.interval(symbol))
  symbol
}

fn read_slot(edit decoder: Decoder, slot: Slot) -> u8 fails Unreadable {
  proved require decoder.choices_left() >= 0

  claim never panics
  claim terminates
  claim if succeeds { 0 <= decoder.choices_left() <= old decoder.choices_left() }
  claim if succeeds { has_read_slot(old decoder, decoder, slot, result) }
  claim if fails {
    every c: u8 { not is_next_in_slot(old decoder, slot, c) }
  }

  match slot {
    :exactly(c) => c
    :one_of(class) => {
      members = class.members()
      start = decoder.point(members.size)
      decoder.accept(Interval { start, size: 1, total: members.size })
      members[start]
    }
  }
}
