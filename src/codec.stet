// Turns an address into a code and back.
//
// A code is a series of arithmetic-coded choices. Each piece has one for its symbol, and then one
// for each of its open slots. The last piece is the end.
import ./alphabet { Alphabet, Base, ForeignCharacter }
import ./builtins { end_symbol }
import ./coder { Decoder, Encoder, Interval, Unreadable }
import ./division { Lattice, Piece, symbols_of }
import ./exact_codec {
  choices_from, continues, divides_from, is_cheapest, is_code_of, slot_choices,
}
import ./exact_coder { code_for }
import ./lexicon
import ./model { Model, Odds }
import ./patterns { Slot }

pub fn pack(model: Model, letters: Alphabet, address: [u8]) -> List<u8> {
  require address.size <= division.max_address_size

  claim terminates
  claim every c in result { letters.characters.has(c) }
  claim unpack(model, letters, result) == address
  claim any symbols: List<u32> {
    is_cheapest(model, address, symbols) and is_code_of(model, letters, address, symbols, result)
  }

  lattice = Lattice(model, address)
  pieces = lattice.cheapest()
  code = letters.spell(encode(lattice, pieces, letters.base()))
  prove is_code_of(model, letters, address, symbols_of(pieces), code)

  // A code that's been printed can't be taken back, so each one is read before it's given out.
  read_back = unpack(model, letters, code) catch _ { panic("a new code can be read") }
  if read_back != address { panic("a new code reads as its address") }
  code
}

fn encode(lattice: Lattice, pieces: [Piece], base: Base) -> List<u8> {
  spec symbols = symbols_of(pieces)
  spec all_choices = choices_from(lattice.model, lattice.address, 0, [], symbols)
  proved require divides_from(lattice.model, lattice.address, 0, symbols)

  claim never panics
  claim terminates
  claim result == code_for(all_choices, base)

  (model, address) = (lattice.model, lattice.address)
  var encoder = Encoder(base), at = 0
  for done, piece in pieces {
    invariant encoder.base == base and continues(model, address, at, [], symbols[done..])
    invariant encoder.choices + choices_from(model, address, at, [], symbols[done..]) == all_choices

    prove symbols[done..][0] == piece.symbol and symbols[done..][1..] == symbols[done + 1..]
    encoder.put(model.odds(lattice.contexts[at]).interval(piece.symbol))
    pattern = model.lexicon.entries[piece.symbol].pattern
    for i, slot in pattern {
      invariant encoder.base == base
        and continues(model, address, at, pattern[i..], symbols[done + 1..])
      invariant encoder.choices
          + choices_from(model, address, at, pattern[i..], symbols[done + 1..])
        == all_choices

      prove pattern[i..][0] == slot and pattern[i..][1..] == pattern[i + 1..]
      put_slot(edit encoder, slot, address[at])
      at += 1
    }
  }

  encoder.put(model.odds(lattice.contexts[at]).interval(end_symbol))
  encoder.finish()
}

fn put_slot(edit encoder: Encoder, slot: Slot, c: u8) {
  proved require slot.can_hold(c)

  claim never panics
  claim terminates
  claim encoder.base == old encoder.base
    and encoder.choices == old encoder.choices + slot_choices(slot, c)

  if slot is :one_of(class) {
    members = class.members()
    start = members.find(c) else panic("the piece matches the address")
    encoder.put(Interval { start, size: 1, total: members.size })
  }
}

// This reads any division, and not just the cheapest, so printed codes don't depend on the search.
pub fn unpack(model: Model, letters: Alphabet, code: [u8]) -> List<u8>
    fails ForeignCharacter | Unreadable {
  claim never panics
  claim terminates

  digits = letters.digits_of(code)
  var decoder = Decoder(digits, letters.base())
  var address = List<u8>(), context = lexicon.start
  loop {
    invariant model.lexicon.knows(context) and decoder.choices_left() >= 0
    decreases decoder.choices_left()

    symbol = read_symbol(edit decoder, model.odds(context))
    if symbol == end_symbol { break }

    spec left = decoder.choices_left()
    for slot in model.lexicon.entries[symbol].pattern {
      invariant model.lexicon.knows(context) and 0 <= decoder.choices_left() <= left

      address.push(read_slot(edit decoder, slot))
      context = model.lexicon.advance(context, address)
    }
  }

  decoder.finish()
  address
}

fn read_symbol(edit decoder: Decoder, odds: Odds) -> Int fails Unreadable {
  claim never panics
  claim terminates
  claim if succeeds { 0 <= result < odds.symbol_count() }
  claim if succeeds { 0 <= decoder.choices_left() < old decoder.choices_left() }

  symbol = odds.symbol_at(decoder.point(odds.total))
  decoder.accept(odds.interval(symbol))
  symbol
}

fn read_slot(edit decoder: Decoder, slot: Slot) -> u8 fails Unreadable {
  proved require decoder.choices_left() >= 0

  claim never panics
  claim terminates
  claim if succeeds { 0 <= decoder.choices_left() <= old decoder.choices_left() }

  match slot {
    :exactly(c) => c
    :one_of(class) => {
      members = class.members()
      start = decoder.point(members.size)
      decoder.accept(Interval { start, size: 1, total: members.size })
      members[start]
    }
  }
}
