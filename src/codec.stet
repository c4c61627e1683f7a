// Turns an address into a code and back.
//
// A code is a series of arithmetic-coded choices. Each piece has one for its symbol, and then one
// for each of its open slots. The last piece is the end.
import ./alphabet { Alphabet, ForeignCharacter }
import ./builtins { end_symbol }
import ./coder { Decoder, Encoder, Interval, Unreadable }
import ./division { Lattice }
import ./lexicon
import ./model { Model, Odds }
import ./patterns { Slot }

pub fn pack(model: Model, letters: Alphabet, address: [u8]) -> List<u8> {
  claim every c in result { letters.characters.has(c) }
  claim unpack(model, letters, result) == address

  code = letters.spell(encode(model, letters, address))

  // A code that's been printed can't be taken back, so each one is read before it's given out.
  read_back = unpack(model, letters, code) catch _ { panic("a new code can be read") }
  if read_back != address { panic("a new code reads as its address") }
  code
}

fn encode(model: Model, letters: Alphabet, address: [u8]) -> List<u8> {
  lattice = Lattice(model, address)
  var encoder = Encoder(letters.base()), at = 0
  for piece in lattice.cheapest() {
    encoder.put(model.odds(lattice.contexts[at]).interval(piece.symbol))
    for slot in model.lexicon.entries[piece.symbol].pattern {
      if slot is :one_of(class) {
        members = class.members()
        start = members.find(address[at]) else panic("the piece matches the address")
        encoder.put(Interval { start, size: 1, total: members.size })
      }

      at += 1
    }
  }

  encoder.put(model.odds(lattice.contexts[at]).interval(end_symbol))
  encoder.finish()
}

// This reads any division, and not just the cheapest, so printed codes don't depend on the search.
pub fn unpack(model: Model, letters: Alphabet, code: [u8]) -> List<u8>
    fails ForeignCharacter | Unreadable {
  claim never panics
  claim terminates

  digits = letters.digits_of(code)
  var decoder = Decoder(digits, letters.base())
  var address = List<u8>(), context = lexicon.start
  loop {
    invariant model.lexicon.knows(context) and decoder.choices_left() >= 0
    decreases decoder.choices_left()

    symbol = read_symbol(edit decoder, model.odds(context))
    if symbol == end_symbol { break }

    spec left = decoder.choices_left()
    for slot in model.lexicon.entries[symbol].pattern {
      invariant model.lexicon.knows(context) and 0 <= decoder.choices_left() <= left

      address.push(read_slot(edit decoder, slot))
      context = model.lexicon.advance(context, address)
    }
  }

  decoder.finish()
  address
}

fn read_symbol(edit decoder: Decoder, odds: Odds) -> Int fails Unreadable {
  claim never panics
  claim terminates
  claim if succeeds { 0 <= result < odds.symbol_count() }
  claim if succeeds { 0 <= decoder.choices_left() < old decoder.choices_left() }

  symbol = odds.symbol_at(decoder.point(odds.total))
  decoder.accept(odds.interval(symbol))
  symbol
}

fn read_slot(edit decoder: Decoder, slot: Slot) -> u8 fails Unreadable {
  proved require decoder.choices_left() >= 0

  claim never panics
  claim terminates
  claim if succeeds { 0 <= decoder.choices_left() <= old decoder.choices_left() }

  match slot {
    :exactly(c) => c
    :one_of(class) => {
      members = class.members()
      start = decoder.point(members.size)
      decoder.accept(Interval { start, size: 1, total: members.size })
      members[start]
    }
  }
}
