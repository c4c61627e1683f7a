// Turns an address into a code and back.
//
// A code is a series of arithmetic-coded choices. Each piece has one for its symbol, and then one
// for each of its open slots. The last piece is the end.
import ./alphabet { Alphabet, ForeignCharacter }
import ./builtins { end_symbol }
import ./coder { Decoder, Encoder, Interval, Unreadable }
import ./division { Lattice }
import ./lexicon
import ./model { Model }
import ./patterns { Slot }

pub fn pack(model: Model, letters: Alphabet, address: [u8]) -> List<u8> {
  claim every c in result { letters.characters.has(c) }
  claim unpack(model, letters, result) == address

  code = letters.spell(encode(model, letters, address))

  // A code that's been printed can't be taken back, so each one is read before it's given out.
  read_back = unpack(model, letters, code) catch _ { panic("a new code can be read") }
  if read_back != address { panic("a new code reads as its address") }
  code
}

fn encode(model: Model, letters: Alphabet, address: [u8]) -> List<u8> {
  lattice = Lattice(model, address)
  var encoder = Encoder(letters.base()), at = 0
  for piece in lattice.cheapest() {
    encoder.put(model.odds(lattice.contexts[at]).interval(piece.symbol))
    for slot in model.lexicon.entries[piece.symbol].pattern {
      if slot is :one_of(class) {
        members = class.members()
        start = members.find(address[at]) else panic("the piece matches the address")
        encoder.put(Interval { start, size: 1, total: members.size })
      }

      at += 1
    }
  }

  encoder.put(model.odds(lattice.contexts[at]).interval(end_symbol))
  encoder.finish()
}

// This reads any division, and not just the cheapest, so printed codes don't depend on the search.
pub fn unpack(model: Model, letters: Alphabet, code: [u8]) -> List<u8>
    fails ForeignCharacter | Unreadable {
  digits = letters.digits_of(code)
  var decoder = Decoder(digits, letters.base())
  var address = List<u8>(), context = lexicon.start
  loop {
    odds = model.odds(context)
    symbol = odds.symbol_at(decoder.point(odds.total))
    decoder.accept(odds.interval(symbol))
    if symbol == end_symbol { break }

    for slot in model.lexicon.entries[symbol].pattern {
      address.push(read_slot(edit decoder, slot))
      context = model.lexicon.advance(context, address)
    }
  }

  decoder.finish()
  address
}

fn read_slot(edit decoder: Decoder, slot: Slot) -> u8 {
  match slot {
    :exactly(c) => c
    :one_of(class) => {
      members = class.members()
      start = decoder.point(members.size)
      decoder.accept(Interval { start, size: 1, total: members.size })
      members[start]
    }
  }
}
