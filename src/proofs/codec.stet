// Why decoding a code retraces the choices that made it.
part of codec

spec fn are_digits_of(
  model: Model,
  base: Base,
  original: [u8],
  symbols: [u32],
  digits: [u8],
) -> Bool {
  divides_from(model, original, 0, symbols)
    and digits == code_for(choices_from(model, original, 0, [], symbols), base)
}

// Whether the decoder has read the beginning of the original, and its code holds the rest: these
// slots, and then the pieces after the first `done`.
spec fn is_on_course(
  model: Model,
  decoder: Decoder,
  address: [u8],
  slots: [Slot],
  done: Int,
  original: [u8],
  symbols: [u32],
) -> Bool {
  opaque

  0 <= done <= symbols.size
    and address.size <= original.size
    and address == original[..address.size]
    and continues(model, original, address.size, slots, symbols[done..])
    and decoder.code == code_for(
      decoder.echo.choices + choices_from(model, original, address.size, slots, symbols[done..]),
      decoder.echo.base,
    )
}

spec fn has_taken(before: Decoder, after: Decoder, choices: [Interval]) -> Bool {
  after.code == before.code
    and after.echo.base == before.echo.base
    and after.echo.choices == before.echo.choices + choices
}

spec fn next_symbol(symbols: [u32], done: Int) -> Int {
  if symbols.get(done) is some(symbol) { Int(symbol) } else { end_symbol }
}

spec fn is_next_in_slot(decoder: Decoder, slot: Slot, c: u8) -> Bool {
  slot.can_hold(c) and (slot is :exactly(_) or decoder.is_next(slot_choices(slot, c)[0]))
}

// Whether the decoder is on course for each address and division that its code could have come
// from.
spec fn retraces(model: Model, decoder: Decoder, address: [u8], slots: [Slot], done: Int) -> Bool {
  every original: List<u8>, symbols: List<u32> {
    if are_digits_of(model, decoder.echo.base, original, symbols, decoder.code) {
      is_on_course(model, decoder, address, slots, done, original, symbols)
    }
  }
}

// Whether the decoder took this symbol's choice, and no other symbol was next.
spec fn has_read_symbol(before: Decoder, after: Decoder, odds: Odds, symbol: Int) -> Bool {
  0 <= symbol < odds.symbol_count()
    and has_taken(before, after, [odds.interval(symbol)])
    and every other in 0..odds.symbol_count() {
      if before.is_next(odds.interval(other)) { other == symbol }
    }
}

// The same for the byte in a slot.
spec fn has_read_slot(before: Decoder, after: Decoder, slot: Slot, c: u8) -> Bool {
  after.code == before.code and after.echo.base == before.echo.base and every next: u8 {
    if is_next_in_slot(before, slot, next) {
      next == c and has_taken(before, after, slot_choices(slot, next))
    }
  }
}

proof fn symbol_is_there(model: Model, decoder: Decoder, address: [u8], done: Int) {
  require retraces(model, decoder, address, [], done)

  spec odds = model.odds(model.lexicon.context_after(address))
  claim every original: List<u8>, symbols: List<u32> {
    if are_digits_of(model, decoder.echo.base, original, symbols, decoder.code) {
      0 <= next_symbol(symbols, done) < odds.symbol_count()
        and decoder.is_next(odds.interval(next_symbol(symbols, done)))
    }
  } by {
    symbol_is_next(model, decoder, address, done, original, symbols)
  }
}

proof fn symbol_is_retraced(
  model: Model,
  before: Decoder,
  after: Decoder,
  address: [u8],
  done: Int,
  symbol: Int,
) {
  require retraces(model, before, address, [], done)
  require has_read_symbol(before, after, model.odds(model.lexicon.context_after(address)), symbol)

  claim every original: List<u8>, symbols: List<u32> {
    if are_digits_of(model, after.echo.base, original, symbols, after.code) {
      if symbol == end_symbol {
        address == original and after.code == code_for(after.echo.choices, after.echo.base)
      } else {
        is_on_course(model, after, address, pattern_of(model, symbol), done + 1, original, symbols)
      }
    }
  } by {
    symbol_is_next(model, before, address, done, original, symbols)
    symbol_keeps_course(model, before, after, address, done, original, symbols)
  }
}

proof fn slot_is_there(model: Model, decoder: Decoder, address: [u8], slots: [Slot], done: Int) {
  require slots.size > 0, retraces(model, decoder, address, slots, done)

  claim every original: List<u8>, symbols: List<u32> {
    if are_digits_of(model, decoder.echo.base, original, symbols, decoder.code) {
      address.size < original.size and is_next_in_slot(decoder, slots[0], original[address.size])
    }
  } by {
    slot_is_next(model, decoder, address, slots, done, original, symbols)
  }
}

proof fn slot_is_retraced(
  model: Model,
  before: Decoder,
  after: Decoder,
  address: [u8],
  slots: [Slot],
  done: Int,
  c: u8,
) {
  require slots.size > 0, retraces(model, before, address, slots, done)
  require has_read_slot(before, after, slots[0], c)

  claim every original: List<u8>, symbols: List<u32> {
    if are_digits_of(model, after.echo.base, original, symbols, after.code) {
      is_on_course(model, after, address + [c], slots[1..], done, original, symbols)
    }
  } by {
    slot_is_next(model, before, address, slots, done, original, symbols)
    slot_keeps_course(model, before, after, address, slots, done, original, symbols)
  }
}

// The lemmas above rest on these, which are about one address and division.

proof fn first_is_next(decoder: Decoder, rest: [Interval]) {
  require rest.size > 0, decoder.code == code_for(decoder.echo.choices + rest, decoder.echo.base)

  claim decoder.is_next(rest[0])

  exact_coder.next_choice_is_found(decoder.echo.choices, rest[0], rest[1..], decoder.echo.base)
}

proof fn symbol_is_next(
  model: Model,
  decoder: Decoder,
  address: [u8],
  done: Int,
  original: [u8],
  symbols: [u32],
) {
  require is_on_course(model, decoder, address, [], done, original, symbols)

  spec symbol = next_symbol(symbols, done)
  claim 0 <= symbol < model.lexicon.entries.size
  claim decoder.is_next(model.odds(model.lexicon.context_after(address)).interval(symbol))

  spec rest = choices_from(model, original, address.size, [], symbols[done..])
  first_is_next(decoder, rest)
}

proof fn symbol_keeps_course(
  model: Model,
  before: Decoder,
  after: Decoder,
  address: [u8],
  done: Int,
  original: [u8],
  symbols: [u32],
) {
  spec symbol = next_symbol(symbols, done)

  require is_on_course(model, before, address, [], done, original, symbols)
  require 0 <= symbol < model.lexicon.entries.size
  require has_taken(before, after, [
    model.odds(model.lexicon.context_after(address)).interval(symbol),
  ])

  claim if symbol == end_symbol {
    address == original and after.code == code_for(after.echo.choices, after.echo.base)
  } else {
    is_on_course(model, after, address, pattern_of(model, symbol), done + 1, original, symbols)
  }

  spec rest = choices_from(model, original, address.size, [], symbols[done..])
  if done < symbols.size {
    spec later =
      choices_from(model, original, address.size, pattern_of(model, symbol), symbols[done + 1..])
    prove after.echo.choices + later == before.echo.choices + rest
  }
}

proof fn slot_is_next(
  model: Model,
  decoder: Decoder,
  address: [u8],
  slots: [Slot],
  done: Int,
  original: [u8],
  symbols: [u32],
) {
  require slots.size > 0, is_on_course(model, decoder, address, slots, done, original, symbols)

  claim address.size < original.size and is_next_in_slot(decoder, slots[0], original[address.size])

  if slots[0] is :one_of(_) {
    first_is_next(decoder, choices_from(model, original, address.size, slots, symbols[done..]))
  }
}

proof fn slot_keeps_course(
  model: Model,
  before: Decoder,
  after: Decoder,
  address: [u8],
  slots: [Slot],
  done: Int,
  original: [u8],
  symbols: [u32],
) {
  spec c = original[address.size]

  require slots.size > 0, is_on_course(model, before, address, slots, done, original, symbols)
  require address.size < original.size, slots[0].can_hold(c)
  require has_taken(before, after, slot_choices(slots[0], c))

  claim is_on_course(model, after, address + [c], slots[1..], done, original, symbols)
}
