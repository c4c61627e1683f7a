// Forgives the slips that people make when they type a code. Links are read without this.
import ./alphabet { Alphabet, ForeignCharacter, Preset }
import ./codec
import ./coder { Unreadable }
import ./division
import ./exact_codec { is_code_of }
import ./model { Model }

pub fn unpack(model: Model, letters: Alphabet, typed: [u8]) -> List<u8>
    fails ForeignCharacter | Unreadable {
  claim never panics
  claim terminates
  claim every original: List<u8>, symbols: List<u32>, code: List<u8> {
    if is_code_of(model, letters, original, symbols, code) and must_read_as(letters, typed, code) {
      succeeds and result == original
    }
  }

  codec.unpack(model, letters, correct(letters, typed))
}

// The digit that people mistake for this letter.
table lookalike(letter: u8) -> u8? {
  'O' or 'o'               => '0'
  'I' or 'i' or 'L' or 'l' => '1'
  else                     => none
}

// The alphabet's own characters come first, so that a printed code is never changed. The other case
// comes before a digit, so that a code with an O can be typed in small letters.
fn meant_by(letters: Alphabet, c: u8) -> u8? {
  if letters.characters.has(c) { return c }
  if letters.characters.has(c.upper_ascii()) { return c.upper_ascii() }
  if letters.characters.has(c.lower_ascii()) { return c.lower_ascii() }
  digit = try lookalike(c)
  if letters.characters.has(digit) { digit } else { none }
}

// The code that was meant. A failure's offset is in what was typed.
fn correct(letters: Alphabet, typed: [u8]) -> List<u8> fails ForeignCharacter {
  claim every printed: List<u8> {
    if must_read_as(letters, typed, printed) and every c in printed { letters.characters.has(c) } {
      succeeds and result == printed
    }
  }

  var code = List<u8>()
  for at, c in typed {
    invariant if every key in typed { letters.characters.has(key) } { code == typed[..at] }
    invariant if letters.characters == Preset.typed.characters.bytes {
      has_only_slips(typed[..at], code) and every meant in code { letters.characters.has(meant) }
    }

    if meant_by(letters, c) is some(meant) {
      code.push(meant)
    } else if c is not ' ' | '\t' {
      fail ForeignCharacter { at }
    }
  }

  code
}

pub proof fn address_comes_back(model: Model, letters: Alphabet, address: [u8], typed: [u8]) {
  require address.size <= division.max_address_size, typed.size <= Size.max_items()

  claim if must_read_as(letters, typed, codec.pack(model, letters, address)) {
    unpack(model, letters, typed) == address
  }
}

// What was typed is the code as it was printed, or in the typed alphabet, with any mix of slips.
spec fn must_read_as(letters: Alphabet, typed: [u8], code: [u8]) -> Bool {
  typed == code
    or (letters.characters == Preset.typed.characters.bytes and has_only_slips(typed, code))
}

spec fn has_only_slips(typed: [u8], code: [u8]) -> Bool {
  keys = without_blanks(typed)
  keys.size == code.size and every i in 0..code.size { may_be_typed_for(keys[i], code[i]) }
}

spec fn without_blanks(typed: [u8]) -> [u8] { typed.filter(c => c is not ' ' | '\t') }

spec fn may_be_typed_for(key: u8, printed: u8) -> Bool {
  match printed {
    '0' => key is '0' | 'O' | 'o'
    '1' => key is '1' | 'I' | 'i' | 'L' | 'l'
    'A'..='Z' => key == printed or key - 'a' == printed - 'A'
    else => key == printed
  }
}
