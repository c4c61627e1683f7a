// Forgives the slips that people make when they type a code. Links are read without this.
must not panic

import ./alphabet { Alphabet, ForeignCharacter }
import ./codec
import ./coder { Unreadable }
import ./model { Model }

pub fn unpack(model: Model, letters: Alphabet, typed: [u8]) -> List<u8>
    fails ForeignCharacter | Unreadable {
  codec.unpack(model, letters, correct(letters, typed))
}

// The digit that people mistake for this letter.
table lookalike(letter: u8) -> u8? {
  'O' or 'o'               => '0'
  'I' or 'i' or 'L' or 'l' => '1'
  else                     => none
}

// The alphabet's own characters come first, so that a printed code is never changed. The other case
// comes before a digit, so that a code with an O can be typed in small letters.
fn meant_by(letters: Alphabet, c: u8) -> u8? {
  if letters.characters.has(c) { return c }
  if letters.characters.has(c.upper_ascii()) { return c.upper_ascii() }
  if letters.characters.has(c.lower_ascii()) { return c.lower_ascii() }
  digit = try lookalike(c)
  if letters.characters.has(digit) { digit } else { none }
}

// The code that was meant. A failure's offset is in what was typed.
fn correct(letters: Alphabet, typed: [u8]) -> List<u8> fails ForeignCharacter {
  var code = List<u8>()
  for at, c in typed {
    if meant_by(letters, c) is some(meant) {
      code.push(meant)
    } else if c is not ' ' | '\t' {
      fail ForeignCharacter { at }
    }
  }

  code
}
