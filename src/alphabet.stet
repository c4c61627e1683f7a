// The characters that a code may be written in. Each stands for a digit, which is its position.
must not panic

// ASCII has 95 printable characters, counting the space.
pub const max_base = 95

pub type Base = Int where 2 <= it <= max_base

// Printed codes depend on these characters and their order, so they can never change.
pub table Preset | characters: Str {
  // What a QR code's alphanumeric mode holds, apart from the space, which gets lost in print.
  qr             | "0123456789ABCDEFGHIJKLMNOPQRSTUVWXYZ$%*+-./:"
  url            | "0123456789ABCDEFGHIJKLMNOPQRSTUVWXYZabcdefghijklmnopqrstuvwxyz-_"
  // Leaves out I, L, O and U, which people misread.
  typed          | "0123456789ABCDEFGHJKMNPQRSTVWXYZ"
  digits         | "0123456789"
  ascii          | "!\"#$%&'()*+,-./0123456789:;<=>?@ABCDEFGHIJKLMNOPQRSTUVWXYZ[\\]^_`abcdefghijklmnopqrstuvwxyz\{|}~"
}

pub table BadAlphabet | message: Str {
  too_small           | "an alphabet needs at least two characters"
  not_printable       | "an alphabet can only have printable ASCII characters"
  repeated            | "an alphabet can't have a character twice"
}

// A code has a character, at this offset, that its alphabet doesn't.
pub data ForeignCharacter { at: Size }

pub type Alphabet { pub readonly characters: List<u8> } where 2 <= characters.size <= max_base
  claim every c in @characters { ' ' <= c <= '~' }
  claim all_differ(@characters)

spec fn all_differ(characters: [u8]) -> Bool {
  every i in 0..characters.size {
    every j in 0..i { characters[j] != characters[i] }
  }
}

pub fn Alphabet.new(characters: [u8]) -> Alphabet fails BadAlphabet {
  claim if succeeds { result.characters == characters }

  if characters.any(c => c < ' ' or c > '~') { fail :not_printable }
  if characters.size < 2 { fail :too_small }
  if characters.size > max_base { fail :repeated }  // There are no more to choose from.
  for i, c in characters {
    if characters[..i].has(c) { fail :repeated }
  }

  Alphabet { characters: copy characters }
}

pub fn Alphabet.base(self) -> Base { @characters.size }

pub fn Alphabet.spell(self, digits: [u8]) -> List<u8> {
  require every i in 0..digits.size { digits[i] < @characters.size }

  claim result.size == digits.size
  claim every i in 0..digits.size { result[i] == @characters[digits[i]] }
  claim every c in result { @characters.has(c) }

  digits.map(digit => @characters[digit])
}

pub fn Alphabet.digits_of(self, code: [u8]) -> List<u8> fails ForeignCharacter {
  claim succeeds == every c in code { @characters.has(c) }
  claim if succeeds { result.size == code.size }
  claim if succeeds {
    every i in 0..code.size {
      result[i] < @characters.size and @characters[result[i]] == code[i]
    }
  }

  var digits = List<u8>()
  for at, c in code {
    digits.push(u8(@characters.find(c) else fail ForeignCharacter { at }))
  }

  digits
}
