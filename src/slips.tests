import ./alphabet { Preset }
import ./fixtures { Blank, blank_text }
import ./patterns { every_byte }

fn corrected(characters: Str, typed: [u8]) -> Text {
  correct(Alphabet(characters), typed).utf8_lossy()
}

test "a letter may be typed in the case that the alphabet lacks" {
  expect corrected(Preset.typed.characters, "dVbd4Ba") == "DVBD4BA"
  expect corrected("acGT", "ACgtacGT") == "acGTacGT"
  expect corrected("aAb", "AaBb") == "Aabb"

  // These differ by the same bit as a letter's two cases.
  expect corrected("@[", each("`", "\{")) fails ForeignCharacter { at: 0 }
}

test "O may be typed for 0, and I or L for 1, but not the other way around" {
  expect corrected(each(Preset.typed, Preset.digits).characters, "0Oo1IiLl") == "00011111"
  expect corrected("OIL", each("0", "1")) fails ForeignCharacter { at: 0 }
  expect corrected("23", each("O", "o", "I", "i", "L", "l")) fails ForeignCharacter { at: 0 }
}

test "a letter that the alphabet has, in either case, isn't taken for a digit" {
  expect corrected(Preset.qr.characters, "0Oo1IiLl") == "0OO1IILL"
  expect corrected(each(Preset.url, Preset.ascii).characters, "0Oo1IiLl") == "0Oo1IiLl"
  expect corrected("01ol", "0Oo1IiLl") == "0oo111ll"
}

test "spaces and tabs are dropped, but a space counts if the alphabet has one" {
  characters = each(Preset.all).characters
  expect corrected(characters, "\t 12 \t3  ") == "123"
  expect corrected(characters, each("", " ", "\t", " \t ")) == ""
  expect corrected("a b", " A\t b\t") == " a b"
}

test "any other byte is refused, at its offset in what was typed" {
  allowed = "0123456789ABCDEFGHIJKLMNOPQRSTVWXYZabcdefghijklmnopqrstvwxyz \t"
  for c in every_byte.filter(byte => not allowed.bytes.has(byte)) {
    expect corrected(Preset.typed.characters, concat([" o\t", [c], "U"])) fails ForeignCharacter {
      at: 3,
    }
  }
}

type Printable = u8 where ' ' <= it <= '~'

test "a printed code is left as it is, in any alphabet" (printed: List<Printable>) {
  code = printed.map(c => u8(c))
  letters = Alphabet(every_byte.filter(c => c is '0' | '1' or code.has(c)))
  expect correct(letters, code) == code
}

// One character of a code in the typed alphabet, which way it's typed, and what follows it.
type Keystroke { digit: Int where 0 <= it < 32, way: u8, strays: List<Blank> }

fn ways_to_type(c: u8) -> List<u8> {
  match c {
    '0' => concat(["0Oo"])
    '1' => concat(["1IiLl"])
    else => [c, c.lower_ascii()]
  }
}

test "any mix of slips in the typed alphabet is undone" (
  start: List<Blank>,
  keys: List<Keystroke>,
) {
  letters = Alphabet(Preset.typed.characters)
  var printed = List<u8>(), typed = blank_text(start).into_bytes()
  for key in keys {
    c = letters.characters[key.digit]
    ways = ways_to_type(c)
    printed.push(c)
    typed.push(ways[key.way % ways.size])
    typed.extend(blank_text(key.strays))
  }

  expect correct(letters, typed) == printed
}
