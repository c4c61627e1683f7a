test "every preset is an alphabet, of the size that README.md gives" {
  expect Preset.all.map(preset => Alphabet(preset.characters).base()) == [44, 64, 32, 10, 94]
}

test "an alphabet that couldn't be printed or read back is refused" {
  expect Alphabet("") fails :too_small
  expect Alphabet("a") fails :too_small
  expect Alphabet("abca") fails :repeated
  expect Alphabet("ab\n") fails :not_printable
  expect Alphabet("abé") fails :not_printable
  expect Alphabet(Preset.ascii.characters + " ").base() == max_base
  expect Alphabet(Preset.ascii.characters + " a") fails :repeated
}

test "a digit is its character's position" {
  alphabet = Alphabet("xyz")
  expect alphabet.spell([2, 0, 1]) == "zxy".bytes
  expect alphabet.digits_of("zxy") == [2, 0, 1]
  expect alphabet.digits_of("zXy") fails ForeignCharacter { at: 1 }
}
