test "a class's members are the bytes that its slot accepts" {
  class = each(CharClass.all)
  expect class.members() == every_byte.filter(c => Slot.one_of(class).accepts(c))
}

test "the classes have the sizes that their names say" {
  expect CharClass.all.map(class => class.members().size)
    == [10, 9, 16, 16, 26, 26, 36, 36, 62, 64, 128, 8, 2, 2, 4, 4]
}

// With so few, patterns often share a beginning, and often match.
table Common | slot: Slot          | byte: u8 {
  one        | :exactly('1')       | '1'
  a          | :exactly('a')       | 'a'
  digit      | :one_of(:digit)     | '0'
  hex        | :one_of(:lower_hex) | 'z'
}

test "the matcher finds what trying each pattern finds" (
  rows: List<List<Common>>,
  row: List<Common>,
) {
  patterns = rows.map(slots => slots.first_items(4).map(common => common.slot))
  text = row.map(common => common.byte)
  var expected = List<u32>()
  for index, pattern in patterns {
    if 0 < pattern.size <= text.size
        and every i in 0..pattern.size { pattern[i].accepts(text[i]) } {
      expected.push(u32(index))
    }
  }

  expect Matcher(patterns).prefixes_of(text).sorted() == expected
}
