const matcher = patterns.Matcher(all.map(entry => entry.pattern))

fn is_one(kind: Kind, text: [u8]) -> Bool {
  matcher.prefixes_of(text).any(symbol => {
    all[symbol].kind == kind and all[symbol].pattern.size == text.size
  })
}

test "every byte is a piece, so that any address can be divided" {
  expect every_byte.all(c => is_one(:character, [c]))
}

test "only the end is empty, and no piece is impossible or listed twice" {
  for symbol, entry in all {
    expect entry.pattern.is_empty() == (symbol == end_symbol)
    expect entry.weight > 0
  }

  expect Set.of(all.map(entry => entry.pattern)).size == all.size
}

test "numbers" {
  expect is_one(:number, each("17", "2027", "51.5073509", "0.1277583", "122.41941550000001"))
  expect not is_one(:number, "007") and not is_one(:number, "1.") and not is_one(:number, "01.5")
}

test "escapes, in either spelling" {
  expect is_one(:escape, each("%20", "%2F", "%2f", "%FF", "%C3%A9", "%c3%a9", "%E2%80%99"))
  expect not is_one(:escape, "%C3%a9") and not is_one(:escape, "%2") and not is_one(:escape, "%G0")
}

test "identifiers" {
  expect is_one(
    :identifier,
    each(
      "007",
      "47d8a00baf21de75",
      "B08N5WRWNW",
      "dQw4w9-gX_Q",
      "9b1deb4d-3b7d-4bad-9bdd-2b0d7b3dcb6d",
    ),
  )
  expect not is_one(:identifier, "a/b")
}
