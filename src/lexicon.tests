fn lexicon_of(words: [Str]) -> Lexicon { Lexicon(words.map(word => copy word.bytes)) }

fn context_after(text: Str) -> Context {
  lexicon_of(["e/", "/place/", "/@", "Church"]).contexts(text)[text.size]
}

test "words are found along with the built-in pieces" {
  lexicon = lexicon_of(["/map", "/maps/", "/mapping"])
  found = lexicon.prefixes_of("/maps/x").map(symbol => lexicon.entries[symbol].pattern)
  expect found == ["/", "/map", "/maps/"].map(text => patterns.literal(text))
}

test "the cue is the latest word with a separator, and the longest that ends there" {
  expect context_after("").cue == 0
  expect context_after("/time/").cue == 1
  expect context_after("/place/").cue == 2
  expect context_after("/place/Old+Church").cue == 2
  expect context_after("/place/Old+Church/@5").cue == 3
}

test "the phase counts the fields since the cue, up to a limit" {
  texts = ["/@", "/@51.5", "/@51.5,", "/@51.5,-0.1", "/@51.5,-0.1,", "/@1,2,3,4,5,6,"]
  expect texts.map(text => context_after(text).phase) == [0, 1, 2, 3, 4, 7]
}

test "capitals and digits don't split a byte's context" {
  expect context_after("M").key(:after_byte) == context_after("m").key(:after_byte)
  expect context_after("7").key(:after_byte) == context_after("3").key(:after_byte)
  expect context_after("m").key(:after_byte) != context_after("n").key(:after_byte)
}

test "every key is in range" (words: List<Word>, address: List<u8>, tier: Tier) {
  for context in Lexicon(words).contexts(words.flat_map(word => copy word[..]) + address) {
    expect 0 <= context.key(tier) < tier.key_count(words.size)
  }
}
