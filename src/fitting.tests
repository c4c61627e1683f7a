import ./model { Model }

const no_words = Lexicon([])

fn context_after(text: [u8]) -> Context { no_words.contexts(text)[text.size] }
fn symbol_of(c: u8) -> u32 { u32(c) + 1 }

// Counts each text's last character, in the context of the rest.
fn counts_of(texts: [(Str, Int)]) -> Map<Sighting, Int> {
  Map.of(texts, ((text, count)) => {
    last = text.size - 1
    (Sighting { context: context_after(text[..last]), symbol: symbol_of(text[last]) }, count)
  })
}

fn chance(fitted: Fitted, before: Str, c: u8) -> F64 {
  interval = Model(fitted.learned).odds(context_after(before)).interval(symbol_of(c))
  F64(interval.size) / F64(interval.total)
}

test "the odds follow the counts in each context" {
  fitted = fit(no_words, counts_of([("qu", 900), ("qa", 100), ("xa", 500), ("xb", 500)]), 1000)
  expect (chance(fitted, "q", 'u') - 0.9).abs() < 0.03
  expect (chance(fitted, "q", 'a') - 0.1).abs() < 0.03
  expect (chance(fitted, "x", 'a') - 0.5).abs() < 0.03
  expect chance(fitted, "x", 'u') < 0.03
}

test "fields that end in the same byte are told apart" {
  fitted = fit(no_words, counts_of([("1,", 500), ("1,1z", 500)]), 1000)
  expect chance(fitted, "1", ',') > 0.9 and chance(fitted, "1,1", 'z') > 0.9
}

test "what was seen once isn't learned" {
  expect fit(no_words, counts_of([("qu", 1), ("xa", 1)]), 1000).learned == Learned {}
}

test "where room is short, what saves most is kept" {
  fitted = fit(no_words, counts_of([("qu", 5000), ("xz", 20)]), model_file.min_size + 6)
  expect chance(fitted, "q", 'u') > 0.9 and chance(fitted, "x", 'z') < 0.01
}

test "the rows fit, and read back" (seen: List<(u8, u8, u16)>, room: u8) {
  var counts = Map<Sighting, Int>()
  for (before, c, count) in seen {
    counts[Sighting { context: context_after([before]), symbol: symbol_of(c) }] = Int(count) + 1
  }

  learned = fit(no_words, counts, model_file.min_size + Int(room)).learned
  file = model_file.write(learned)
  expect file.size <= model_file.min_size + Int(room)
  expect model_file.read(file) == learned
}
