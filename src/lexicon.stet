// A model's pieces, and the contexts in which it predicts them.
import ./builtins { Entry, max_piece_size }
import ./cost
import ./patterns { Matcher, Pattern, Slot, begins_with }

// A word is a piece like any other. One limit for them all keeps each piece's size within a u8 and
// its cost within a u32, and bounds how deep the matcher recurses.
pub const max_word_size = max_piece_size

// No model's file has room for this many.
pub const max_words = 65_536

pub type Word = List<u8> where 2 <= it.size <= max_word_size

// The symbols of the words come after those of the built-in pieces.
pub const first_word_symbol = builtins.all.size

pub type Lexicon {
  pub readonly words: List<Word>,
  pub readonly entries: List<Entry>,  // Indexed by symbol.
  // For each symbol, the cost of saying what's in its open slots.
  pub readonly fill_costs: List<u32>,
  matcher: Matcher,
  cues_ending_in: List<List<u32>>,  // For each byte, indexes into `words`, with the longest first.
}
  claim @words.size <= max_words and @entries.size == first_word_symbol + @words.size
  claim lists_pieces(@entries, @words)
  claim @entries.sum(entry => entry.weight) <= 1 << 22
  claim @fill_costs.size == @entries.size and @matcher.patterns.size == @entries.size
  claim every symbol in 0..@entries.size {
    @fill_costs[symbol] == slots_cost(@entries[symbol].pattern)
  }
  claim every symbol in 0..@entries.size { @matcher.patterns[symbol] == @entries[symbol].pattern }
  claim @cues_ending_in.size == 256
  claim every cues in @cues_ending_in {
    every index in cues { index < @words.size }
  }

// The entries are the built-in pieces, and then one for each word.
spec fn lists_pieces(entries: [Entry], words: [Word]) -> Bool {
  entries.size == first_word_symbol + words.size
    and every symbol in 0..first_word_symbol { entries[symbol] == builtins.all[symbol] }
    and every symbol in first_word_symbol..entries.size {
      entries[symbol].weight >= 1
        and entries[symbol].pattern == words[symbol - first_word_symbol].map(c => Slot.exactly(c))
    }
}

pub fn Lexicon.new(take words: List<Word>) -> Lexicon {
  require words.size <= max_words

  claim never panics
  claim terminates
  claim result.words == words

  proof builtins.suit_any_address()
  var entries = copy builtins.all, cues_ending_in = List.filled(256, List<u32>())
  spec word_weight = if words.size > 0 { builtins.words_weight.ceil_div(words.size) } else { 0 }
  prove words.size * word_weight <= builtins.words_weight + words.size
  for index, word in words {
    invariant lists_pieces(entries, words[..index])
    invariant entries.sum(entry => entry.weight) <= 2_000_000 + index * word_weight
    invariant cues_ending_in.size == 256
    invariant every cues in cues_ending_in {
      every cue in cues { cue < words.size }
    }

    weight = builtins.words_weight.ceil_div(words.size)
    entries.push(Entry { kind: :known, pattern: patterns.literal(word), weight })
    if is_cue(word) { cues_ending_in[word[word.size - 1]].push(u32(index)) }
  }

  for edit cues in cues_ending_in { cues.sort_by(index => -words[index].size) }
  prove every entry in entries { entry.pattern.size <= max_piece_size }
  matcher = Matcher(entries.map(entry => entry.pattern))
  fill_costs = entries.map(entry => u32(cost_to_fill(entry.pattern)))
  Lexicon { words, entries, fill_costs, matcher, cues_ending_in }
}

// What it costs to say which member of its class each open slot holds.
pub spec fn slots_cost(pattern: [Slot]) -> Int {
  decreases pattern.size

  claim 0 <= result <= pattern.size * 41 * cost.per_bit

  last = pattern.last() else return 0
  slots_cost(pattern[..pattern.size - 1])
    + if last is :one_of(class) { Int(cost.of_one_in(class.members().size)) } else { 0 }
}

// The cost of filling all of a pattern's open slots. This is the code that `slots_cost` checks.
fn cost_to_fill(pattern: Pattern) -> Int {
  require pattern.size <= max_piece_size

  claim never panics
  claim result == slots_cost(pattern)

  pattern.sum(slot => if slot is :one_of(class) { cost.of_one_in(class.members().size) } else { 0 })
}

// Each piece but the end has from 1 to `max_piece_size` bytes, and a weight.
pub proof fn sizes_are_in_range(pieces: Lexicon) {
  claim pieces.entries[builtins.end_symbol].pattern.size == 0
  claim every symbol in 1..pieces.entries.size {
    1 <= pieces.entries[symbol].pattern.size <= max_piece_size
  }

  claim every symbol in 0..pieces.entries.size { pieces.entries[symbol].weight >= 1 }

  builtins.suit_any_address()
}

// Whether this symbol is a piece, other than the end, that the text begins with.
pub spec fn Lexicon.matches(self, symbol: Int, text: [u8]) -> Bool {
  builtins.end_symbol < symbol < @entries.size and begins_with(text, @entries[symbol].pattern)
}

// The symbols of all the pieces that the text begins with.
pub fn Lexicon.prefixes_of(self, text: [u8]) -> List<u32> {
  claim never panics except ["deep recursion"]
  claim terminates
  claim every symbol in result { @matches(symbol, text) }
  claim every symbol in 0..@entries.size {
    if @matches(symbol, text) { result.has(u32(symbol)) }
  }

  claim if text.size > 0 { result.size > 0 }

  proof builtins.suit_any_address()
  prove if text.size > 0 { @matches(1 + Int(text[0]), text) }
  @matcher.prefixes_of(text)
}

// Separators end a field, such as a path word, a parameter's value or a coordinate.
const separators = ascii_set("/?&=#,:;!@")

// A cue is a word, such as "/maps/place/" or "&lat=", that says what kind of field comes next.
// Other words, such as "Church", turn up within a field, and mustn't hide the cue before it.
fn is_cue(word: [u8]) -> Bool { word.any(c => separators.has(c)) }

// Twice the number of separators since the cue, plus 1 once the field after them has begun.
type Phase = Int where 0 <= it < phase_count
const phase_count = 8

// What's known where a piece begins. It depends on the text before that point, and not on how that
// text was divided. That's what lets `division` find the cheapest division in one pass.
pub type Context {
  last: u8 = 0,
  cue: u32 = 0,  // 1 more than the index of the latest cue, or 0 if there's been none.
  phase: Phase = 0,
}

pub const start = Context {}

// Whether the context's cue is one of these words.
pub fn Lexicon.knows(self, context: Context) -> Bool { context.cue <= @words.size }

// The context at the end of `text`, given the one before its last byte.
pub fn Lexicon.advance(self, context: Context, text: [u8]) -> Context {
  require text.size > 0

  claim never panics
  claim terminates
  claim if @knows(context) { @knows(result) }

  last = text[text.size - 1]
  for index in @cues_ending_in[last] {
    if text.ends_with(@words[index]) { return Context { last, cue: index + 1, phase: 0 } }
  }

  phase = if separators.has(last) { context.phase / 2 * 2 + 2 } else { context.phase | 1 }
  Context { last, cue: context.cue, phase: min(phase, phase_count - 1) }
}

pub spec fn Lexicon.context_after(self, text: [u8]) -> Context {
  decreases text.size

  claim @knows(result)

  if text.size == 0 { start } else { @advance(@context_after(text[..text.size - 1]), text) }
}

// The context at each offset in the address, including its end.
pub fn Lexicon.contexts(self, address: [u8]) -> List<Context> {
  claim never panics
  claim terminates
  claim result.size == address.size + 1
  claim every at in 0..=address.size { result[at] == @context_after(address[..at]) }

  var contexts: List<Context> = [start]
  for at in 0..address.size { contexts.push(@advance(contexts[at], address[..at + 1])) }

  contexts
}

// The three ways in which a model looks at a context, from the most general to the most specific.
pub type Tier = anywhere | after_byte | after_cue

pub const tier_count = Tier.all.size

// Contexts that look the same to a tier have the same key.
pub fn Context.key(self, tier: Tier) -> Int {
  claim never panics
  claim every pieces: Lexicon {
    if pieces.knows(self) { 0 <= result < tier.key_count(pieces.words.size) }
  }

  match tier {
    :anywhere => 0
    :after_byte => if @last.is_digit() { '0' } else { @last.lower_ascii() }
    :after_cue => Int(@cue) * phase_count + @phase
  }
}

pub fn Tier.key_count(self, word_count: Size) -> Int {
  match self {
    :anywhere => 1
    :after_byte => 256
    :after_cue => (word_count + 1) * phase_count
  }
}
