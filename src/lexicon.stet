// A model's pieces, and the contexts in which it predicts them.
import ./builtins { Entry }
import ./cost
import ./patterns { Matcher, Pattern }

pub const max_word_size = 64

pub type Word = List<u8> where 2 <= it.size <= max_word_size

// The symbols of the words come after those of the built-in pieces.
pub const first_word_symbol = builtins.all.size

pub type Lexicon {
  pub readonly words: List<Word>,
  pub readonly entries: List<Entry>,  // Indexed by symbol.
  // For each symbol, the cost of saying what's in its open slots.
  pub readonly slot_costs: List<u32>,
  matcher: Matcher,
  cues_ending_in: List<List<u32>>,  // For each byte, indexes into `words`, with the longest first.
}

pub fn Lexicon.new(take words: List<Word>) -> Lexicon {
  var entries = copy builtins.all, cues_ending_in = List.filled(256, List<u32>())
  for index, word in words {
    weight = builtins.words_weight.ceil_div(words.size)
    entries.push(Entry { kind: :known, pattern: patterns.literal(word), weight })
    if is_cue(word) { cues_ending_in[word[word.size - 1]].push(u32(index)) }
  }

  for edit cues in cues_ending_in { cues.sort_by(index => -words[index].size) }
  matcher = Matcher(entries.map(entry => entry.pattern))
  slot_costs = entries.map(entry => u32(slot_cost(entry.pattern)))
  Lexicon { words, entries, slot_costs, matcher, cues_ending_in }
}

fn slot_cost(pattern: Pattern) -> Int {
  pattern.sum(slot => if slot is :one_of(class) { cost.of_one_in(class.members().size) } else { 0 })
}

// The symbols of all the pieces that the text begins with.
pub fn Lexicon.prefixes_of(self, text: [u8]) -> List<u32> { @matcher.prefixes_of(text) }

// Separators end a field, such as a path word, a parameter's value or a coordinate.
const separators = ascii_set("/?&=#,:;!@")

// A cue is a word, such as "/maps/place/" or "&lat=", that says what kind of field comes next.
// Other words, such as "Church", turn up within a field, and mustn't hide the cue before it.
fn is_cue(word: [u8]) -> Bool { word.any(c => separators.has(c)) }

// Twice the number of separators since the cue, plus 1 once the field after them has begun.
type Phase = Int where 0 <= it < phase_count
const phase_count = 8

// What's known where a piece begins. It depends on the text before that point, and not on how that
// text was divided. That's what lets `division` find the cheapest division in one pass.
pub type Context {
  last: u8 = 0,
  cue: u32 = 0,  // 1 more than the index of the latest cue, or 0 if there's been none.
  phase: Phase = 0,
}

pub const start = Context {}

// The context at the end of `text`, given the one before its last byte.
pub fn Lexicon.advance(self, context: Context, text: [u8]) -> Context {
  require text.size > 0

  last = text[text.size - 1]
  for index in @cues_ending_in[last] {
    if text.ends_with(@words[index]) { return Context { last, cue: index + 1, phase: 0 } }
  }

  phase = if separators.has(last) { context.phase / 2 * 2 + 2 } else { context.phase | 1 }
  Context { last, cue: context.cue, phase: min(phase, phase_count - 1) }
}

// The context at each offset in the address, including its end.
pub fn Lexicon.contexts(self, address: [u8]) -> List<Context> {
  var contexts: List<Context> = [start]
  for at in 0..address.size { contexts.push(@advance(contexts[at], address[..at + 1])) }
  contexts
}

// The three ways in which a model looks at a context, from the most general to the most specific.
pub type Tier = anywhere | after_byte | after_cue

// Contexts that look the same to a tier have the same key.
pub fn Context.key(self, tier: Tier) -> Int {
  match tier {
    :anywhere => 0
    :after_byte => if @last.is_digit() { '0' } else { @last.lower_ascii() }
    :after_cue => Int(@cue) * phase_count + @phase
  }
}

pub fn Tier.key_count(self, word_count: Size) -> Int {
  match self {
    :anywhere => 1
    :after_byte => 256
    :after_cue => (word_count + 1) * phase_count
  }
}
