// Chooses a model's words. Like a favorite in `fitting`, a word has to save more bits on the
// samples than the price of its bytes.
import parallel
import ./cost
import ./fitting { favorite_bytes }
import ./lexicon { Word, first_word_symbol, max_word_size }
import ./model_file { shared_prefix_size, word_entry_size }
import ./repeats { Place, Repeat, Repeats }
import ./survey { Survey }

// What a word saves in all the samples. `add` has to be given them in order.
type Savings { total: Int = 0, samples: Int = 0, last_sample: Int? = none }

fn Savings.add(edit self, sample: Int, saving: Int) {
  @total += saving
  if @last_sample != sample { @samples += 1 }
  @last_sample = sample
}

// In bits. One sample's worth isn't counted, so that a word has to recur. That also keeps a private
// identifier that only one address has out of the model.
fn Savings.profit(self, file_bytes: Int, price: F64) -> F64 {
  recurring = if @samples < 2 { 0.0 } else { F64(@samples - 1) / F64(@samples) }
  cost.in_bits(@total) * recurring - price * (F64(file_bytes) + favorite_bytes)
}

// What a word adds to the file's list, where it shares its beginning with a neighbor.
fn file_bytes(word: [u8], before: [Word], after: [Word]) -> Int {
  neighbors = before.last_items(1) + after.first_items(1)
  shared = neighbors.map(other => shared_prefix_size(word, other)).max() else 0
  word_entry_size(word, shared)
}

fn added_file_bytes(word: [u8], words: [Word]) -> Int {
  at = words.partition_point(other => other[..] < word)
  file_bytes(word, words[..at], words[at..])
}

// The words that earn their place.
pub fn worth_keeping(words: [Word], surveys: [Survey], price: F64) -> List<Word> {
  var savings = List.filled(words.size, Savings {})
  for sample, survey in surveys {
    for word in survey.word_uses {
      savings[word.symbol - first_word_symbol].add(sample, word.saving)
    }
  }

  var kept = List<Word>()
  for index, word in words {
    bytes = file_bytes(word, words[..index], words[index + 1..])
    if savings[index].profit(bytes, price) > 0.0 { kept.push(word) }
  }

  kept
}

// A new word, and the places where it would be used.
pub data Proposal { word: Word, places: List<Place> }

// Picks the most profitable new words that fit in `room` bytes of the file.
//
// A long text, which fills a word, is cut to its best end before it's ranked. Long texts that begin
// alike may be cut to the same word, so a word can be picked several times, and `Picks` joins
// those.
pub fn worth_adding(
  repeats: Repeats,
  words: [Word],
  surveys: [Survey],
  price: F64,
  room: Int,
) -> List<Proposal> {
  var appraiser = Appraiser(repeats, words, surveys, price)
  var queue = appraiser.rank_candidates()
  var picks = Picks { room_left: room }
  while queue.pop(is_better) is some(candidate) {
    word: Word = copy repeats.text_of(candidate.repeat)
    if not picks.has_room_for(word) or words.has(word) { continue }

    places = appraiser.confirm_or_requeue(candidate, edit queue) else continue
    appraiser.mark_taken(places, word.size)
    picks.add(word, places)
  }

  picks.proposals
}

// The words that have been picked, each listed once.
type Picks { proposals: List<Proposal> = [], room_left: Int }

// A word is given the room that it would take alone, since its neighbors may be about to be
// dropped.
fn room_needed(word: Word) -> Int { file_bytes(word, [], []) }

fn Picks.has_room_for(self, word: Word) -> Bool { room_needed(word) <= @room_left }

// A word that's picked again gains places, and takes no more room.
fn Picks.add(edit self, take word: Word, take places: List<Place>) {
  if @proposals.find_where(earlier => earlier.word == word) is some(index) {
    @proposals[index].places.append(places)
  } else {
    @room_left -= room_needed(word)
    @proposals.push(Proposal { word, places })
  }
}

// A repeated text, and a limit on what it would bring in as a word.
type Candidate { repeat: Repeat, profit: F64 }

fn is_better(a: Candidate, b: Candidate) -> Bool { a.profit > b.profit }

type Appraiser {
  repeats: read Repeats,
  words: [Word],
  surveys: [Survey],
  price: F64,
  piece_count: Int,
  taken: List<List<Bool>>,  // The bytes of each sample that a proposal already covers.
}

fn Appraiser.new(repeats: Repeats, words: [Word], surveys: [Survey], price: F64) -> Appraiser {
  Appraiser {
    repeats,
    words,
    surveys,
    price,
    piece_count: surveys.sum(survey => survey.placed.size),
    taken: repeats.samples.map(sample => List.filled(sample.size, false)),
  }
}

// The repeats that would make a profit, each as if it were the only new word.
fn Appraiser.rank_candidates(self) -> Heap<Candidate> {
  candidates = parallel.map(@repeats.all, found => {
    repeat = if found.size < max_word_size { found } else { @cut_to_best_end(found) }
    Candidate { repeat, profit: @appraise(repeat).profit }
  })

  Heap.of(candidates.filter(candidate => candidate.profit > 0.0), is_better)
}

// A long text's repeat stops where a word is full, which is an arbitrary byte. That may be inside a
// word that the model already has, and then what comes before that word could never be learned. So
// this ends it where it saves the most. Its places have the same text, so one stands for them all.
fn Appraiser.cut_to_best_end(self, long: Repeat) -> Repeat {
  place = @repeats.places_of(long)[0]
  var best = max_word_size
  for size in reverse 2..max_word_size {
    if @saving_at(place, size) > @saving_at(place, best) { best = size }
  }

  Repeat { ..long, size: u8(best) }
}

// Returns the candidate's places if it's still worth as much as when it was ranked. But a word
// that's been picked since may have taken some. Then it's ranked again, or dropped if it no longer
// pays.
fn Appraiser.confirm_or_requeue(
  self,
  candidate: Candidate,
  edit queue: Heap<Candidate>,
) -> List<Place>? {
  appraisal = @appraise(candidate.repeat)
  if appraisal.profit <= 0.0 { return none }
  if appraisal.profit < candidate.profit {
    queue.push(Candidate { ..candidate, profit: appraisal.profit }, is_better)
    return none
  }

  appraisal.places
}

fn Appraiser.mark_taken(edit self, places: [Place], size: Int) {
  for place in places { @taken[place.sample][place.at..place.at + size].fill(true) }
}

type Appraisal { profit: F64, places: List<Place> }

// A word's context usually makes it about this much more likely than it is overall.
const context_gain = 4

fn Appraiser.appraise(self, repeat: Repeat) -> Appraisal {
  size = Int(repeat.size)
  everywhere = @repeats.places_of(repeat)
  var places = everywhere.filter(place => {
    @saving_at(place, size) > @symbol_cost(everywhere.size)
      and not @taken[place.sample][place.at..place.at + size].has(true)
  })

  places.sort_by(place => (place.sample, place.at))
  var savings = Savings {}, used = List<Place>()
  for place in places {
    if used.last() is some(last) and last.sample == place.sample and place.at < last.at + size {
      continue
    }

    savings.add(place.sample, @saving_at(place, size) - @symbol_cost(places.size))
    used.push(place)
  }

  bytes = added_file_bytes(@repeats.text_of(repeat), @words)
  Appraisal { profit: savings.profit(bytes, @price), places: used }
}

fn Appraiser.saving_at(self, place: Place, size: Int) -> Int {
  @surveys[place.sample].saving_if_free(place.at, place.at + size)
}

// A guess at what a new word will cost each time, once the odds have been fitted to it.
fn Appraiser.symbol_cost(self, uses: Int) -> Int {
  cost.of_one_in(1 + @piece_count / (uses * context_gain))
}
