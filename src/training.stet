// Learns a model from sample addresses.
//
// The best odds depend on how the samples are divided, and the best divisions on the odds and
// the words. So training takes turns at the three.
import parallel
import ./cost
import ./division { Lattice }
import ./fitting { Fitted, Sighting }
import ./lexicon { Lexicon, Word, first_word_symbol }
import ./model { Learned, Model }
import ./model_file
import ./repeats { Repeats }
import ./survey { Placement, Survey, placements }
import ./vocabulary

pub type ModelSize = Int where model_file.min_size <= it <= model_file.max_size

const rounds = 16

// The same samples always give the same model, in whatever order or however often they're listed.
pub fn train(listed: [List<u8>], max_bytes: ModelSize) -> Learned {
  claim model_file.write(result).size <= max_bytes

  var samples = listed.sorted()
  samples.dedup()
  repeats = Repeats(samples)

  // Each change of words is a guess, so a later round isn't always better.
  var fitted = refit(Learned {}, samples, max_bytes)
  var best = fitted.learned, best_score = F64.infinity()
  for round in 0..=rounds {
    // Whichever round wins, its model fits.
    invariant fitting.fits(best, max_bytes) and fitting.fits(fitted.learned, max_bytes)

    current = Model(fitted.learned)
    surveys = parallel.map(samples, sample => Survey(current, sample))
    score = cost.in_bits(surveys.sum(survey => survey.cost))
      + fitting.min_price * F64(model_file.write(fitted.learned).size)
    if score < best_score { (best, best_score) = (fitted.learned, score) }
    if round == rounds { break }

    fitted = refit(change_words(fitted, repeats, surveys, max_bytes).learned, samples, max_bytes)
  }

  best
}

// Drops the words that don't pay, adds some that would, and fits rows that give those a start.
fn change_words(fitted: Fitted, repeats: Repeats, surveys: [Survey], max_bytes: Int) -> Fitted {
  old_words = fitted.learned.words
  kept = vocabulary.worth_keeping(old_words, surveys, fitted.price)
  room = room_for_words(kept, max_bytes)
  proposals = vocabulary.worth_adding(repeats, old_words, surveys, fitted.price, room)
  words = (kept + proposals.map(proposal => proposal.word)).sorted()

  var symbols = Map<Word, u32>()
  for index, word in words { symbols[word] = u32(first_word_symbol + index) }
  var placed = surveys.map(survey => survey.placed.filter_map(placement => {
    if placement.symbol < first_word_symbol { return placement }
    Placement {
      ..placement,
      symbol: try symbols.get(old_words[placement.symbol - first_word_symbol]),
    }
  }))

  for proposal in proposals {
    symbol = symbols.get(proposal.word) else panic("each proposal is among the words")
    for place in proposal.places {
      placed[place.sample].push(Placement { at: place.at, symbol })
    }
  }

  fit_to(Lexicon(words), repeats.samples, placed, max_bytes)
}

// Words are added a few at a time, since each changes what the others are worth, and they always
// leave some of the file for the rows.
fn room_for_words(kept: [Word], max_bytes: Int) -> Int {
  used = model_file.write(Learned { words: kept }).size - model_file.min_size
  min((max_bytes - model_file.min_size) * 7 / 8 - used, max(max_bytes / 8, 128))
}

// Keeps the words, and fits new rows to the way that the old ones divide the samples.
fn refit(learned: Learned, samples: [List<u8>], max_bytes: Int) -> Fitted {
  claim fitting.fits(result.learned, max_bytes)

  current = Model(learned)
  placed = parallel.map(samples, sample => placements(Lattice(current, sample).cheapest()))
  fit_to(current.lexicon, samples, placed, max_bytes)
}

fn fit_to(
  pieces: Lexicon,
  samples: [List<u8>],
  placed: [List<Placement>],
  max_bytes: Int,
) -> Fitted {
  var counts = Map<Sighting, Int>()
  for index, sample in samples {
    contexts = pieces.contexts(sample)
    for placement in placed[index] {
      counts.increment(Sighting { context: contexts[placement.at], symbol: placement.symbol })
    }
  }

  fitting.fit(pieces, counts, max_bytes)
}
