// Learns a model from sample addresses.
//
// The best odds depend on how the samples are divided, and the best divisions on the odds. So
// training takes turns at the two.
import parallel
import ./division { Lattice }
import ./fitting { Fitted, Sighting }
import ./lexicon { Lexicon }
import ./model { Learned, Model }
import ./model_file
import ./survey { Placement, placements }

pub type ModelSize = Int where model_file.min_size <= it <= model_file.max_size

const rounds = 3

// The same samples always give the same model, in whatever order or however often they're listed.
pub fn train(samples: [List<u8>], max_bytes: ModelSize) -> Learned {
  var distinct = samples.sorted()
  distinct.dedup()

  var learned = Learned {}
  for _ in 0..rounds { learned = refit(learned, distinct, max_bytes).learned }
  learned
}

// Keeps the words, and fits new rows to the way that the old ones divide the samples.
fn refit(learned: Learned, samples: [List<u8>], max_bytes: Int) -> Fitted {
  current = Model(learned)
  placed = parallel.map(samples, sample => placements(Lattice(current, sample).cheapest()))
  fit_to(current.lexicon, samples, placed, max_bytes)
}

fn fit_to(
  pieces: Lexicon,
  samples: [List<u8>],
  placed: [List<Placement>],
  max_bytes: Int,
) -> Fitted {
  var counts = Map<Sighting, Int>()
  for index, sample in samples {
    contexts = pieces.contexts(sample)
    for placement in placed[index] {
      counts.increment(Sighting { context: contexts[placement.at], symbol: placement.symbol })
    }
  }

  fitting.fit(pieces, counts, max_bytes)
}
