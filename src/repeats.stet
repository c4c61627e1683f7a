// Finds the texts that occur more than once in the samples, with a suffix array.
import parallel
import ./lexicon { max_word_size }
import ./model_file { shared_prefix_size }

pub data Place { sample: u32, at: u32 }

// A text that occurs at each of `places[first..end]`.
pub data Repeat { size: u8, first: u32, end: u32 }

// A text is left out if it's followed by the same byte everywhere, since the longer text is listed.
pub type Repeats {
  pub readonly samples: [List<u8>],
  places: List<Place>,
  pub readonly all: List<Repeat>,
}

// As much of what follows a place as a word could hold.
fn text_from(samples: [List<u8>], place: Place) -> [u8] {
  samples[place.sample][place.at..].first_items(max_word_size)
}

pub fn Repeats.new(samples: [List<u8>]) -> Repeats {
  var places = List<Place>()
  for index, sample in samples {
    for at in 0..sample.size - 1 { places.push(Place { sample: u32(index), at: u32(at) }) }
  }

  parallel.sort_with(edit places, (a, b) => text_from(samples, a) < text_from(samples, b))

  // The places that share a text are now together. `open` has the texts whose last place hasn't
  // been reached, from the shortest to the longest.
  var all = List<Repeat>(), open = List<Repeat>()
  for end in 1..=places.size {
    shared = if places.get(end) is some(next) {
      shared_prefix_size(text_from(samples, places[end - 1]), text_from(samples, next))
    } else {
      0
    }

    var first = u32(end - 1)
    while open.last() is some(longest) and longest.size > shared {
      first = longest.first
      all.push(Repeat { ..longest, end: u32(end) })
      _ = open.pop()
    }

    if shared >= 2 and open.last()?.size != u8(shared) {
      open.push(Repeat { size: u8(shared), first, end: first })
    }
  }

  Repeats { samples, places, all }
}

pub fn Repeats.places_of(self, repeat: Repeat) -> [Place] { @places[repeat.first..repeat.end] }

pub fn Repeats.text_of(self, repeat: Repeat) -> [u8] {
  text_from(@samples, @places[repeat.first])[..repeat.size]
}
