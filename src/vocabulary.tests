import ./model { Learned, Model }

// Each of the two long words follows the host in two samples. They begin alike, so the host never
// ends a repeat.
test "what comes before a long word is proposed, and only once" {
  words: List<Word> = ["Z" + "q7X".repeat(21), "Z" + "w2K".repeat(21)].map(text => copy text.bytes)
  samples = words.flat_map(word => ["1", "2"].map(end => concat(["gifts.example/", word, end])))
  current = Model(Learned { words })
  surveys = samples.map(sample => Survey(current, sample))
  proposals = worth_adding(Repeats(samples), words, surveys, fitting.min_price, 4096)
  expect proposals.map(proposal => proposal.word.utf8_lossy()) == ["gifts.example/"]
  expect proposals[0].places.sorted_by(place => place.sample)
    == List.filled_by(4, index => Place { sample: u32(index), at: 0 })
}
