// Each repeated text, and where it occurs.
type Found = Map<List<u8>, List<(u32, u32)>>

fn found_in(samples: [List<u8>]) -> Found {
  repeats = Repeats(samples)
  found = Map.of(repeats.all, repeat => {
    (copy repeats.text_of(repeat), repeats.places_of(repeat).map(p => (p.sample, p.at)).sorted())
  })

  expect found.size == repeats.all.size
  found
}

fn plainly_found_in(samples: [List<u8>]) -> Found {
  var every_text = Map<List<u8>, List<(u32, u32)>>()
  for index, sample in samples {
    for at in 0..sample.size {
      for end in at + 2..=min(sample.size, at + max_word_size) {
        every_text.get_or_insert(sample[at..end], []).push((u32(index), u32(at)))
      }
    }
  }

  var found = copy every_text
  found.retain((text, places) => {
    places.size >= 2 and "ab".bytes.all(c => every_text.get(concat([text, [c]])) != places)
  })

  found
}

test "the repeats are those that listing every text finds" (rows: List<List<Bool>>) {
  samples = rows.first_items(6)
    .map(row => row.first_items(30).map(is_a => u8(if is_a { 'a' } else { 'b' })))
  expect found_in(samples) == plainly_found_in(samples)
}

test "a repeat that's longer than a word is found in parts" {
  samples = ["ab".repeat(40), "b" + "ab".repeat(35) + "b", ""].map(text => copy text.bytes)
  expect found_in(samples) == plainly_found_in(samples)
  expect found_in(samples).keys().map(text => text.size).max() == max_word_size
}
