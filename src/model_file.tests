import ./alphabet { Alphabet }
import ./codec
import ./fixtures
import ./model { Model }

fn sealed(body: [u8]) -> List<u8> {
  var file = concat([magic, body])
  file.put_le32(crc.crc32(0, file))
  file
}

test "the format, worked by hand" {
  favorites: List<Favorite> = [
    Favorite { symbol: 3, level: 40 },
    Favorite { symbol: 204, level: 50 },
  ]
  learned = Learned {
    words: [copy "abc".bytes, copy "abd".bytes],
    rows: [[], [Row { key: 47, fallback: 9, favorites }], []],
  }

  file = sealed([2, 0, 3, 'a', 'b', 'c', 2, 1, 'd', 0, 1, 47, 9, 2, 3, 40, 200, 1, 50, 0])
  expect write(learned) == file and read(file) == learned
  expect write(Learned {}).size == min_size
}

test "a word of any size takes as many bytes as word_entry_size says" {
  first: Word = List.filled(lexicon.max_word_size, u8('a'))
  before = write(Learned { words: [first] }).size
  for size in 2..=lexicon.max_word_size {
    for shared in 0..size {
      word: Word = List.filled_by(size, at => if at < shared { u8('a') } else { u8('b') })
      expect write(Learned { words: [first, word] }).size - before == word_entry_size(word, shared)
    }
  }
}

test "a model reads back" (seed: u8) {
  learned = fixtures.arbitrary_learned(seed)
  expect read(write(learned)) == learned
}

test "a file with a flipped bit or a missing end is refused" {
  file = write(fixtures.arbitrary_learned(1))
  for at in 0..file.size {
    var changed = copy file
    changed[at] ^= u8(1) << (at % 8)
    expected: BadModel = if at < magic.size { :not_a_model } else { :damaged }
    expect refusal(changed) == expected and refusal(file[..at]) == expected
  }
}

fn refusal(file: [u8]) -> BadModel? {
  _ = read(file) catch problem { return problem }
  none
}

test "so is one that makes no sense, even if its checksum is right" {
  expect refusal(sealed([1, 0, 1, 'a', 0, 0, 0])) == :damaged  // A word of one byte.

  // It shares a byte with nothing.
  expect refusal(sealed([1, 1, 2, 'a', 'b', 0, 0, 0])) == :damaged
  expect refusal(sealed([2, 0, 2, 'a', 'b', 2, 0, 0, 0, 0])) == :damaged  // The same word twice.
  expect refusal(sealed([0, 1, 1, 0, 0, 0, 0])) == :damaged  // The first tier has only key 0.
  expect refusal(sealed([0, 1, 0, 0, 1, 255, 127, 0, 0, 0])) == :damaged  // There's no such symbol.
  expect refusal(sealed([0, 0, 0, 0, 0])) == :damaged  // A byte is left over.
  expect refusal(sealed(List.filled(max_size, u8(0)))) == :not_a_model
}

test "a forged model is refused, or else works" (seed: u8, position: u16, byte: u8) {
  file = write(fixtures.arbitrary_learned(seed))
  var body = copy file[magic.size..file.size - 4]
  body[Int(position) % body.size] = byte
  learned = read(sealed(body)) catch _ { return }
  (forged, letters) = (Model(learned), Alphabet("01"))
  expect codec.unpack(forged, letters, codec.pack(forged, letters, "/a/1.5%20"))
    == "/a/1.5%20".bytes
}
