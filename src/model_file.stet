// The bytes of a model's file. It has a format of its own because it has to be small, and to mean
// the same for as long as a printed code lasts.
//
//   "SLM1"
//   the number of words, and for each
//     how many bytes it shares with the word before, how many more it has, and those bytes
//   for each of the three tiers, the number of rows, and for each
//     its key, its fallback's level, the number of favorites, and for each its symbol and level
//   the CRC-32 of all that, with the lowest byte first
//
// A level is a byte, and other numbers are LEB128 varints. A key or a symbol is written as how many
// were skipped since the one before.

import crc
import cursor { Cursor }
import leb128
import ./lexicon { Tier, Word, tier_count }
import ./model { Favorite, Learned, Row }

const magic = "SLM1"

// The smallest file has no words and no rows.
pub const min_size = 12
pub const max_size = 65_536

pub table BadModel | message: Str {
  not_a_model      | "this isn't a model"
  damaged          | "the model is damaged"
}

pub fn write(learned: Learned) -> List<u8> {
  var out = copy magic.bytes
  put_number(edit out, learned.words.size)
  var previous: [u8] = []
  for word in learned.words {
    shared = shared_prefix_size(previous, word)
    put_number(edit out, shared)
    cursor.put_length_prefixed(edit out, word[shared..])
    previous = word
  }

  for rows in learned.rows {
    put_number(edit out, rows.size)
    var next_key = 0
    for row in rows {
      put_number(edit out, row.key - next_key)
      next_key = row.key + 1
      put_row(edit out, row)
    }
  }

  out.put_le32(crc.crc32(0, out))
  out
}

fn put_row(edit out: List<u8>, row: Row) {
  out.push(row.fallback)
  put_number(edit out, row.favorites.size)
  var next_symbol = 0
  for favorite in row.favorites {
    put_number(edit out, favorite.symbol - next_symbol)
    next_symbol = favorite.symbol + 1
    out.push(favorite.level)
  }
}

fn put_number(edit out: List<u8>, number: Int) { leb128.put(edit out, u64(number)) }

// What a word takes in the file, if it shares this many bytes with the word before. Two numbers
// come ahead of its other bytes, and a word is short enough that each of them takes one byte.
pub fn word_entry_size(word: [u8], shared: Size) -> Int { 2 + word.size - shared }

pub fn shared_prefix_size(a: [u8], b: [u8]) -> Size {
  var size = 0
  while size < a.size and size < b.size and a[size] == b[size] { size += 1 }
  size
}

pub fn read(file: [u8]) -> Learned fails BadModel {
  claim never panics
  claim terminates
  claim if succeeds { result.is_sound() }
  claim if succeeds {
    min_size <= file.size <= max_size
      and file.le32(file.size - 4) == crc.crc32(0, file[..file.size - 4])
  }

  if not file.starts_with(magic) or file.size > max_size { fail :not_a_model }
  if file.size < min_size { fail :damaged }
  body = file[..file.size - 4]
  if file.le32(body.size) != crc.crc32(0, body) { fail :damaged }
  read_body(body[magic.size..]) catch _ { fail :damaged }
}

fn read_body(body: [u8]) -> Learned {
  require body.size <= max_size

  claim never panics
  claim terminates
  claim if succeeds { result.is_sound() }

  var input = cursor.new(body)
  var learned = Learned { words: read_words(edit input) }
  symbol_count = lexicon.first_word_symbol + learned.words.size
  for done, tier in Tier.all {
    // What's been read so far is a sound model by itself.
    invariant learned.is_sound() and symbol_count == lexicon.first_word_symbol + learned.words.size
    invariant every later in done..tier_count { learned.rows[later].size == 0 }

    var next_key: Size = 0
    for _ in 0..input.varint_size() {
      invariant learned.is_sound()
        and symbol_count == lexicon.first_word_symbol + learned.words.size
      invariant learned.rows[Int(tier)].size <= next_key

      key = read_skipping(edit input, edit next_key, tier.key_count(learned.words.size))
      learned.rows[Int(tier)].push(read_row(edit input, key, symbol_count))
    }
  }

  if not input.is_at_end() { fail BadModel.damaged }
  learned
}

fn read_words(edit input: Cursor) -> List<Word> {
  claim never panics
  claim terminates
  claim if succeeds { result.size <= old input.remaining() }

  var words = List<Word>(), previous = List<u8>()
  for _ in 0..input.varint_size() {
    invariant words.size + input.remaining() <= old input.remaining()

    shared = previous.slice(0, input.varint_size()) else fail BadModel.damaged
    word = Word.of(concat([shared, input.length_prefixed()])) else fail BadModel.damaged
    if word[..] <= previous[..] { fail BadModel.damaged }
    previous = word
    words.push(word)
  }

  words
}

fn read_row(edit input: Cursor, key: Size, symbol_count: Size) -> Row {
  claim never panics
  claim terminates
  claim if succeeds { result.key == key and result.suits(symbol_count) }

  var row = Row { key, fallback: input.u8(), favorites: [] }, next_symbol: Size = 0
  for _ in 0..input.varint_size() {
    invariant row.key == key and row.suits(symbol_count) and row.favorites.size <= next_symbol

    symbol = read_skipping(edit input, edit next_symbol, symbol_count)
    row.favorites.push(Favorite { symbol, level: input.u8() })
  }

  row
}

// Reads the next of an ascending series of numbers, which all have to be below the limit.
fn read_skipping(edit input: Cursor, edit next: Size, limit: Size) -> Size {
  number = next + input.varint_size()
  if number >= limit { fail BadModel.damaged }
  next = number + 1
  number
}
