// How likely each piece is in each context.
//
// A model has a few rows in each tier. A row names the pieces that are common in one context, and
// leaves the rest of the probability, its fallback, to the tier below. Under them all are the
// built-in weights, so no piece is ever impossible.
//
// This arithmetic is part of the format of printed codes, so even its rounding can never change.
part proofs/model

import ./coder { Interval }
import ./cost
import ./lexicon { Context, Lexicon, Tier, Word, tier_count }

// A weight on a scale where adding 16 doubles it.
pub type Level = u8

pub data Favorite { symbol: Size, level: Level }
pub data Row { key: Size, fallback: Level, favorites: List<Favorite> }

// What training learns, and a model's file holds. Words, keys and symbols are in ascending order.
pub data Learned {
  words: List<Word> = [],
  rows: [List<Row>; tier_count] = [[], [], []],  // Indexed by Tier.
}

// Whether the rows name only contexts and symbols that there are.
pub fn Learned.is_sound(self) -> Bool {
  @words.size <= lexicon.max_words and Tier.all.all(tier => {
    key_count = tier.key_count(@words.size)
    @rows[Int(tier)].size <= key_count and @rows[Int(tier)].all(row => {
      row.key < key_count and row.suits(lexicon.first_word_symbol + @words.size)
    })
  })
}

pub fn Row.suits(self, symbol_count: Int) -> Bool {
  @favorites.size <= symbol_count and @favorites.all(favorite => favorite.symbol < symbol_count)
}

pub fn weight_of(level: Level) -> Int {
  claim 16 <= result < 1 << 20

  (16 + Int(level) % 16) << (Int(level) / 16)
}

// A row whose weights have been turned into whole shares of a total.
type Shares { fallback: Int, favorites: List<Share> = [] }
type Share { symbol: Size, share: Int }

fn Row.shares(self, total: Int) -> Shares {
  require 64 <= total <= starts_total, @favorites.size <= 1 << 20

  claim never panics
  claim result.fallback >= 1
  claim result.fallback + result.favorites.sum(favorite => favorite.share) == total
  claim result.favorites.size == @favorites.size
  claim every i in 0..@favorites.size {
    result.favorites[i].share >= 0 and result.favorites[i].symbol == @favorites[i].symbol
  }

  // A 64th always falls back, so no row can add more than 6 bits to an unexpected piece.
  available = total - total / 64
  all_weights = weight_of(@fallback) + @favorites.sum(favorite => weight_of(favorite.level))
  favorites = @favorites.map(favorite => {
    Share { symbol: favorite.symbol, share: weight_of(favorite.level) * available / all_weights }
  })

  proof rounding_down(@favorites, favorites, available, all_weights, @favorites.size)
  prove favorites.sum(favorite => favorite.share) <= available
  prove every favorite in favorites { 0 <= favorite.share <= available }
  Shares { fallback: total - favorites.sum(favorite => favorite.share), favorites }
}

// Where each symbol's interval starts, and then the total. The two lower tiers are worked out in
// full like this when a model is loaded. There are too many cues for that, so they're mixed in as
// they're needed.
type Starts = List<u32>

const starts_total = 1 << 24
const cue_total = coder.max_total / starts_total

fn starts_of(sizes: [Int]) -> Starts {
  proved require sizes.size >= 2 and sizes.sum() <= starts_total
  proved require every size in sizes { size >= 1 }

  claim never panics
  claim has_room_for_all(result, sizes.size)

  var starts: Starts = [0]
  for symbol, size in sizes {
    invariant starts.size == symbol + 1
      and starts[0] == 0
      and starts[symbol] == sizes[..symbol].sum()

    starts.push(starts[symbol] + u32(size))
  }

  starts
}

fn Row.over(self, below: Starts) -> Starts {
  proved require has_room_for_all(below, below.size - 1) and below.size <= 1 << 20
  proved require @suits(below.size - 1)

  claim never panics
  claim has_room_for_all(result, below.size - 1)

  symbol_count = below.size - 1
  shares = @shares(starts_total - symbol_count)
  var sizes = List.filled_by(symbol_count, symbol => {
    prove 0 <= symbol < symbol_count and symbol_count == below.size - 1
    prove below[symbol] < below[symbol + 1] <= below[symbol_count] <= starts_total
    prove 1 <= shares.fallback <= starts_total
    1 + shares.fallback * Int(below[symbol + 1] - below[symbol]) / Int(below[symbol_count])
  })

  proof scaling_down(below, sizes, shares.fallback, symbol_count)
  prove sizes.sum() <= symbol_count + shares.fallback
  for i, favorite in shares.favorites {
    invariant sizes.size == symbol_count and every size in sizes { size >= 1 }
    invariant sizes.sum()
      <= symbol_count + shares.fallback + shares.favorites[..i].sum(each => each.share)

    sizes[favorite.symbol] += favorite.share
  }

  starts_of(sizes)
}

pub type Model {
  pub readonly lexicon: Lexicon,
  tables: List<Starts>,  // The first is for bytes that have no row.
  table_of_key: List<u32>,
  cue_shares: List<Shares>,
}
  claim every starts in @tables { has_room_for_all(starts, @lexicon.entries.size) }
  claim @table_of_key.size == 256 and every index in @table_of_key { index < @tables.size }
  claim @cue_shares.size == Tier.after_cue.key_count(@lexicon.words.size)
  claim every shares in @cue_shares { shares.divide(cue_total, @lexicon.entries.size) }

pub fn Model.new(learned: Learned) -> Model {
  require learned.is_sound()

  claim never panics
  claim terminates

  pieces = Lexicon(copy learned.words)
  proof lexicon.sizes_are_in_range(pieces)
  var anywhere = starts_of(pieces.entries.map(entry => entry.weight))
  for row in learned.rows[Int(Tier.anywhere)] {
    invariant has_room_for_all(anywhere, pieces.entries.size)

    anywhere = row.over(anywhere)
  }

  var tables: List<Starts> = [anywhere]
  var table_of_key = List.filled(Tier.after_byte.key_count(learned.words.size), u32(0))
  for row in learned.rows[Int(Tier.after_byte)] {
    invariant every starts in tables { has_room_for_all(starts, pieces.entries.size) }
    invariant table_of_key.size == 256 and every index in table_of_key { index < tables.size }

    table_of_key[row.key] = u32(tables.size)
    tables.push(row.over(anywhere))
  }

  cue_keys = Tier.after_cue.key_count(learned.words.size)
  var cue_shares = List.filled(cue_keys, Shares { fallback: cue_total })
  for row in learned.rows[Int(Tier.after_cue)] {
    invariant cue_shares.size == cue_keys
    invariant every shares in cue_shares { shares.divide(cue_total, pieces.entries.size) }

    cue_shares[row.key] = row.shares(cue_total)
  }

  Model { lexicon: pieces, tables, table_of_key, cue_shares }
}

// The probabilities of all the symbols in one context.
pub type Odds { starts: [u32], cue: read Shares, pub readonly total: Int, total_cost: u32 }
  claim has_room_for_all(@starts, @starts.size - 1) and @cue.divide(cue_total, @starts.size - 1)
  claim @total == cue_total * @starts[@starts.size - 1] and 1 <= @total <= coder.max_total
  claim @total_cost == cost.of_one_in(@total)

pub fn Odds.symbol_count(self) -> Int { @starts.size - 1 }

pub fn Model.odds(self, context: Context) -> Odds {
  from self
  require @lexicon.knows(context)

  claim never panics
  claim result.symbol_count() == @lexicon.entries.size

  starts = @tables[@table_of_key[context.key(:after_byte)]][..]
  total = cue_total * Int(starts[starts.size - 1])
  Odds {
    starts,
    cue: @cue_shares[context.key(:after_cue)],
    total,
    total_cost: cost.of_one_in(total),
  }
}

// Where a symbol's interval starts.
pub spec fn Odds.start_of(self, symbol: Int) -> Int {
  require 0 <= symbol <= @symbol_count()

  shares_before(@cue.favorites, symbol) * @starts[@starts.size - 1]
    + @cue.fallback * @starts[symbol]
}

// In every context of every model, each symbol has room, and together they fill the total.
pub proof fn symbols_fill_the_total(odds: Odds, first: Int, end: Int) {
  require 0 <= first <= end <= odds.symbol_count()

  claim 0 <= odds.start_of(first) <= odds.start_of(end) <= odds.total
  claim if first < end { odds.start_of(first) < odds.start_of(end) }
  claim odds.start_of(0) == 0 and odds.start_of(odds.symbol_count()) == odds.total

  spec count = odds.symbol_count()
  spec favorites = odds.cue.favorites
  shares_rise(favorites, first, end)
  shares_rise(favorites, end, count)
  shares_rise(favorites, 0, first)
}

// The room that the symbols from `first` up to `end` take together.
fn Odds.room(self, first: Int, end: Int) -> Int {
  proved require 0 <= first <= end <= @symbol_count()

  claim never panics
  claim result == @start_of(end) - @start_of(first)

  var favored = 0
  for i, favorite in @cue.favorites {
    invariant favored
      == shares_before(@cue.favorites[..i], end) - shares_before(@cue.favorites[..i], first)
    invariant 0 <= favored <= @cue.favorites[..i].sum(each => each.share) <= cue_total

    if first <= favorite.symbol < end { favored += favorite.share }
  }

  favored * (@total / cue_total) + @cue.fallback * Int(@starts[end] - @starts[first])
}

pub fn Odds.interval(self, symbol: Int) -> Interval {
  require 0 <= symbol < @symbol_count()

  claim never panics
  claim terminates
  claim result.start == @start_of(symbol) and result.start + result.size == @start_of(symbol + 1)
  claim result.total == @total and result.size < @total

  proof symbols_fill_the_total(self, 0, symbol)
  proof symbols_fill_the_total(self, symbol + 1, @symbol_count())
  proof symbols_fill_the_total(self, symbol, symbol + 1)
  Interval { start: @room(0, symbol), size: @room(symbol, symbol + 1), total: @total }
}

pub fn Odds.cost(self, symbol: Int) -> u32 {
  require 0 <= symbol < @symbol_count()

  claim never panics
  claim terminates
  claim result == @interval(symbol).cost()

  proof symbols_fill_the_total(self, symbol, symbol + 1)
  proof cost.more_cost_no_less(@start_of(symbol + 1) - @start_of(symbol), @total)
  @total_cost - cost.of_one_in(@room(symbol, symbol + 1))
}

// The symbol whose interval holds the point.
pub fn Odds.symbol_at(self, point: Int) -> Int {
  require 0 <= point < @total

  claim never panics
  claim terminates
  claim 0 <= result < @symbol_count() and @interval(result).holds(point)
  claim every symbol in 0..@symbol_count() {
    if @interval(symbol).holds(point) { result == symbol }
  }

  proof symbols_fill_the_total(self, 0, 0)
  var low = 0, high = @starts.size - 1
  while high - low > 1 {
    invariant 0 <= low < high <= @symbol_count() and @start_of(low) <= point < @start_of(high)

    middle = (low + high) / 2
    if @room(0, middle) <= point { low = middle } else { high = middle }
  }

  prove every symbol in 0..@symbol_count() {
    if @interval(symbol).holds(point) { low == symbol }
  } by {
    if symbol < low { symbols_fill_the_total(self, symbol + 1, low) }
    if symbol > low { symbols_fill_the_total(self, high, symbol) }
  }

  low
}
