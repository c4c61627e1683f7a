// How likely each piece is in each context.
//
// A model has a few rows in each tier. A row names the pieces that are common in one context, and
// leaves the rest of the probability, its fallback, to the tier below. Under them all are the
// built-in weights, so no piece is ever impossible.
//
// This arithmetic is part of the format of printed codes, so even its rounding can never change.
import ./coder { Interval }
import ./cost
import ./lexicon { Context, Lexicon, Tier, Word }

// A weight on a scale where adding 16 doubles it.
pub type Level = u8

pub data Favorite { symbol: Size, level: Level }
pub data Row { key: Size, fallback: Level, favorites: List<Favorite> }

// What training learns, and a model's file holds. Words, keys and symbols are in ascending order.
pub data Learned {
  words: List<Word> = [],
  rows: [List<Row>; 3] = [[], [], []],  // Indexed by Tier.
}

pub fn weight_of(level: Level) -> Int { (16 + Int(level) % 16) << (Int(level) / 16) }

// A row whose weights have been turned into whole shares of a total.
type Shares { fallback: Int, favorites: List<Share> = [] }
type Share { symbol: Size, share: Int }

fn Row.shares(self, total: Int) -> Shares {
  // A 64th always falls back, so no row can add more than 6 bits to an unexpected piece.
  available = total - total / 64
  all_weights = weight_of(@fallback) + @favorites.sum(favorite => weight_of(favorite.level))
  favorites = @favorites.map(favorite => {
    Share { symbol: favorite.symbol, share: weight_of(favorite.level) * available / all_weights }
  })

  Shares { fallback: total - favorites.sum(favorite => favorite.share), favorites }
}

// Where each symbol's interval starts, and then the total. The two lower tiers are worked out in
// full like this when a model is loaded. There are too many cues for that, so they're mixed in as
// they're needed.
type Starts = List<u32>

const starts_total = 1 << 24
const cue_total = coder.max_total / starts_total

fn starts_of(sizes: [Int]) -> Starts {
  var starts: Starts = [0]
  for symbol, size in sizes { starts.push(starts[symbol] + u32(size)) }
  starts
}

fn Row.over(self, below: Starts) -> Starts {
  symbol_count = below.size - 1
  shares = @shares(starts_total - symbol_count)
  var sizes = List.filled_by(symbol_count, symbol => {
    1 + shares.fallback * Int(below[symbol + 1] - below[symbol]) / Int(below[symbol_count])
  })

  for favorite in shares.favorites { sizes[favorite.symbol] += favorite.share }
  starts_of(sizes)
}

pub type Model {
  pub readonly lexicon: Lexicon,
  tables: List<Starts>,  // The first is for bytes that have no row.
  table_of_key: List<u32>,
  cue_shares: List<Shares>,
}

pub fn Model.new(learned: Learned) -> Model {
  pieces = Lexicon(copy learned.words)
  var anywhere = starts_of(pieces.entries.map(entry => entry.weight))
  for row in learned.rows[Int(Tier.anywhere)] { anywhere = row.over(anywhere) }

  var tables: List<Starts> = [anywhere]
  var table_of_key = List.filled(Tier.after_byte.key_count(learned.words.size), u32(0))
  for row in learned.rows[Int(Tier.after_byte)] {
    table_of_key[row.key] = u32(tables.size)
    tables.push(row.over(anywhere))
  }

  cue_keys = Tier.after_cue.key_count(learned.words.size)
  var cue_shares = List.filled(cue_keys, Shares { fallback: cue_total })
  for row in learned.rows[Int(Tier.after_cue)] { cue_shares[row.key] = row.shares(cue_total) }

  Model { lexicon: pieces, tables, table_of_key, cue_shares }
}

// The probabilities of all the symbols in one context.
pub type Odds { starts: [u32], cue: read Shares, pub readonly total: Int, total_cost: u32 }

pub fn Model.odds(self, context: Context) -> Odds {
  from self

  starts = @tables[@table_of_key[context.key(:after_byte)]][..]
  total = cue_total * Int(starts[starts.size - 1])
  Odds {
    starts,
    cue: @cue_shares[context.key(:after_cue)],
    total,
    total_cost: cost.of_one_in(total),
  }
}

// The room that the symbols from `first` up to `end` take together.
fn Odds.room(self, first: Int, end: Int) -> Int {
  var favored = 0
  for favorite in @cue.favorites {
    if first <= favorite.symbol < end { favored += favorite.share }
  }

  favored * (@total / cue_total) + @cue.fallback * Int(@starts[end] - @starts[first])
}

pub fn Odds.interval(self, symbol: Int) -> Interval {
  Interval { start: @room(0, symbol), size: @room(symbol, symbol + 1), total: @total }
}

pub fn Odds.cost(self, symbol: Int) -> u32 {
  @total_cost - cost.of_one_in(@room(symbol, symbol + 1))
}

// The symbol whose interval holds the point.
pub fn Odds.symbol_at(self, point: Int) -> Int {
  require 0 <= point < @total

  var low = 0, high = @starts.size - 1
  while high - low > 1 {
    middle = (low + high) / 2
    if @room(0, middle) <= point { low = middle } else { high = middle }
  }

  low
}
