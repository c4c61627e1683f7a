// Turns counts of pieces into a model's rows.
//
// A row or a favorite takes room in the file, so it has to earn its place: it's kept only if the
// bits that it saves on the samples exceed a price for each of its bytes. The price is then raised
// until the file fits.
import ./lexicon { Context, Lexicon, Tier, tier_count }
import ./model { Favorite, Learned, Level, Row }
import ./model_file

// A piece, and the context that it was seen in.
pub data Sighting { context: Context, symbol: u32 }

// `price` is in bits saved for each byte of the file.
pub data Fitted { learned: Learned, price: F64 }

// What saves less than this is more likely to be chance than to turn up in another address.
pub const min_price = 1.0

// Taken off each count, and left for pieces that the samples didn't show in that context.
const discount = 0.7

// About what these take in the file.
pub const favorite_bytes = 2.5
const row_bytes = 3.0

// Each price that's tried means fitting every row. So the price climbs by this large factor until
// the file fits, and the last step is then narrowed down.
const price_step = 4.0

// The search stops once a price that fits is within this factor of one that doesn't, since prices
// that close keep nearly the same rows.
const price_tolerance = 1.02

// The words have to fit by themselves.
pub fn fit(pieces: Lexicon, counts: Map<Sighting, Int>, max_bytes: Int) -> Fitted {
  require fits(Learned { words: pieces.words }, max_bytes)

  claim fits(result.learned, max_bytes)

  evidence = Evidence(pieces, counts)
  var best = fit_at_price(pieces, evidence, min_price), too_low = min_price
  while not fits(best.learned, max_bytes) {
    too_low = best.price
    best = fit_at_price(pieces, evidence, price_step * too_low)
  }

  while best.price > price_tolerance * too_low {
    between = fit_at_price(pieces, evidence, (too_low * best.price).sqrt())
    if fits(between.learned, max_bytes) { best = between } else { too_low = between.price }
  }

  best
}

pub fn fits(learned: Learned, max_bytes: Int) -> Bool {
  model_file.write(learned).size <= max_bytes
}

fn fit_at_price(pieces: Lexicon, evidence: Evidence, price: F64) -> Fitted {
  Fitted { learned: Learned { words: pieces.words, rows: evidence.rows(price) }, price }
}

// `counts` and `built_in_chances` have an item for each sighting.
type Evidence { counts: List<F64>, built_in_chances: List<F64>, groups: List<List<Group>> }

// The sightings that one tier can't tell apart. A group may become a row, and a cell a favorite.
type Group { key: Size, cells: List<Cell> }
type Cell { symbol: Size, sightings: List<u32> }

fn Evidence.new(pieces: Lexicon, counts: Map<Sighting, Int>) -> Evidence {
  sightings = counts.keys()
  all_weights = F64(pieces.entries.sum(entry => entry.weight))
  Evidence {
    counts: counts.values().map(count => F64(count)),
    built_in_chances: sightings.map(seen => F64(pieces.entries[seen.symbol].weight) / all_weights),
    groups: Tier.all.map(tier => group(sightings, tier)),
  }
}

fn group(sightings: [Sighting], tier: Tier) -> List<Group> {
  var order = List.filled_by(sightings.size, i => {
    (sightings[i].context.key(tier), sightings[i].symbol, u32(i))
  })

  order.sort()
  var groups = List<Group>()
  for (key, symbol, index) in order {
    if groups.last()?.key != key { groups.push(Group { key, cells: [] }) }
    edit cells = groups[groups.size - 1].cells
    if cells.last()?.symbol != Int(symbol) { cells.push(Cell { symbol, sightings: [] }) }
    cells[cells.size - 1].sightings.push(index)
  }

  groups
}

// Each tier depends on the others, so they're fitted in turn this many times. More passes would
// take longer at every price. It's unrelated to the number of tiers.
const passes = 3

// A tier is fitted to what the tier above leaves it, given what the tier below already predicts.
fn Evidence.rows(self, price: F64) -> [List<Row>; tier_count] {
  var rows: [List<Row>; tier_count] = [[], [], []]
  var kept_fractions = List.filled(tier_count, List.filled(@counts.size, 0.0))
  for _ in 0..passes {
    var chances = copy @built_in_chances
    for tier, groups in @groups {
      var counts = copy @counts
      for fractions in kept_fractions[tier + 1..] {
        for i, fraction in fractions { counts[i] *= 1.0 - fraction }
      }

      rows[tier] = groups.filter_map(group => {
        fit_group(group, counts, price, edit chances, edit kept_fractions[tier])
      })
    }
  }

  rows
}

// Updates the chance of each of the group's sightings, and the fraction of it that the row
// explains.
fn fit_group(
  group: Group,
  counts: [F64],
  price: F64,
  edit chances: [F64],
  edit kept_fractions: [F64],
) -> Row? {
  tallies = group.cells.map(cell => {
    count = cell.sightings.sum(i => counts[i])
    Tally { count, chance_below: cell.sightings.sum(i => counts[i] * chances[i]) / count }
  })

  visits = tallies.sum(tally => tally.count)
  shares = worthwhile_shares(tallies, visits, price)
  fallback = 1.0 - shares.sum()
  for at, cell in group.cells {
    for i in cell.sightings {
      chances[i] = shares[at] + fallback * chances[i]
      kept_fractions[i] = shares[at] * visits / tallies[at].count
    }
  }

  largest = shares.max() else panic("a group has a cell")
  if largest == 0.0 { return none }

  scale = max(largest, fallback)
  var favorites = List<Favorite>()
  for at, share in shares {
    if share > 0.0 {
      favorites.push(Favorite { symbol: group.cells[at].symbol, level: level_of(share / scale) })
    }
  }

  Row { key: group.key, fallback: level_of(fallback / scale), favorites }
}

// How often a cell was seen, and how likely the tier below makes it.
type Tally { count: F64, chance_below: F64 }

// A row's shares have settled once a round moves its fallback by less than this. They needn't be
// exact, since the file rounds each to a level, and levels are at least 3% apart.
const settled_change = 0.002

// Shares may never settle, as when a cell keeps going in and out of the row, so this ends the
// search.
const max_settling_rounds = 30

// Each cell's share of the row, which tops up what it gets from the fallback to how often it was
// seen. The share is 0 if that isn't worth its price.
fn worthwhile_shares(tallies: [Tally], visits: F64, price: F64) -> List<F64> {
  var shares = List.filled(tallies.size, 0.0), profit = 0.0
  for _ in 0..max_settling_rounds {
    // A smaller fallback calls for larger shares, so this repeats until the two settle.
    fallback = 1.0 - shares.sum()
    profit = 0.0
    for at, tally in tallies {
      (seen, expected) = (tally.count - discount, visits * fallback * tally.chance_below)
      gain = bits_saved(seen, expected) - price * favorite_bytes
      shares[at] = if gain > 0.0 { (seen - expected) / visits } else { 0.0 }
      profit += max(gain, 0.0)
    }

    if (1.0 - shares.sum() - fallback).abs() < settled_change { break }
  }

  if profit <= price * row_bytes { shares.fill(0.0) }
  shares
}

// What's saved by raising a piece's odds to match its count, less what the others lose by that.
fn bits_saved(seen: F64, expected: F64) -> F64 {
  if seen <= expected { return 0.0 }
  seen * (seen / expected).log2() - (seen - expected) / F64(2).ln()
}

const level_weights = List.filled_by(256, level => F64(model.weight_of(u8(level))))

// The lowest level that has at least this fraction of the highest one's weight.
fn level_of(fraction: F64) -> Level {
  u8(level_weights.partition_point(weight => weight < fraction * level_weights[255]))
}
