// Why rounding never takes a symbol's room away, or gives out more than the total.
part of model

// Whether the shares add up to the total, and leave some of it to the tier below.
spec fn Shares.divide(self, total: Int, symbol_count: Int) -> Bool {
  @fallback >= 1
    and @fallback + @favorites.sum(favorite => favorite.share) == total
    and every favorite in @favorites { favorite.share >= 0 and favorite.symbol < symbol_count }
}

proof fn rounding_down(
  favorites: [Favorite],
  shares: [Share],
  available: Int,
  all_weights: Int,
  count: Int,
) {
  require 0 <= count <= favorites.size,
    shares.size == favorites.size,
    available >= 0,
    all_weights >= 1
  require every i in 0..favorites.size {
    shares[i].share == weight_of(favorites[i].level) * available / all_weights
  }

  decreases count

  claim shares[..count].sum(favorite => favorite.share) * all_weights
    <= favorites[..count].sum(favorite => weight_of(favorite.level)) * available

  if count > 0 {
    rounding_down(favorites, shares, available, all_weights, count - 1)
  }
}

// Whether each symbol has some room, within the total.
spec fn has_room_for_all(starts: [u32], symbol_count: Int) -> Bool {
  symbol_count >= 2
    and starts.size == symbol_count + 1
    and starts[0] == 0
    and starts[symbol_count] <= starts_total
    and every j in 0..starts.size {
      every i in 0..j { starts[i] < starts[j] }
    }
}

proof fn scaling_down(below: [u32], sizes: [Int], fallback: Int, count: Int) {
  require has_room_for_all(below, sizes.size), 0 <= count <= sizes.size, fallback >= 0
  require every i in 0..sizes.size {
    sizes[i] == 1 + fallback * (Int(below[i + 1]) - Int(below[i])) / Int(below[sizes.size])
  }

  decreases count

  claim (sizes[..count].sum() - count) * below[sizes.size] <= fallback * below[count]

  if count > 0 { scaling_down(below, sizes, fallback, count - 1) }
}

// The shares of the favorites that come before this symbol.
spec fn shares_before(favorites: [Share], symbol: Int) -> Int {
  decreases favorites.size

  last = favorites.last() else return 0
  shares_before(favorites[..favorites.size - 1], symbol)
    + if last.symbol < symbol { last.share } else { 0 }
}

proof fn shares_rise(favorites: [Share], first: Int, end: Int) {
  require first <= end, every favorite in favorites { favorite.share >= 0 }
  decreases favorites.size

  spec all = favorites.sum(favorite => favorite.share)
  claim 0 <= shares_before(favorites, first) <= shares_before(favorites, end) <= all
  claim if first <= 0 { shares_before(favorites, first) == 0 }
  claim if every favorite in favorites { favorite.symbol < end } {
    shares_before(favorites, end) == all
  }

  if favorites.size > 0 { shares_rise(favorites[..favorites.size - 1], first, end) }
}
