// Costs are whole numbers of 65,536ths of a bit, so that their sums are exact, and every machine
// picks the same division.

pub const per_bit = 1 << 16

// log2 of 1 + i / 256, in units of 2^-24.
const fractions: List<u32> = List.filled_by(257, i => {
  u32(((1.0 + F64(i) / 256.0).log2() * F64(1 << 24)).round().to_int_clamped(0, 1 << 24))
})

// The cost of picking one of `count` things that are equally likely, which is log2(count).
pub fn of_one_in(count: Int) -> u32 {
  require 1 <= count <= 1 << 40

  claim never panics
  claim result <= 41 * per_bit

  whole = u64(count).bit_width() - 1
  mantissa = (count << (40 - whole)) >> 16
  u32(whole * per_bit + fraction_of(mantissa))
}

// The mantissa has a leading 1, 8 bits of index and 16 to interpolate.
fn fraction_of(mantissa: Int) -> Int {
  require 1 << 24 <= mantissa < 1 << 25

  claim never panics
  claim 0 <= result <= per_bit

  index = (mantissa >> 16) & 255
  (below, above) = (Int(fractions[index]), Int(fractions[index + 1]))
  fraction = below + (((above - below) * (mantissa & 0xffff)) >> 16)
  (fraction + 128) >> 8
}

pub fn in_bits(cost: Int) -> F64 { F64(cost) / F64(per_bit) }

// So a choice's cost, which is the difference of two of these, is never negative.
pub proof fn more_cost_no_less(fewer: Int, more: Int) {
  require 1 <= fewer <= more <= 1 << 40

  claim of_one_in(fewer) <= of_one_in(more)

  spec low = u64(fewer).bit_width() - 1
  spec high = u64(more).bit_width() - 1
  prove low <= high
  if low == high {
    prove (fewer << (40 - low)) <= (more << (40 - low))
    fraction_rises((fewer << (40 - low)) >> 16, (more << (40 - low)) >> 16)
  }
}

proof fn fractions_rise() {
  claim every j in 0..=256 {
    every i in 0..=j { fractions[i] <= fractions[j] <= 1 << 24 }
  }
}

proof fn fraction_rises(low: Int, high: Int) {
  require 1 << 24 <= low <= high < 1 << 25

  claim fraction_of(low) <= fraction_of(high)

  fractions_rise()
  spec i = (low >> 16) & 255
  spec j = (high >> 16) & 255
  spec rise = Int(fractions[i + 1]) - Int(fractions[i])
  if i == j { mul_monotonic(low & 0xffff, high & 0xffff, rise) }
}
