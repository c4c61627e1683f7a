// Costs are whole numbers of 65,536ths of a bit, so that their sums are exact, and every machine
// picks the same division.

pub const per_bit = 1 << 16

// log2 of 1 + i / 256, in units of 2^-24.
const fractions: List<u32> = List.filled_by(257, i => {
  u32(((1.0 + F64(i) / 256.0).log2() * F64(1 << 24)).round().to_int_clamped(0, 1 << 24))
})

// The cost of picking one of `count` things that are equally likely, which is log2(count).
pub fn of_one_in(count: Int) -> u32 {
  require 1 <= count <= 1 << 40

  whole = u64(count).bit_width() - 1
  mantissa = (count << (40 - whole)) >> 16  // The leading 1, 8 bits of index and 16 to interpolate.
  index = (mantissa >> 16) & 255
  (below, above) = (Int(fractions[index]), Int(fractions[index + 1]))
  fraction = below + (((above - below) * (mantissa & 0xffff)) >> 16)
  u32(whole * per_bit + ((fraction + 128) >> 8))
}

pub fn in_bits(cost: Int) -> F64 { F64(cost) / F64(per_bit) }
