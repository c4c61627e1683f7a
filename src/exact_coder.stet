// What `coder` writes, defined with numbers of any size, so with no window to slide and nothing to
// carry. This module is only for the proofs.
import ./alphabet { Base }
import ./coder { Interval }
import ./numerals { are_digits, logarithm, number, numeral }

// How many digits the coder's window holds.
pub spec fn places(base: Base) -> Int {
  claim result >= 1

  logarithm(1 << 61, base)
}

// What a 1 in the window's first digit is worth.
pub spec fn unit(base: Base) -> Int {
  opaque

  claim result * base == Int(base).power(places(base))
  claim result * base <= 1 << 61 < result * base * base
  claim result > 1 << 47

  Int(base).power(places(base) - 1)
}

// The fractions whose first `shifts + places(base)` digits make a number from `low` up to
// `low + width`.
pub spec data Range { low: Int, width: Int, shifts: Int }

// How far the code is above the bottom of the range.
pub spec fn Range.offset_of(self, code: [u8], base: Base) -> Int {
  number(code, base, @shifts + places(base)) - @low
}

pub spec fn Range.holds(self, code: [u8], base: Base) -> Bool {
  0 <= @offset_of(code, base) < @width
}

// The range isn't empty, is between 0 and 1, and is no wider than the window.
pub spec fn Range.is_valid(self, base: Base) -> Bool {
  @shifts >= 0
    and @low >= 0
    and 1 <= @width <= unit(base) * base
    and @low + @width <= Int(base).power(@shifts) * (unit(base) * base)
}

// The part of the range that a choice takes.
pub spec fn Range.narrowed(self, choice: Interval) -> Range {
  step = @width / choice.total
  Range { low: @low + step * choice.start, width: step * choice.size, shifts: @shifts }
}

pub spec fn Range.shifted(self, base: Base) -> Range {
  Range { low: @low * base, width: @width * base, shifts: @shifts + 1 }
}

// The same fractions, with enough digits to divide them finely.
pub spec fn Range.widened(self, base: Base) -> Range {
  decreases unit(base) + 1 - @width

  claim result.shifts >= @shifts
  claim if @is_valid(base) { result.is_valid(base) and result.width > unit(base) }

  if 1 <= @width <= unit(base) { @shifted(base).widened(base) } else { self }
}

pub spec fn range_after(choices: [Interval], base: Base) -> Range {
  decreases choices.size

  claim result.is_valid(base) and result.width > unit(base)

  last = choices.last() else return Range { low: 0, width: unit(base) * base, shifts: 0 }
  before = range_after(choices[..choices.size - 1], base)
  proof narrowing_stays_inside(before, last)
  before.narrowed(last).widened(base)
}

pub proof fn narrowing_stays_inside(range: Range, choice: Interval) {
  require range.width >= choice.total

  spec inner = range.narrowed(choice)
  claim range.low <= inner.low and inner.width >= 1
  claim inner.low + inner.width <= range.low + range.width

  mul_monotonic(choice.start + choice.size, choice.total, range.width / choice.total)
}

// A fraction in the range, with a digit for each shift, and one more if that's needed.
pub spec fn Range.fraction(self, base: Base) -> [u8] {
  require @is_valid(base)

  claim are_digits(result, base) and @shifts <= result.size <= @shifts + 1

  window = unit(base) * base
  (whole, rest) = (@low / window, @low % window)
  if rest + @width > window { return numeral(whole + 1, base, @shifts) }
  if rest == 0 { return numeral(whole, base, @shifts) }
  numeral(whole * base + rest.ceil_div(unit(base)), base, @shifts + 1)
}

pub spec fn without_last_zero(digits: [u8]) -> [u8] {
  if digits.last() == 0 { digits[..digits.size - 1] } else { digits }
}

// The digits that stand for a series of choices.
pub spec fn code_for(choices: [Interval], base: Base) -> [u8] {
  opaque

  claim are_digits(result, base) and result.size + 2 >= range_after(choices, base).shifts

  without_last_zero(without_last_zero(range_after(choices, base).fraction(base)))
}
