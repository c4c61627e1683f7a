// What `coder` writes, defined with numbers of any size, so with no window to slide and nothing to
// carry. This module is only for the proofs.
import ./alphabet { Base }
import ./coder { Interval }
import ./numerals { are_digits, logarithm, number, numeral }

// How many digits the coder's window holds.
pub spec fn places(base: Base) -> Int {
  claim 1 <= result <= 61

  proof power_grows_with_base(2, base, logarithm(1 << 61, base))
  proof power_grows_with_exponent(2, 62, logarithm(1 << 61, base))

  logarithm(1 << 61, base)
}

// What a 1 in the window's first digit is worth.
pub spec fn unit(base: Base) -> Int {
  opaque

  claim result * base == Int(base).power(places(base))
  claim result * base <= 1 << 61 < result * base * base
  claim result > 1 << 47

  Int(base).power(places(base) - 1)
}

// The fractions whose first `shifts + places(base)` digits make a number from `low` up to
// `low + width`.
pub spec data Range { low: Int, width: Int, shifts: Int }

// How far the code is above the bottom of the range.
pub spec fn Range.offset_of(self, code: [u8], base: Base) -> Int {
  number(code, base, @shifts + places(base)) - @low
}

pub spec fn Range.holds(self, code: [u8], base: Base) -> Bool {
  0 <= @offset_of(code, base) < @width
}

// The range isn't empty, is between 0 and 1, and is no wider than the window.
pub spec fn Range.is_valid(self, base: Base) -> Bool {
  @shifts >= 0
    and @low >= 0
    and 1 <= @width <= unit(base) * base
    and @low + @width <= Int(base).power(@shifts) * (unit(base) * base)
}

// The part of the range that a choice takes.
pub spec fn Range.narrowed(self, choice: Interval) -> Range {
  step = @width / choice.total
  Range { low: @low + step * choice.start, width: step * choice.size, shifts: @shifts }
}

pub spec fn Range.shifted(self, base: Base) -> Range {
  Range { low: @low * base, width: @width * base, shifts: @shifts + 1 }
}

// The same fractions, with enough digits to divide them finely.
pub spec fn Range.widened(self, base: Base) -> Range {
  decreases unit(base) + 1 - @width

  claim result.shifts > @shifts or result == self
  claim if @is_valid(base) { result.is_valid(base) and result.width > unit(base) }

  if 1 <= @width <= unit(base) { @shifted(base).widened(base) } else { self }
}

pub spec fn range_after(choices: [Interval], base: Base) -> Range {
  decreases choices.size

  claim result.is_valid(base) and result.width > unit(base)

  last = choices.last() else return Range { low: 0, width: unit(base) * base, shifts: 0 }
  before = range_after(choices[..choices.size - 1], base)
  proof narrowing_stays_inside(before, last)
  before.narrowed(last).widened(base)
}

pub proof fn narrowing_stays_inside(range: Range, choice: Interval) {
  require range.width >= choice.total

  spec inner = range.narrowed(choice)
  claim range.low <= inner.low and inner.width >= 1
  claim inner.low + inner.width <= range.low + range.width
  claim if choice.size < choice.total { inner.width < range.width }
}

// A fraction in the range, with a digit for each shift, and one more if that's needed.
pub spec fn Range.fraction(self, base: Base) -> [u8] {
  require @is_valid(base)

  claim are_digits(result, base) and @shifts <= result.size <= @shifts + 1

  window = unit(base) * base
  (whole, rest) = (@low / window, @low % window)
  if rest + @width > window { return numeral(whole + 1, base, @shifts) }
  if rest == 0 { return numeral(whole, base, @shifts) }
  numeral(whole * base + rest.ceil_div(unit(base)), base, @shifts + 1)
}

pub spec fn without_last_zero(digits: [u8]) -> [u8] {
  if digits.last() == 0 { digits[..digits.size - 1] } else { digits }
}

// The digits that stand for a series of choices.
pub spec fn code_for(choices: [Interval], base: Base) -> [u8] {
  opaque

  claim are_digits(result, base) and result.size + 2 >= range_after(choices, base).shifts

  without_last_zero(without_last_zero(range_after(choices, base).fraction(base)))
}

// Where a code lies in the range that some choices leave, on a scale from 0 up to total.
pub spec fn point_after(choices: [Interval], code: [u8], base: Base, total: Int) -> Int {
  require 1 <= total <= 1 << 47

  range = range_after(choices, base)
  range.offset_of(code, base) / (range.width / total)
}

// Whoever has read some of a code's choices finds the next, and hasn't run past the code's end.
pub proof fn next_choice_is_found(
  taken: [Interval],
  next: Interval,
  later: [Interval],
  base: Base,
) {
  spec code = code_for(taken + [next] + later, base)
  claim next.holds(point_after(taken, code, base, next.total))
  claim range_after(taken + [next], base).shifts <= code.size + 2

  code_is_in_last_range(taken + [next] + later, base)
  ranges_nest(taken + [next], later, code, base)
  last_choice_narrows(taken, next, code, base)
  narrowing_holds_its_points(range_after(taken, base), next, code, base)
}

pub proof fn narrowing_holds_its_points(range: Range, choice: Interval, code: [u8], base: Base) {
  require range.width >= choice.total, range.offset_of(code, base) >= 0

  claim range.narrowed(choice).holds(code, base)
    == choice.holds(range.offset_of(code, base) / (range.width / choice.total))
}

pub proof fn last_choice_narrows(taken: [Interval], last: Interval, code: [u8], base: Base) {
  require are_digits(code, base)

  spec before = range_after(taken, base)
  spec after = range_after(taken + [last], base)
  claim after == before.narrowed(last).widened(base) and after.shifts >= before.shifts
  claim after.holds(code, base) == before.narrowed(last).holds(code, base)
  claim if after.holds(code, base) { before.holds(code, base) }

  narrowing_stays_inside(before, last)
  widening_keeps_fractions(before.narrowed(last), code, base)
}

proof fn ranges_nest(taken: [Interval], later: [Interval], code: [u8], base: Base) {
  require are_digits(code, base), range_after(taken + later, base).holds(code, base)
  decreases later.size

  claim range_after(taken, base).holds(code, base)
  claim range_after(taken, base).shifts <= range_after(taken + later, base).shifts

  if later.size > 0 {
    ranges_nest(taken + [later[0]], later[1..], code, base)
    last_choice_narrows(taken, later[0], code, base)
  }
}

pub proof fn shifting_keeps_fractions(range: Range, code: [u8], base: Base) {
  require are_digits(code, base), range.shifts >= 0

  claim range.shifted(base).offset_of(code, base)
    == range.offset_of(code, base) * base + Int(code.get(range.shifts + places(base)) else 0)
  claim range.shifted(base).holds(code, base) == range.holds(code, base)
}

proof fn widening_keeps_fractions(range: Range, code: [u8], base: Base) {
  require are_digits(code, base), range.shifts >= 0
  decreases unit(base) + 1 - range.width

  claim range.widened(base).holds(code, base) == range.holds(code, base)

  if 1 <= range.width <= unit(base) {
    shifting_keeps_fractions(range, code, base)
    widening_keeps_fractions(range.shifted(base), code, base)
  }
}

proof fn code_is_in_last_range(choices: [Interval], base: Base) {
  claim range_after(choices, base).holds(code_for(choices, base), base)

  spec range = range_after(choices, base)
  fraction_is_in_range(range, base)
  numerals.same_digits_same_number(
    range.fraction(base),
    code_for(choices, base),
    base,
    range.shifts + places(base),
  )
}

proof fn fraction_is_in_range(range: Range, base: Base) {
  require range.is_valid(base), range.width > unit(base)

  claim range.holds(range.fraction(base), base)

  spec window = unit(base) * base
  spec whole = range.low / window
  spec rest = range.low % window
  if rest + range.width > window {
    numeral_as_fraction(whole + 1, base, range.shifts, places(base))
  } else if rest == 0 {
    numeral_as_fraction(whole, base, range.shifts, places(base))
  } else {
    spec digit = rest.ceil_div(unit(base))
    numeral_as_fraction(whole * base + digit, base, range.shifts + 1, places(base) - 1)
  }
}

proof fn numeral_as_fraction(value: Int, base: Base, count: Int, zeros: Int) {
  require count >= 0, zeros >= 0, 0 <= value < Int(base).power(count)

  claim number(numeral(value, base, count), base, count + zeros) == value * Int(base).power(zeros)

  numerals.number_of_numeral(value, base, count)
  numerals.appending_zeros(numeral(value, base, count), base, zeros)
}
