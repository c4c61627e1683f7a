// An arithmetic coder whose digits are in any base, so that no bits are lost in a conversion.
//
// A code is a fraction: the digits 3, 1, 4 in base 10 are 0.314. Each choice narrows a range that
// starts as 0 to 1, and the code is the shortest fraction in the range that's left. Only a window
// of about 61 bits of the range is kept, and digits leave it as the range narrows.
import ./alphabet { Base }
import ./cost
import ./exact_coder { Range, code_for, places, range_after, unit, without_last_zero }
import ./numerals { are_digits, number }

// The range is always wider than 2^47, so rounding costs such a choice under 0.0004 bits.
pub const max_total = 1 << 36

const max_window = 1 << 61

// Zeros at the end of a fraction say nothing, so they're left off. But if any number could be, a
// code that had lost its end would nearly always read as some other address.
const max_dropped_zeros = 2

// A choice, whose probability is size / total.
pub data Interval { start: Int, size: Int, total: Int }
  where 0 <= start, 1 <= size <= total <= max_total, start <= total - size

pub spec fn Interval.holds(self, point: Int) -> Bool { @start <= point < @start + @size }

pub spec fn Interval.cost(self) -> Int { Int(cost.of_one_in(@total)) - Int(cost.of_one_in(@size)) }

// The digits aren't what an Encoder would write.
pub data Unreadable {}

pub type Encoder {
  pub readonly base: Base,
  digit_unit: Int,  // What a 1 in the window's first digit is worth.
  window: Int,      // base * digit_unit
  low: Int = 0,
  width: Int,  // Between choices, this is more than digit_unit and at most window.
  digits: List<u8> = [],
  pub readonly choices: ProofOnly<List<Interval>> = proof_only([]),
}
  claim @digit_unit == unit(@base) and @window == @digit_unit * @base
  claim 0 <= @low < @window and are_digits(@digits, @base)
  claim range_after(@choices, @base) == range_of(@digits, @base, @low, @width)

// The range whose bottom has these digits, and then `low` in the window.
spec fn range_of(digits: [u8], base: Base, low: Int, width: Int) -> Range {
  Range {
    low: number(digits, base, digits.size) * (unit(base) * base) + low,
    width,
    shifts: digits.size,
  }
}

pub fn Encoder.new(base: Base) -> Encoder {
  claim never panics
  claim terminates
  claim result.base == base and result.choices == []

  var window: Int = base
  spec var exponent = 1
  while window <= max_window / base {
    invariant exponent >= 1 and window == Int(base).power(exponent) and 2 <= window <= max_window
    decreases max_window - window

    window *= base
    spec exponent += 1
  }

  prove exponent == places(base) by {
    if exponent < places(base) { power_grows_with_exponent(base, exponent + 1, places(base)) }
    if exponent > places(base) { power_grows_with_exponent(base, places(base) + 1, exponent) }
  }

  proof numerals.dividing(unit(base), base, 0)
  Encoder { base, digit_unit: window / base, window, width: window }
}

pub fn Encoder.put(edit self, choice: Interval) {
  claim never panics
  claim terminates
  claim @base == old @base and @choices == old @choices + [choice]

  spec before = range_after(@choices, @base)
  spec narrowed = before.narrowed(choice)
  proof exact_coder.narrowing_stays_inside(before, choice)
  prove range_after(@choices + [choice], @base) == narrowed.widened(@base)

  step = @width / choice.total
  @low += step * choice.start
  @width = step * choice.size
  if @low >= @window {
    @low -= @window
    carry(edit @digits, @base)
  }

  prove range_of(@digits, @base, @low, @width) == narrowed
  while @width <= @digit_unit {
    invariant 0 <= @low < @window and @width >= 1 and are_digits(@digits, @base)
    invariant range_of(@digits, @base, @low, @width).widened(@base) == narrowed.widened(@base)
    decreases @digit_unit + 1 - @width

    proof shifting_a_digit_out(@digits, @base, @low, @width)
    @digits.push(u8(@low / @digit_unit))
    @low = @low % @digit_unit * @base
    @width *= @base
  }

  @choices = proof_only(@choices + [choice])
}

proof fn shifting_a_digit_out(digits: [u8], base: Base, low: Int, width: Int) {
  require 0 <= low < unit(base) * base

  claim 0 <= low / unit(base) < base and 0 <= low % unit(base) * base < unit(base) * base
  claim range_of(digits + [u8(low / unit(base))], base, low % unit(base) * base, width * base)
    == range_of(digits, base, low, width).shifted(base)

  numerals.appending_a_digit(digits, base, u8(low / unit(base)))
}

// Adds 1 to the digits so far. The range never reaches past 1, so one of them has room.
fn carry(edit digits: List<u8>, base: Base) {
  proved require are_digits(digits, base)
  proved require number(digits, base, digits.size) + 1 < Int(base).power(digits.size)

  claim never panics
  claim terminates
  claim digits.size == old digits.size and are_digits(digits, base)
  claim number(digits, base, digits.size) == number(old digits, base, digits.size) + 1

  spec before = digits
  proof numerals.largest_number(before, base, before.size)
  var at = digits.size - 1
  while digits[at] == base - 1 {
    invariant 0 <= at < digits.size and digits.size == before.size
    invariant every i in 0..at + 1 { digits[i] == before[i] }
    invariant every i in at + 1..digits.size { before[i] == base - 1 and digits[i] == 0 }

    digits[at] = 0
    at -= 1
  }

  digits[at] += 1
  proof numerals.carrying(before, digits, base, at, digits.size)
}

pub fn Encoder.finish(take self) -> List<u8> {
  claim never panics
  claim terminates
  claim result == code_for(@choices, @base)

  spec range = range_after(@choices, @base)
  proof numerals.dividing(number(@digits, @base, @digits.size), @window, @low)
  (base, low, width, window, digit_unit) = (@base, @low, @width, @window, @digit_unit)
  var digits = take @digits
  spec written = number(digits, base, digits.size)
  prove range.low / (unit(base) * base) == written and range.low % (unit(base) * base) == low

  // The range is wider than a digit's unit, so one more digit always lands in it. If the range
  // holds either edge of the window, none is needed.
  if low + width > window {
    carry(edit digits, base)
    prove range.fraction(base) == numerals.numeral(written + 1, base, digits.size)
  } else if low > 0 {
    prove 0 <= low.ceil_div(digit_unit) < base
    proof numerals.appending_a_digit(digits, base, u8(low.ceil_div(digit_unit)))
    digits.push(u8(low.ceil_div(digit_unit)))
    prove range.fraction(base)
      == numerals.numeral(written * base + low.ceil_div(digit_unit), base, digits.size)
  }

  proof numerals.numeral_of_number(digits, base, digits.size)
  prove range.fraction(base)
    == numerals.numeral(number(digits, base, digits.size), base, digits.size)
  prove digits == range.fraction(base)
  spec whole = digits
  for dropped in 0..max_dropped_zeros {
    invariant digits == match dropped {
      0 => whole
      1 => without_last_zero(whole)
      else => without_last_zero(without_last_zero(whole))
    }

    if digits.last() == 0 { _ = digits.pop() }
  }

  digits
}

// For each choice, call `point`, find the interval that holds the answer, and pass it to `accept`.
pub type Decoder {
  code: [u8],
  echo: Encoder,    // Makes the same choices, so it has the range, and what the code should be.
  offset: Int = 0,  // How far the code is above the bottom of the range.
  digits_read: Size = 0,
}

pub fn Decoder.new(code: [u8], base: Base) -> Decoder {
  var decoder = Decoder { code, echo: Encoder(base) }
  var place = 1
  while place < decoder.echo.window {
    decoder.read_digit()
    place *= base
  }

  decoder
}

// A fraction goes on with zeros after its last digit.
fn Decoder.read_digit(edit self) {
  @offset = @offset * @echo.base + Int(@code.get(@digits_read) else 0)
  @digits_read += 1
}

// Returns where the code lies in the range, on a scale from 0 up to total.
pub fn Decoder.point(self, total: Int) -> Int fails Unreadable {
  require 1 <= total <= max_total

  point = @offset / (@echo.width / total)
  if point >= total { fail Unreadable {} }  // Rounding leaves a sliver that no choice has.
  point
}

pub fn Decoder.accept(edit self, choice: Interval) fails Unreadable {
  @offset -= @echo.width / choice.total * choice.start
  written = @echo.digits.size
  @echo.put(choice)
  if @echo.digits.size > @code.size + max_dropped_zeros { fail Unreadable {} }
  for _ in written..@echo.digits.size { @read_digit() }
}

// Many fractions lie in the last range. Accepting just one of them catches most typing mistakes,
// and costs no characters.
pub fn Decoder.finish(take self) fails Unreadable {
  if (take @echo).finish() != @code { fail Unreadable {} }
}
