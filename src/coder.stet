// An arithmetic coder whose digits are in any base, so that no bits are lost in a conversion.
//
// A code is a fraction: the digits 3, 1, 4 in base 10 are 0.314. Each choice narrows a range that
// starts as 0 to 1, and the code is the shortest fraction in the range that's left. Only a window
// of about 61 bits of the range is kept, and digits leave it as the range narrows.
import ./alphabet { Base }
import ./cost
import ./exact_coder { Range, code_for, places, point_after, range_after, unit, without_last_zero }
import ./numerals { are_digits, number }

// The range is always wider than 2^47, so rounding costs such a choice under 0.0004 bits.
pub const max_total = 1 << 36

const max_window = 1 << 61

// Zeros at the end of a fraction say nothing, so they're left off. But if any number could be, a
// code that had lost its end would nearly always read as some other address.
const max_dropped_zeros = 2

// A choice, whose probability is size / total.
pub data Interval { start: Int, size: Int, total: Int }
  where 0 <= start, 1 <= size <= total <= max_total, start <= total - size

pub spec fn Interval.holds(self, point: Int) -> Bool { @start <= point < @start + @size }

pub spec fn Interval.cost(self) -> Int { Int(cost.of_one_in(@total)) - Int(cost.of_one_in(@size)) }

// The digits aren't what an Encoder would write.
pub data Unreadable {}

pub type Encoder {
  pub readonly base: Base,
  digit_unit: Int,  // What a 1 in the window's first digit is worth.
  window: Int,      // base * digit_unit
  low: Int = 0,
  width: Int,  // Between choices, this is more than digit_unit and at most window.
  digits: List<u8> = [],
  pub readonly choices: ProofOnly<List<Interval>> = proof_only([]),
}
  claim @digit_unit == unit(@base) and @window == @digit_unit * @base
  claim 0 <= @low < @window and are_digits(@digits, @base)
  claim range_after(@choices, @base) == range_of(@digits, @base, @low, @width)

// The range whose bottom has these digits, and then `low` in the window.
spec fn range_of(digits: [u8], base: Base, low: Int, width: Int) -> Range {
  Range {
    low: number(digits, base, digits.size) * (unit(base) * base) + low,
    width,
    shifts: digits.size,
  }
}

pub fn Encoder.new(base: Base) -> Encoder {
  claim never panics
  claim terminates
  claim result.base == base and result.choices == []

  var window: Int = base
  spec var exponent = 1
  while window <= max_window / base {
    invariant exponent >= 1 and window == Int(base).power(exponent) and 2 <= window <= max_window
    decreases max_window - window

    window *= base
    spec exponent += 1
  }

  prove exponent == places(base) by {
    if exponent < places(base) { power_grows_with_exponent(base, exponent + 1, places(base)) }
    if exponent > places(base) { power_grows_with_exponent(base, places(base) + 1, exponent) }
  }

  proof numerals.dividing(unit(base), base, 0)
  Encoder { base, digit_unit: window / base, window, width: window }
}

pub fn Encoder.put(edit self, choice: Interval) {
  claim never panics
  claim terminates
  claim @base == old @base and @choices == old @choices + [choice]

  spec before = range_after(@choices, @base)
  spec narrowed = before.narrowed(choice)
  proof exact_coder.narrowing_stays_inside(before, choice)
  prove range_after(@choices + [choice], @base) == narrowed.widened(@base)

  step = @width / choice.total
  @low += step * choice.start
  @width = step * choice.size
  if @low >= @window {
    @low -= @window
    carry(edit @digits, @base)
  }

  while @width <= @digit_unit {
    invariant 0 <= @low < @window and @width >= 1 and are_digits(@digits, @base)
    invariant range_of(@digits, @base, @low, @width).widened(@base) == narrowed.widened(@base)
    decreases @digit_unit + 1 - @width

    proof shifting_a_digit_out(@digits, @base, @low, @width)
    @digits.push(u8(@low / @digit_unit))
    @low = @low % @digit_unit * @base
    @width *= @base
  }

  @choices = proof_only(@choices + [choice])
}

proof fn shifting_a_digit_out(digits: [u8], base: Base, low: Int, width: Int) {
  require 0 <= low < unit(base) * base

  claim 0 <= low / unit(base) < base and 0 <= low % unit(base) * base < unit(base) * base
  claim range_of(digits + [u8(low / unit(base))], base, low % unit(base) * base, width * base)
    == range_of(digits, base, low, width).shifted(base)

  numerals.appending_a_digit(digits, base, u8(low / unit(base)))
}

// Adds 1 to the digits so far. The range never reaches past 1, so one of them has room.
fn carry(edit digits: List<u8>, base: Base) {
  proved require are_digits(digits, base)
  proved require number(digits, base, digits.size) + 1 < Int(base).power(digits.size)

  claim never panics
  claim terminates
  claim digits.size == old digits.size and are_digits(digits, base)
  claim number(digits, base, digits.size) == number(old digits, base, digits.size) + 1

  spec before = digits
  proof numerals.largest_number(before, base, before.size)
  var at = digits.size - 1
  while digits[at] == base - 1 {
    invariant every i in at + 1..digits.size { before[i] == base - 1 and digits[i] == 0 }

    digits[at] = 0
    at -= 1
  }

  digits[at] += 1
  proof numerals.carrying(before, digits, base, at, digits.size)
}

pub fn Encoder.finish(take self) -> List<u8> {
  claim never panics
  claim terminates
  claim result == code_for(@choices, @base)

  spec range = range_after(@choices, @base)
  proof numerals.dividing(number(@digits, @base, @digits.size), @window, @low)
  (base, low, width, window, digit_unit) = (@base, @low, @width, @window, @digit_unit)
  var digits = take @digits
  spec written = number(digits, base, digits.size)
  prove range.low / (unit(base) * base) == written and range.low % (unit(base) * base) == low

  // The range is wider than a digit's unit, so one more digit always lands in it. If the range
  // holds either edge of the window, none is needed.
  if low + width > window {
    carry(edit digits, base)
    prove range.fraction(base) == numerals.numeral(written + 1, base, digits.size)
  } else if low > 0 {
    prove 0 <= low.ceil_div(digit_unit) < base
    proof numerals.appending_a_digit(digits, base, u8(low.ceil_div(digit_unit)))
    digits.push(u8(low.ceil_div(digit_unit)))
    prove range.fraction(base)
      == numerals.numeral(written * base + low.ceil_div(digit_unit), base, digits.size)
  }

  proof numerals.numeral_of_number(digits, base, digits.size)
  prove range.fraction(base)
    == numerals.numeral(number(digits, base, digits.size), base, digits.size)
  spec whole = digits
  for dropped in 0..max_dropped_zeros {
    invariant digits == match dropped {
      0 => whole
      1 => without_last_zero(whole)
      else => without_last_zero(without_last_zero(whole))
    }

    if digits.last() == 0 { _ = digits.pop() }
  }

  digits
}

// For each choice, call `point`, find the interval that holds the answer, and pass it to `accept`.
pub type Decoder {
  pub readonly code: [u8],
  // Makes the same choices, so it has the range, and what the code should be.
  pub readonly echo: Encoder,
  offset: Int,  // How far the code is above the bottom of the range.
  digits_read: Size,
}
  claim are_digits(@code, @echo.base)
  claim @digits_read == @echo.digits.size + places(@echo.base)
  claim @offset == range_after(@echo.choices, @echo.base).offset_of(@code, @echo.base)
  claim 0 <= @offset < @echo.width

// A limit on the choices that are left in the code, which shows that reading it comes to an end.
pub spec fn Decoder.choices_left(self) -> Int {
  (@code.size + max_dropped_zeros - @echo.digits.size) * max_window + @echo.width
}

// Whether the code lies in this choice's interval, and is long enough to hold it.
pub spec fn Decoder.is_next(self, choice: Interval) -> Bool {
  choice.holds(point_after(@echo.choices, @code, @echo.base, choice.total))
    and range_after(@echo.choices + [choice], @echo.base).shifts <= @code.size + max_dropped_zeros
}

pub fn Decoder.new(code: [u8], base: Base) -> Decoder {
  proved require are_digits(code, base)

  claim never panics
  claim terminates
  claim result.code == code and result.echo.base == base and result.echo.choices == []
  claim result.choices_left() >= 0

  echo = Encoder(base)
  var offset = 0, digits_read = 0, place = 1
  while place < echo.window {
    invariant 0 <= digits_read <= places(base) and place == Int(base).power(digits_read)
    invariant offset == number(code, base, digits_read) and 0 <= offset < place <= echo.window
    decreases places(base) - digits_read

    proof power_grows_with_exponent(base, digits_read, places(base))
    offset = offset * base + digit_at(code, digits_read)
    digits_read += 1
    place *= base
  }

  proof power_grows_with_exponent(base, digits_read, places(base))
  Decoder { code, echo, offset, digits_read }
}

// A fraction goes on with zeros after its last digit.
fn digit_at(code: [u8], at: Int) -> Int { Int(code.get(at) else 0) }

// Returns where the code lies in the range, on a scale from 0 up to total.
pub fn Decoder.point(self, total: Int) -> Int fails Unreadable {
  require 1 <= total <= max_total

  spec exact = point_after(@echo.choices, @code, @echo.base, total)
  claim never panics
  claim succeeds == (exact < total)
  claim if succeeds { result == exact and result >= 0 }

  point = @offset / (@echo.width / total)
  if point >= total { fail Unreadable {} }  // Rounding leaves a sliver that no choice has.
  point
}

pub fn Decoder.accept(edit self, choice: Interval) fails Unreadable {
  proved require choice.holds(point_after(@echo.choices, @code, @echo.base, choice.total))

  claim never panics
  claim terminates
  claim @code == old @code and @echo.base == old @echo.base
  claim @echo.choices == old @echo.choices + [choice]
  claim succeeds == (old self).is_next(choice)
  claim if succeeds { 0 <= @choices_left() <= old @choices_left() }
  claim if choice.size < choice.total { @choices_left() < old @choices_left() }

  spec base = @echo.base
  spec before = range_after(@echo.choices, base)
  proof exact_coder.narrowing_holds_its_points(before, choice, @code, base)
  proof exact_coder.last_choice_narrows(@echo.choices, choice, @code, base)
  proof exact_coder.narrowing_stays_inside(before, choice)
  spec var range = before.narrowed(choice)

  @offset -= @echo.width / choice.total * choice.start
  written = @echo.digits.size
  @echo.put(choice)
  for shifts in written..@echo.digits.size {
    invariant range.shifts == shifts and @digits_read == shifts + places(base)
    invariant range.widened(base) == range_after(@echo.choices, base)
    invariant @offset == range.offset_of(@code, base) and 0 <= @offset < range.width

    prove range.width <= unit(base) and range.widened(base) == range.shifted(base).widened(base)
    proof exact_coder.shifting_keeps_fractions(range, @code, base)
    @offset = @offset * @echo.base + digit_at(@code, @digits_read)
    @digits_read += 1
    spec range = range.shifted(base)
  }

  prove range.widened(base) == range
  if @echo.digits.size > @code.size + max_dropped_zeros { fail Unreadable {} }
}

// Many fractions lie in the last range. Accepting just one of them catches most typing mistakes,
// and costs no characters.
pub fn Decoder.finish(take self) fails Unreadable {
  claim never panics
  claim terminates
  claim succeeds == (@code == code_for(@echo.choices, @echo.base))

  if (take @echo).finish() != @code { fail Unreadable {} }
}
