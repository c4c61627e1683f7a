// An arithmetic coder whose digits are in any base, so that no bits are lost in a conversion.
//
// A code is a fraction: the digits 3, 1, 4 in base 10 are 0.314. Each choice narrows a range that
// starts as 0 to 1, and the code is the shortest fraction in the range that's left. Only a window
// of about 61 bits of the range is kept, and digits leave it as the range narrows.
import ./alphabet { Base }

// The range is always wider than 2^47, so rounding costs such a choice under 0.0004 bits.
pub const max_total = 1 << 36

const max_window = 1 << 61

// Zeros at the end of a fraction say nothing, so they're left off. But if any number could be, a
// code that had lost its end would nearly always read as some other address.
const max_dropped_zeros = 2

// A choice, whose probability is size / total.
pub data Interval { start: Int, size: Int, total: Int }
  where 0 <= start, 1 <= size <= total <= max_total, start <= total - size

// The digits aren't what an Encoder would write.
pub data Unreadable {}

pub type Encoder {
  base: Base,
  digit_unit: Int,  // What a 1 in the window's first digit is worth.
  window: Int,      // base * digit_unit
  low: Int = 0,
  width: Int,  // Between choices, this is more than digit_unit and at most window.
  digits: List<u8> = [],
}

pub fn Encoder.new(base: Base) -> Encoder {
  var window: Int = base
  while window <= max_window / base { window *= base }
  Encoder { base, digit_unit: window / base, window, width: window }
}

pub fn Encoder.put(edit self, choice: Interval) {
  step = @width / choice.total
  @low += step * choice.start
  @width = step * choice.size
  if @low >= @window {
    @low -= @window
    @carry()
  }

  while @width <= @digit_unit {
    @digits.push(u8(@low / @digit_unit))
    @low = @low % @digit_unit * @base
    @width *= @base
  }
}

// Adds 1 to the digits so far. The range never reaches past 1, so one of them has room.
fn Encoder.carry(edit self) {
  var at = @digits.size - 1
  while @digits[at] == @base - 1 {
    @digits[at] = 0
    at -= 1
  }

  @digits[at] += 1
}

pub fn Encoder.finish(take self) -> List<u8> {
  // The range is wider than a digit's unit, so one more digit always lands in it. If the range
  // holds either edge of the window, none is needed.
  if @low + @width > @window {
    @carry()
  } else if @low > 0 {
    @digits.push(u8(@low.ceil_div(@digit_unit)))
  }

  for _ in 0..max_dropped_zeros {
    if @digits.last() == 0 { _ = @digits.pop() }
  }

  take @digits
}

// For each choice, call `point`, find the interval that holds the answer, and pass it to `accept`.
pub type Decoder {
  code: [u8],
  echo: Encoder,    // Makes the same choices, so it has the range, and what the code should be.
  offset: Int = 0,  // How far the code is above the bottom of the range.
  digits_read: Size = 0,
}

pub fn Decoder.new(code: [u8], base: Base) -> Decoder {
  var decoder = Decoder { code, echo: Encoder(base) }
  var place = 1
  while place < decoder.echo.window {
    decoder.read_digit()
    place *= base
  }

  decoder
}

// A fraction goes on with zeros after its last digit.
fn Decoder.read_digit(edit self) {
  @offset = @offset * @echo.base + Int(@code.get(@digits_read) else 0)
  @digits_read += 1
}

// Returns where the code lies in the range, on a scale from 0 up to total.
pub fn Decoder.point(self, total: Int) -> Int fails Unreadable {
  require 1 <= total <= max_total

  point = @offset / (@echo.width / total)
  if point >= total { fail Unreadable {} }  // Rounding leaves a sliver that no choice has.
  point
}

pub fn Decoder.accept(edit self, choice: Interval) fails Unreadable {
  @offset -= @echo.width / choice.total * choice.start
  written = @echo.digits.size
  @echo.put(choice)
  if @echo.digits.size > @code.size + max_dropped_zeros { fail Unreadable {} }
  for _ in written..@echo.digits.size { @read_digit() }
}

// Many fractions lie in the last range. Accepting just one of them catches most typing mistakes,
// and costs no characters.
pub fn Decoder.finish(take self) fails Unreadable {
  if (take @echo).finish() != @code { fail Unreadable {} }
}
