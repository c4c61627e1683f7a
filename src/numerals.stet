// Numbers of any size, written as digits in a base. This module is only for the proofs.
import ./alphabet { Base }

pub spec fn are_digits(digits: [u8], base: Base) -> Bool {
  every i in 0..digits.size { digits[i] < base }
}

// The number that the first `count` digits make. As in a fraction, zeros follow the last.
pub spec fn number(digits: [u8], base: Base, count: Int) -> Int {
  decreases count

  claim result >= 0

  if count <= 0 { return 0 }
  number(digits, base, count - 1) * base + Int(digits.get(count - 1) else 0)
}

// The last `count` digits of a number.
pub spec fn numeral(value: Int, base: Base, count: Int) -> [u8] {
  require value >= 0
  decreases count

  claim result.size == max(count, 0) and are_digits(result, base)

  if count <= 0 { return [] }
  numeral(value / base, base, count - 1) + [u8(value % base)]
}

// The exponent of the largest power of the base that's within the limit.
pub spec fn logarithm(limit: Int, base: Base) -> Int {
  require limit >= 1
  decreases limit

  claim result >= 0
  claim Int(base).power(result) <= limit < Int(base).power(result + 1)

  if limit < base { 0 } else { 1 + logarithm(limit / base, base) }
}

pub proof fn same_digits_same_number(a: [u8], b: [u8], base: Base, count: Int) {
  require every i in 0..count { (a.get(i) else 0) == (b.get(i) else 0) }
  decreases count

  claim number(a, base, count) == number(b, base, count)

  if count > 0 { same_digits_same_number(a, b, base, count - 1) }
}

pub proof fn appending_a_digit(digits: [u8], base: Base, digit: u8) {
  claim number(digits + [digit], base, digits.size + 1)
    == number(digits, base, digits.size) * base + digit
}

pub proof fn appending_zeros(digits: [u8], base: Base, zeros: Int) {
  require zeros >= 0
  decreases zeros

  claim number(digits, base, digits.size + zeros)
    == number(digits, base, digits.size) * Int(base).power(zeros)

  if zeros > 0 { appending_zeros(digits, base, zeros - 1) }
}

pub proof fn numeral_of_number(digits: [u8], base: Base, count: Int) {
  require are_digits(digits, base), 0 <= count <= digits.size
  decreases count

  claim numeral(number(digits, base, count), base, count) == digits[..count]

  if count > 0 { numeral_of_number(digits, base, count - 1) }
}

pub proof fn number_of_numeral(value: Int, base: Base, count: Int) {
  require count >= 0, 0 <= value < Int(base).power(count)
  decreases count

  claim number(numeral(value, base, count), base, count) == value

  if count > 0 {
    number_of_numeral(value / base, base, count - 1)
    appending_a_digit(numeral(value / base, base, count - 1), base, u8(value % base))
  }
}

pub proof fn dividing(whole: Int, divisor: Int, rest: Int) {
  require whole >= 0, 0 <= rest < divisor

  claim (whole * divisor + rest) / divisor == whole and (whole * divisor + rest) % divisor == rest
}

pub proof fn largest_number(digits: [u8], base: Base, count: Int) {
  require 0 <= count <= digits.size
  decreases count

  claim if every i in 0..count { digits[i] == base - 1 } {
    number(digits, base, count) + 1 == Int(base).power(count)
  }

  if count > 0 { largest_number(digits, base, count - 1) }
}

// As 1299 + 1 is 1300.
pub proof fn carrying(before: [u8], after: [u8], base: Base, at: Int, count: Int) {
  require 0 <= at < count <= before.size, after.size == before.size
  require every i in 0..at { after[i] == before[i] }
  require after[at] == before[at] + 1
  require every i in at + 1..count { before[i] == base - 1 and after[i] == 0 }
  decreases count

  claim number(after, base, count) == number(before, base, count) + 1

  if count > at + 1 { carrying(before, after, base, at, count - 1) }
}
