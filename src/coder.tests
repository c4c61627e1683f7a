import random
import ./alphabet

// Any three numbers make a choice, with a total of up to max_total.
data Draw { total_bits: Int where 0 <= it <= 36, total: u64, start: u64, size: u64 }

fn Draw.interval(self) -> Interval {
  total = (1 << @total_bits) - Int(@total % u64((1 << @total_bits) / 2 + 1))
  size = 1 + Int(@size % u64(total))
  Interval { start: Int(@start % u64(total - size + 1)), size, total }
}

fn encode(choices: [Interval], base: Base) -> List<u8> {
  var encoder = Encoder(base)
  for choice in choices { encoder.put(choice) }
  encoder.finish()
}

// Accepts the choices for as long as the code lies in each.
fn decode(code: [u8], base: Base, choices: [Interval]) -> Decoder {
  from code
  require code.all(digit => digit < base)  // As `unpack` is proved to make sure.

  var decoder = Decoder(code, base)
  for choice in choices {
    point = decoder.point(choice.total)
    if point < choice.start or point >= choice.start + choice.size { fail Unreadable {} }
    decoder.accept(choice)
  }

  decoder
}

fn check(choices: [Interval], base: Base) {
  code = encode(choices, base)
  expect code.all(digit => digit < base)
  decode(code, base, choices).finish()

  bits = choices.sum(choice => (F64(choice.total) / F64(choice.size)).log2() + 0.0004)
  expect F64(code.size) <= (bits / F64(base).log2()).ceil()
}

fn tenth(digit: Int) -> Interval { Interval { start: digit, size: 1, total: 10 } }

test "codes worked by hand, in base 10" {
  expect encode([], 10) == []
  expect encode([tenth(3), tenth(1), tenth(4)], 10) == [3, 1, 4]
  expect encode([Interval { start: 1, size: 1, total: 3 }], 10) == [4]

  // 0.499 to 0.501 is narrow, but it holds 0.5.
  expect encode([Interval { start: 499, size: 2, total: 1000 }], 10) == [5]
  expect encode([tenth(7), tenth(0), tenth(0), tenth(0)], 10) == [7, 0]
}

test "choices read back, from no more digits than their bits need" (draws: List<Draw>, base: Base) {
  check(draws.map(draw => draw.interval()), base)
}

test "a long series of choices reads back, in every base" {
  var rng = random.new(1)
  for base in 2..=alphabet.max_base {
    choices = List.filled_by(300, _ => {
      Draw {
        total_bits: rng.below(37),
        total: rng.next(),
        start: rng.next(),
        size: rng.next(),
      }.interval()
    })

    check(choices, base)
  }
}

test "a carry goes back through more digits than the window holds" {
  // Each of these keeps 0.5 in the middle of the range, while the digits written are 4999…
  middle = List.filled(40, Interval { start: 9, size: 2, total: 20 })
  expect encode(middle + [tenth(6)], 10) == [5] + List.filled(39, u8(0)) + [1]
  check(middle + [tenth(6)], 10)
  check(middle + [tenth(4)], 10)
  check(middle, 10)
}

test "no shorter code lies in the range" {
  for start in 0..200 {
    for size in 1..=min(200 - start, 30) {
      choices = [Interval { start, size, total: 200 }]
      needed = [1, 10, 100, 1000].find_where(scale => {
        (start * scale).ceil_div(200) * 200 < (start + size) * scale
      })

      expect encode(choices, 10).size == needed
    }
  }
}

test "only the code that the encoder writes is accepted" {
  choices = [Interval { start: 1, size: 1, total: 3 }]
  decode([4], 10, choices).finish()
  expect decode([5], 10, choices).finish() fails Unreadable {}
  expect decode([4, 0], 10, choices).finish() fails Unreadable {}
  expect decode([7], 10, [tenth(7), tenth(0), tenth(0), tenth(0)]) fails Unreadable {}
  expect Decoder(List.filled(30, u8(9)), 10).point(3) fails Unreadable {}
}
