// A code is no longer than its cost calls for. This module is only for the proofs.
import ./alphabet { Alphabet, Base }
import ./builtins { end_symbol }
import ./coder { Interval }
import ./cost
import ./exact_codec {
  choices_from, continues, cost_from, divides_from, is_code_of, pattern_of, slot_choices,
  symbol_choice,
}
import ./exact_coder { Range, code_for, range_after, unit }
import ./lexicon { slots_cost }
import ./model { Model }
import ./patterns { Slot }

// Rounding takes at most total / precision of a choice's probability. That's under 0.00039 bits for
// a symbol, and under 0.000000000002 for a slot.
const precision = 255_000_000_000_000

spec data Fraction { numerator: Int, denominator: Int }

// The probability of all the choices together, less what rounding may take.
spec fn probability(choices: [Interval]) -> Fraction {
  decreases choices.size

  claim result.numerator >= 1 and result.denominator >= 1

  last = choices.last() else return Fraction { numerator: 1, denominator: 1 }
  before = probability(choices[..choices.size - 1])
  Fraction {
    numerator: before.numerator * (last.size * (precision - last.total)),
    denominator: before.denominator * (last.total * precision),
  }
}

// With one character fewer, there would be fewer than 1 / probability codes. So a code's length is
// at most its cost in bits, rounded up to a whole character.
pub spec fn wastes_nothing(
  model: Model,
  letters: Alphabet,
  address: [u8],
  symbols: [u32],
  code: [u8],
) -> Bool {
  if not divides_from(model, address, 0, symbols) { return false }
  odds = probability(choices_from(model, address, 0, [], symbols))
  code.size == 0 or Int(letters.base()).power(code.size - 1) * odds.numerator < odds.denominator
}

pub proof fn no_character_is_wasted(
  model: Model,
  letters: Alphabet,
  address: [u8],
  symbols: [u32],
  code: [u8],
) {
  require is_code_of(model, letters, address, symbols, code)

  claim wastes_nothing(model, letters, address, symbols, code)

  if code.size > 0 {
    no_digit_is_wasted(choices_from(model, address, 0, [], symbols), letters.base())
  }
}

proof fn no_digit_is_wasted(choices: [Interval], base: Base) {
  spec size = code_for(choices, base).size
  spec odds = probability(choices)

  require size > 0

  claim Int(base).power(size - 1) * odds.numerator < odds.denominator

  spec range = range_after(choices, base)
  spec window = unit(base) * base
  spec scale = Int(base).power(range.shifts)
  range_keeps_probability(choices, base)
  if size <= range.shifts {
    power_grows_with_exponent(base, size - 1, range.shifts)
    prove scale * odds.numerator <= odds.denominator
  } else {
    mul_monotonic(range.width + 1, window, odds.denominator)
    prove scale * odds.numerator < odds.denominator
  }
}

// Whether the range's share of all fractions is at least this.
spec fn is_as_wide(range: Range, base: Base, share: Fraction) -> Bool {
  share.numerator * Int(base).power(range.shifts) * (unit(base) * base)
    <= share.denominator * range.width
}

proof fn range_keeps_probability(choices: [Interval], base: Base) {
  decreases choices.size

  claim is_as_wide(range_after(choices, base), base, probability(choices))

  if choices.last() is some(last) {
    spec earlier = choices[..choices.size - 1]
    spec range = range_after(earlier, base)
    range_keeps_probability(earlier, base)
    prove unit(base) >= precision
    rounding_takes_little(range.width, last)
    products_keep_order(
      probability(earlier).numerator * Int(base).power(range.shifts) * (unit(base) * base),
      probability(earlier).denominator,
      range.width,
      last.size * (precision - last.total),
      last.total * precision,
      range.narrowed(last).width,
    )
    widening_keeps_share(range.narrowed(last), base, probability(choices))
  }
}

proof fn rounding_takes_little(width: Int, choice: Interval) {
  require width >= precision

  spec step = width / choice.total
  claim width * (choice.size * (precision - choice.total))
    <= (choice.total * precision) * (step * choice.size)
}

proof fn products_keep_order(a: Int, b: Int, width: Int, c: Int, d: Int, narrowed: Int) {
  require a <= b * width, width * c <= d * narrowed, b >= 0, c >= 0

  claim a * c <= b * d * narrowed
}

proof fn widening_keeps_share(range: Range, base: Base, share: Fraction) {
  require is_as_wide(range, base, share), range.shifts >= 0
  decreases unit(base) + 1 - range.width

  claim is_as_wide(range.widened(base), base, share)

  if 1 <= range.width <= unit(base) {
    mul_monotonic(
      share.numerator * Int(base).power(range.shifts) * (unit(base) * base),
      share.denominator * range.width,
      base,
    )
    widening_keeps_share(range.shifted(base), base, share)
  }
}

// What the search counts for a division is the cost of the choices in its code, apart from the end,
// which costs the same for all.
pub proof fn search_counts_what_is_coded(
  model: Model,
  address: [u8],
  at: Int,
  slots: [Slot],
  symbols: [u32],
) {
  require continues(model, address, at, slots, symbols)
  decreases (symbols.size, slots.size)

  claim choices_from(model, address, at, slots, symbols).sum(choice => choice.cost())
    == slots_cost(slots)
      + cost_from(model, address, at + slots.size, symbols)
      + symbol_choice(model, address, address.size, end_symbol).cost()

  if slots.size > 0 {
    search_counts_what_is_coded(model, address, at + 1, slots[1..], symbols)
    first_slot_costs(slots)
    prove cost.of_one_in(1) == 0
    prove slot_choices(slots[0], address[at]).sum(choice => choice.cost()) == slots_cost([slots[0]])
  } else if symbols.size > 0 {
    search_counts_what_is_coded(model, address, at, pattern_of(model, symbols[0]), symbols[1..])
  }
}

proof fn first_slot_costs(slots: [Slot]) {
  require slots.size > 0
  decreases slots.size

  claim slots_cost(slots) == slots_cost([slots[0]]) + slots_cost(slots[1..])

  if slots.size > 1 { first_slot_costs(slots[..slots.size - 1]) }
}
