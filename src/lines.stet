// Straight lines, as the proofs about a scale see them. Nothing here is compiled.
//
// A proof can only speak of a Fraction that the code has worked out, and a scale never works out
// most of its values. So they're Ratios here, which can always be added and multiplied.

part lemmas/ratios

import ../fractions { Fraction, is_product, is_sum, order }

// A scale's value at one beat.
pub spec data Reading { beat: Fraction, value: Ratio }

pub spec fn reading(beat: Fraction, value: Fraction) -> Reading {
  Reading { beat, value: exact(value) }
}

pub spec fn Reading.shifted(self, shift: Fraction) -> Reading {
  Reading { beat: @beat, value: plus(@value, exact(shift)) }
}

pub spec fn Reading.is_same(self, other: Reading) -> Bool {
  order(@beat, other.beat) == 0 and rank(@value, other.value) == 0
}

// b.value - a.value == (b.beat - a.beat) * rate
pub spec fn are_in_line(a: Reading, b: Reading, rate: Fraction) -> Bool {
  opaque

  rank(plus(a.value, b.scaled_beat(rate)), plus(b.value, a.scaled_beat(rate))) == 0
}

spec fn Reading.scaled_beat(self, rate: Fraction) -> Ratio { times(exact(@beat), exact(rate)) }

pub proof fn same_readings_are_in_line(a: Reading, b: Reading, rate: Fraction) {
  require a.is_same(b)
  claim are_in_line(a, b, rate)

  products_agree(exact(a.beat), exact(b.beat), exact(rate), exact(rate))
  sums_agree(a.value, b.value, b.scaled_beat(rate), a.scaled_beat(rate))
}

pub proof fn line_is_transitive(a: Reading, b: Reading, c: Reading, rate: Fraction) {
  require are_in_line(a, b, rate), are_in_line(b, c, rate)
  claim are_in_line(a, c, rate)

  (x, y, z) = (a.scaled_beat(rate), b.scaled_beat(rate), c.scaled_beat(rate))
  adding_keeps_rank(plus(a.value, y), plus(b.value, x), z)
  adding_keeps_rank(plus(b.value, z), plus(c.value, y), x)
  terms_swap(a.value, y, z)
  terms_swap(c.value, y, x)
  adding_keeps_rank(plus(a.value, z), plus(c.value, x), y)
}

pub proof fn line_keeps_order(a: Reading, b: Reading, rate: Fraction) {
  require are_in_line(a, b, rate), rate.top() > 0
  claim order(a.beat, b.beat) == rank(a.value, b.value)

  (x, y) = (a.scaled_beat(rate), b.scaled_beat(rate))
  order_is_rank(a.beat, b.beat)
  multiplying_keeps_rank(exact(a.beat), exact(b.beat), exact(rate))
  adding_keeps_rank(x, y, a.value)
  adding_keeps_rank(a.value, b.value, x)
}

pub proof fn shifting_keeps_line(a: Reading, b: Reading, rate: Fraction, shift: Fraction) {
  claim are_in_line(a.shifted(shift), b.shifted(shift), rate) == are_in_line(a, b, rate)

  (x, y) = (a.scaled_beat(rate), b.scaled_beat(rate))

  // The shift can be moved to the end of each side, where it cancels.
  terms_swap(a.value, exact(shift), y)
  terms_swap(b.value, exact(shift), x)
  adding_keeps_rank(plus(a.value, y), plus(b.value, x), exact(shift))
}

pub proof fn equal_rate_keeps_line(a: Reading, b: Reading, rate: Fraction, same: Fraction) {
  require are_in_line(a, b, rate), order(rate, same) == 0
  claim are_in_line(a, b, same)

  products_agree(exact(a.beat), exact(a.beat), exact(rate), exact(same))
  products_agree(exact(b.beat), exact(b.beat), exact(rate), exact(same))
  sums_agree(a.value, a.value, b.scaled_beat(rate), b.scaled_beat(same))
  sums_agree(b.value, b.value, a.scaled_beat(rate), a.scaled_beat(same))
}

// This is how the code finds a reading that's in line with another.
pub proof fn gain_keeps_line(
  a: Reading,
  b: Reading,
  rate: Fraction,
  elapsed: Fraction,
  gain: Fraction,
) {
  require is_sum(b.beat, elapsed, a.beat), is_product(gain, elapsed, rate)
  require rank(b.value, plus(a.value, exact(gain))) == 0

  claim are_in_line(a, b, rate)

  (x, y) = (a.scaled_beat(rate), b.scaled_beat(rate))
  sum_is_plus(b.beat, elapsed, a.beat)
  product_is_times(gain, elapsed, rate)
  products_agree(exact(b.beat), plus(exact(elapsed), exact(a.beat)), exact(rate), exact(rate))
  times_distributes(exact(elapsed), exact(a.beat), exact(rate))
  adding_keeps_rank(exact(gain), times(exact(elapsed), exact(rate)), x)

  adding_keeps_rank(y, plus(exact(gain), x), a.value)
  terms_swap(exact(gain), x, a.value)
  adding_keeps_rank(b.value, plus(a.value, exact(gain)), x)
}
