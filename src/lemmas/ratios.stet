// Fractions that have no limit and are never reduced, and their algebra.

part of lines

pub spec data Ratio { top: Int, bottom: Int } where bottom > 0

pub spec fn exact(a: Fraction) -> Ratio { Ratio { top: a.top(), bottom: a.bottom() } }

// -1, 0 or 1, as a is less than, equal to or greater than b.
pub spec fn rank(a: Ratio, b: Ratio) -> Int {
  opaque

  claim -1 <= result <= 1

  gap(a, b).sign()
}

pub spec fn plus(a: Ratio, b: Ratio) -> Ratio {
  opaque

  Ratio { top: a.top * b.bottom + b.top * a.bottom, bottom: a.bottom * b.bottom }
}

spec fn times(a: Ratio, b: Ratio) -> Ratio {
  opaque

  Ratio { top: a.top * b.top, bottom: a.bottom * b.bottom }
}

// The numerator of a - b.
spec fn gap(a: Ratio, b: Ratio) -> Int { a.top * b.bottom - b.top * a.bottom }

pub proof fn rank_reverses(a: Ratio, b: Ratio) {
  about rank(a, b)
  claim rank(a, b) == -rank(b, a)
}

pub proof fn rank_is_transitive(a: Ratio, b: Ratio, c: Ratio) {
  about rank(a, b), rank(b, c)
  claim if rank(a, b) <= 0 and rank(b, c) <= 0 { rank(a, c) == min(rank(a, b), rank(b, c)) }

  prove gap(a, c) * b.bottom == gap(a, b) * c.bottom + gap(b, c) * a.bottom
}

pub proof fn order_is_rank(a: Fraction, b: Fraction) {
  claim order(a, b) == rank(exact(a), exact(b))
}

pub proof fn sum_is_plus(sum: Fraction, a: Fraction, b: Fraction) {
  require is_sum(sum, a, b)
  claim rank(exact(sum), plus(exact(a), exact(b))) == 0
}

proof fn product_is_times(product: Fraction, a: Fraction, b: Fraction) {
  require is_product(product, a, b)
  claim rank(exact(product), times(exact(a), exact(b))) == 0
}

pub proof fn zero_adds_nothing(a: Ratio, zero: Ratio) {
  require zero.top == 0
  claim rank(plus(a, zero), a) == 0
}

pub proof fn terms_swap(a: Ratio, b: Ratio, c: Ratio) {
  claim plus(plus(a, b), c) == plus(plus(a, c), b)
}

proof fn times_distributes(a: Ratio, b: Ratio, c: Ratio) {
  claim rank(times(plus(a, b), c), plus(times(a, c), times(b, c))) == 0
}

pub proof fn adding_keeps_rank(a: Ratio, b: Ratio, step: Ratio) {
  claim rank(plus(a, step), plus(b, step)) == rank(a, b)
}

proof fn multiplying_keeps_rank(a: Ratio, b: Ratio, rate: Ratio) {
  claim if rate.top > 0 or rank(a, b) == 0 { rank(times(a, rate), times(b, rate)) == rank(a, b) }

  prove gap(times(a, rate), times(b, rate)) == gap(a, b) * (rate.top * rate.bottom)
}

pub proof fn sums_agree(a: Ratio, same_a: Ratio, b: Ratio, same_b: Ratio) {
  require rank(a, same_a) == 0, rank(b, same_b) == 0
  claim rank(plus(a, b), plus(same_a, same_b)) == 0

  adding_keeps_rank(a, same_a, b)
  adding_keeps_rank(b, same_b, same_a)
}

proof fn products_agree(a: Ratio, same_a: Ratio, b: Ratio, same_b: Ratio) {
  require rank(a, same_a) == 0, rank(b, same_b) == 0
  claim rank(times(a, b), times(same_a, same_b)) == 0

  // One factor is replaced at a time.
  multiplying_keeps_rank(a, same_a, b)
  multiplying_keeps_rank(b, same_b, same_a)
}
