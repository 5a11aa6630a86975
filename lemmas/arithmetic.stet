// The laws of order that the other modules' proofs use, so that none of them has to multiply out.

part of fractions

pub proof fn order_reverses(a: Fraction, b: Fraction) {
  about order(a, b)
  claim order(a, b) == -order(b, a)
}

pub proof fn order_is_transitive(a: Fraction, b: Fraction, c: Fraction) {
  about order(a, b), order(b, c)
  claim if order(a, b) <= 0 and order(b, c) <= 0 { order(a, c) == min(order(a, b), order(b, c)) }
}

pub proof fn order_follows_signs(a: Fraction, b: Fraction) {
  claim if a.top() <= 0 <= b.top() { order(a, b) == (a.top() - b.top()).sign() }
}

pub proof fn adding_keeps_order(
  a: Fraction,
  b: Fraction,
  step: Fraction,
  x: Fraction,
  y: Fraction,
) {
  about is_sum(x, a, step), is_sum(y, b, step)

  require is_sum(x, a, step), is_sum(y, b, step)

  claim order(x, y) == order(a, b)

  (left, right) = (a.bottom() * b.bottom() * step.bottom(), x.bottom() * y.bottom() * step.bottom())

  // This is spelled out because an importer's proof has no saved search to go on.
  prove gap(x, y) * left == gap(a, b) * right by {
    prove x.top() * y.bottom() * left
      == (a.top() * step.bottom() + step.top() * a.bottom()) * x.bottom() * y.bottom() * b.bottom()
    prove y.top() * x.bottom() * left
      == (b.top() * step.bottom() + step.top() * b.bottom()) * x.bottom() * y.bottom() * a.bottom()
  }

  scaling_keeps_sign(gap(x, y), left)   // So the left side has the sign of x - y,
  scaling_keeps_sign(gap(a, b), right)  // and the right side has that of a - b.
}

pub proof fn sum_is_past_its_start(sum: Fraction, step: Fraction, start: Fraction) {
  about is_sum(sum, step, start)
  about is_sum(sum, start, step)

  require is_sum(sum, step, start) or is_sum(sum, start, step)

  claim order(sum, start) == step.top().sign()
}

pub proof fn multiplying_keeps_sign(product: Fraction, a: Fraction, rate: Fraction) {
  about is_product(product, a, rate)

  require is_product(product, a, rate), rate.top() > 0

  claim product.top().sign() == a.top().sign()

  scaling_keeps_sign(product.top(), a.bottom() * rate.bottom())
  scaling_keeps_sign(a.top(), rate.top() * product.bottom())
}

pub proof fn whole_difference(difference: Fraction, a: Fraction, b: Fraction, x: Int, y: Int) {
  require is_sum(a, difference, b), equals_int(a, x), equals_int(b, y)
  claim equals_int(difference, x - y)

  prove (difference.top() - (x - y) * difference.bottom()) * (a.bottom() * b.bottom()) == 0
}

pub proof fn whole_numbers_agree(a: Fraction, b: Fraction, whole: Int) {
  about equals_int(a, whole), equals_int(b, whole)

  require equals_int(a, whole), equals_int(b, whole)

  claim order(a, b) == 0 and a.top().sign() == whole.sign()
}

proof fn powers_of_two_rise(low: Int, high: Int) {
  require low <= high
  decreases high - low
  claim power(2, low) <= power(2, high)

  if low < high { powers_of_two_rise(low, high - 1) }
}

// `a` and `b` are `top` and `bottom` divided by `unit`, and rounded down.
proof fn rounding_bounds_ratio(top: Int, bottom: Int, a: Int, b: Int, unit: Int) {
  require top > 0, 0 < unit <= bottom
  require a * unit <= top < (a + 1) * unit, b * unit <= bottom < (b + 1) * unit

  claim b > 0, a * bottom <= top * (b + 1), top * b <= (a + 1) * bottom
}

// The numerator of a - b.
spec fn gap(a: Fraction, b: Fraction) -> Int {
  claim result.sign() == order(a, b)

  a.top() * b.bottom() - b.top() * a.bottom()
}

proof fn scaling_keeps_sign(number: Int, factor: Int) {
  require factor > 0
  claim (number * factor).sign() == number.sign()
}
