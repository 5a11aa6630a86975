expect "{fraction(6, 4)} {fraction(-6, 3)} {fraction(0, 9)}" == "3/2 -2 0"
expect fraction(1, 3).add(fraction(1, 6)) == fraction(1, 2)
expect fraction(1, 3) != fraction(1, 2)
expect fraction(-7, 2).floor().to_int() == -4
expect fraction(3, 8).to_float() == 0.375

type Numerator = Int where -1000 <= it <= 1000
type Denominator = Int where 1 <= it <= 1000

fn expect_lowest_terms_of(actual: Fraction, numerator: Int, denominator: Int) {
  common = numerator.gcd(denominator) * denominator.sign()
  expect actual.parts().0.to_int() == numerator / common
  expect actual.parts().1.to_int() == denominator / common
}

fn expect_schoolbook_answers(a: Int, b: Int, c: Int, d: Int) {
  (left, right) = (fraction(a, b), fraction(c, d))
  expect_lowest_terms_of(left.add(right), a * d + c * b, b * d)
  expect_lowest_terms_of(left.sub(right), a * d - c * b, b * d)
  expect_lowest_terms_of(left.mul(right), a * c, b * d)
  if c != 0 { expect_lowest_terms_of(left.div(right), a * d, b * c) }
  expect left.compare(right) == (a * d - c * b).sign()
  expect left.floor().to_int() == a.floor_div(b) and left.is_whole() == (a % b == 0)
}

test "answers are in lowest terms" (a: Numerator, b: Denominator, c: Numerator, d: Denominator) {
  expect_schoolbook_answers(a, b, c, d)
}

test "answers are in lowest terms when the denominators share factors" {
  expect_schoolbook_answers(each(-5, 0, 1, 7), each(4, 6, 12), each(-7, -1, 0, 5), each(1, 8, 12))
}

test "parts can outgrow 64 bits" {
  tiny = fraction(1, Int.max_value())
  expect "{tiny.mul(tiny)}" == "1/85070591730234615847396907784232501249"
  expect fraction(Int.min_value()).div(tiny).mul(tiny) == fraction(Int.min_value())
}

// Returns a fraction near `number`, whose parts are about `words` 64-bit words long.
fn lengthened(number: Fraction, words: Int) -> Fraction {
  var nudge = fraction(1)
  for n in 0..words { nudge = nudge.mul(fraction(1, Int.max_value() - 2 * n)) }
  number.add(nudge)
}

fn expect_same_parts(actual: Fraction, numerator: Integer, denominator: Integer) {
  (top, bottom) = actual.parts()
  expect top.mul(denominator) == numerator.mul(bottom)
  expect top.magnitude.gcd(bottom.magnitude).to_u64() == 1
}

test "long fractions compare and add exactly, however near they are" {
  left = lengthened(fraction(each(-7, 0, 7), 3), each(1, 20, 220))
  right = lengthened(fraction(each(-7, 0, 7, 8), 3), each(0, 20, 21, 220))
  ((a, b), (c, d)) = (left.parts(), right.parts())
  expect left.compare(right) == a.mul(d).compare(c.mul(b))
  expect right.compare(left) == -left.compare(right)
  expect_same_parts(left.add(right), a.mul(d).add(c.mul(b)), b.mul(d))
  expect_same_parts(left.sub(right), a.mul(d).sub(c.mul(b)), b.mul(d))
}
