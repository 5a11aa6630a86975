// Ways for the programs in this folder to check their answers, since `expect` is only for tests.

import timeline/fractions { Fraction, fraction }

pub fn check(is_true: Bool, what: Str) {
  if not is_true { panic("it isn't true that {what}") }
}

// Rounds to the nearest millionth.
pub fn millionths(number: Fraction) -> Int? {
  number.mul(fraction(1_000_000)).add(fraction(1, 2)).floor().to_int()
}
