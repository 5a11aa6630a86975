// Exact fractions of any size.
//
// The parts are big integers because a time is a sum over all the tempos before it. Its
// denominator outgrows 64 bits after a dozen or so, which is one short accelerando.

pub module

part lemmas/arithmetic

import big { Integer, Nat }

// Every function here returns a Fraction in lowest terms.
pub type Fraction { numerator: Integer, denominator: Integer }
  claim @denominator.value() > 0

Fraction is Equal {
  fn equals(self, other: Self) -> Bool {
    claim result == (order(self, other) == 0)

    @compare(other) == 0
  }
}

// Prints as "3" or "-7/2".
Fraction is Shown {
  fn text(self) -> Text {
    if @is_whole() { "{@floor()}" } else { "{@numerator}/{@denominator}" }
  }
}

pub fn fraction(numerator: Int, denominator: Int = 1) -> Fraction {
  require denominator > 0
  claim result.top() * denominator == numerator * result.bottom()

  in_lowest_terms(Integer.from_int(numerator), Integer.from_int(denominator))
}

pub fn Fraction.from_integer(take whole: Integer) -> Fraction {
  claim result.top() == (old whole).value() and result.bottom() == 1

  Fraction { numerator: whole, denominator: Integer.from_int(1) }
}

// Returns the numerator, and the denominator, which is positive.
pub fn Fraction.parts(self) -> (Integer, Integer) { (@numerator, @denominator) }

// Returns -1, 0 or 1, as this is less than, equal to or greater than `other`.
pub fn Fraction.compare(self, other: Fraction) -> Int {
  claim result == order(self, other)

  if @denominator == other.denominator { return @numerator.compare(other.numerator) }
  @numerator.mul(other.denominator).compare(other.numerator.mul(@denominator))
}

pub fn Fraction.is_less_than(self, other: Fraction) -> Bool {
  claim result == (order(self, other) < 0)

  @compare(other) < 0
}

// Returns -1, 0 or 1.
pub fn Fraction.sign(self) -> Int {
  claim result == @top().sign()

  @numerator.sign()
}

pub fn Fraction.add(self, other: Fraction) -> Fraction {
  claim is_sum(result, self, other)

  numerator = @numerator.mul(other.denominator).add(other.numerator.mul(@denominator))

  // Whatever cancels divides the square of what the denominators share. That's small if either of
  // them is, so this is much faster than a gcd of the sum's own two parts.
  shared_factor = gcd(@denominator, other.denominator)
  common = numerator.magnitude.gcd(shared_factor.mul(shared_factor))
  canceled(numerator, @denominator.mul(other.denominator), common)
}

pub fn Fraction.sub(self, other: Fraction) -> Fraction {
  claim is_sum(self, result, other)

  @add(Fraction { numerator: other.numerator.neg(), denominator: other.denominator })
}

pub fn Fraction.mul(self, other: Fraction) -> Fraction {
  claim is_product(result, self, other)

  common = gcd(@numerator, other.denominator).mul(gcd(other.numerator, @denominator))
  canceled(@numerator.mul(other.numerator), @denominator.mul(other.denominator), common)
}

pub fn Fraction.div(self, divisor: Fraction) -> Fraction {
  require divisor.sign() != 0
  claim is_product(self, result, divisor)

  @mul(Fraction {
    numerator: divisor.denominator.mul_int(divisor.sign()),
    denominator: divisor.numerator.abs(),
  })
}

// Returns the greatest whole number that isn't above this one.
pub fn Fraction.floor(self) -> Integer {
  claim result.value() * @bottom() <= @top() < (result.value() + 1) * @bottom()

  divide(@numerator, @denominator).quotient
}

pub fn Fraction.is_whole(self) -> Bool {
  claim result == is_integer(self)

  divide(@numerator, @denominator).remainder.is_zero()
}

// Returns the nearest float, or none if that would be infinite.
pub fn Fraction.to_float(self) -> F64? { @numerator.divide_to_float(@denominator) }

fn in_lowest_terms(take numerator: Integer, take denominator: Integer) -> Fraction {
  require denominator.sign() > 0
  claim result.top() * (old denominator).value() == (old numerator).value() * result.bottom()

  common = gcd(numerator, denominator)
  canceled(numerator, denominator, common)
}

// Divides both parts by a factor that they have in common.
fn canceled(take numerator: Integer, take denominator: Integer, take common: Nat) -> Fraction {
  require denominator.sign() > 0
  claim result.top() * (old denominator).value() == (old numerator).value() * result.bottom()

  if common.to_u64() == 1 { return Fraction { numerator, denominator } }
  factor = common.to_integer()
  Fraction {
    numerator: divide_exactly(numerator, factor),
    denominator: divide_exactly(denominator, factor),
  }
}

fn gcd(a: Integer, b: Integer) -> Nat { a.magnitude.gcd(b.magnitude) }

// The library's gcd isn't proved, so its answer is checked here.
fn divide_exactly(number: Integer, factor: Integer) -> Integer {
  claim result.value() * factor.value() == number.value()

  division = divide(number, factor)
  if not division.remainder.is_zero() { panic("a common factor leaves no remainder") }
  division.quotient
}

fn divide(number: Integer, divisor: Integer) -> big.Division {
  number.div_rem_floor(divisor) else panic("a denominator and its factors aren't zero")
}

// The claims are written in these terms, which are never compiled.

pub spec fn Fraction.top(self) -> Int { @numerator.value() }

pub spec fn Fraction.bottom(self) -> Int { @denominator.value() }

// -1, 0 or 1, as a is less than, equal to or greater than b.
pub spec fn order(a: Fraction, b: Fraction) -> Int {
  opaque

  claim -1 <= result <= 1

  (a.top() * b.bottom() - b.top() * a.bottom()).sign()
}

pub spec fn is_sum(sum: Fraction, a: Fraction, b: Fraction) -> Bool {
  opaque

  sum.top() * (a.bottom() * b.bottom())
    == (a.top() * b.bottom() + b.top() * a.bottom()) * sum.bottom()
}

pub spec fn is_product(product: Fraction, a: Fraction, b: Fraction) -> Bool {
  opaque

  product.top() * (a.bottom() * b.bottom()) == a.top() * b.top() * product.bottom()
}

pub spec fn is_integer(a: Fraction) -> Bool {
  opaque

  a.top().floor_mod(a.bottom()) == 0
}

pub spec fn equals_int(a: Fraction, whole: Int) -> Bool {
  opaque

  a.top() == whole * a.bottom()
}
