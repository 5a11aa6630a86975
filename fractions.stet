// Exact fractions of any size.
//
// The parts are big integers because a time is a sum over all the tempos before it. Its
// denominator outgrows 64 bits after a dozen or so, which is one short accelerando.

pub module

part lemmas/arithmetic

import big { Integer, power }

// Every public function here returns a Fraction in lowest terms.
pub type Fraction { numerator: Integer, denominator: Integer }
  claim @denominator.value() > 0

Fraction is Equal {
  fn equals(self, other: Self) -> Bool {
    claim result == (order(self, other) == 0)

    // With `compare` here, an importer couldn't prove a claim that uses `==` (test/own_claim.sh).
    compare_in_full(self, other) == 0
  }
}

// Prints as "3" or "-7/2".
Fraction is Shown {
  fn text(self) -> Text {
    if @is_whole() { "{@floor()}" } else { "{@numerator}/{@denominator}" }
  }
}

pub fn fraction(numerator: Int, denominator: Int = 1) -> Fraction {
  require denominator > 0
  claim result.top() * denominator == numerator * result.bottom()

  in_lowest_terms(Integer.from_int(numerator), Integer.from_int(denominator))
}

pub fn Fraction.from_integer(take whole: Integer) -> Fraction {
  claim result.top() == (old whole).value() and result.bottom() == 1

  Fraction { numerator: whole, denominator: Integer.from_int(1) }
}

// Returns the numerator, and the denominator, which is positive.
pub fn Fraction.parts(self) -> (Integer, Integer) { (@numerator, @denominator) }

// The denominator's length in 64-bit words, which is what the cost of arithmetic depends on.
internal fn Fraction.words(self) -> Size { @denominator.magnitude.limbs.size }

// Multiplying out costs about the product of two fractions' lengths in words. Taking their bounds
// costs what a product of 100 does, and is wasted on a near tie, so it has to promise twice that.
const long_product = 200

// Returns -1, 0 or 1, as this is less than, equal to or greater than `other`.
pub fn Fraction.compare(self, other: Fraction) -> Int {
  claim result == order(self, other)

  // Long fractions are slow to multiply out, and their leading bits nearly always settle it.
  if i128(@words()) * other.words() > long_product and @sign() > 0 and other.sign() > 0 {
    (own, others) = (@bounds(), other.bounds())
    if compare_in_full(own.high, others.low) < 0 { return -1 }
    if compare_in_full(own.low, others.high) > 0 { return 1 }
  }

  compare_in_full(self, other)
}

fn compare_in_full(a: Fraction, b: Fraction) -> Int {
  claim result == order(a, b)

  if a.denominator == b.denominator { return a.numerator.compare(b.numerator) }
  a.numerator.mul(b.denominator).compare(b.numerator.mul(a.denominator))
}

// These aren't in lowest terms, so they're only for comparing.
type Bounds { low: Fraction, high: Fraction }

// Returns short fractions that are just below and just above this one.
fn Fraction.bounds(self) -> Bounds {
  require @sign() > 0
  claim order(result.low, self) <= 0 and order(self, result.high) <= 0

  dropped = @denominator.magnitude.bit_length() - 63
  if dropped <= 0 { return Bounds { low: self, high: self } }
  (numerator, denominator) = (@numerator.shr(dropped), @denominator.shr(dropped))
  proof powers_of_two_rise(dropped, dropped + 62)
  proof rounding_bounds_ratio(
    @top(),
    @bottom(),
    numerator.value(),
    denominator.value(),
    power(2, dropped),
  )
  Bounds {
    low: Fraction { numerator, denominator: denominator.add_int(1) },
    high: Fraction { numerator: numerator.add_int(1), denominator },
  }
}

pub fn Fraction.is_less_than(self, other: Fraction) -> Bool {
  claim result == (order(self, other) < 0)

  @compare(other) < 0
}

// Returns -1, 0 or 1.
pub fn Fraction.sign(self) -> Int {
  claim result == @top().sign()

  @numerator.sign()
}

pub fn Fraction.add(self, other: Fraction) -> Fraction {
  claim is_sum(result, self, other)

  // A gcd of two long numbers is by far the slowest step. Only a factor that the denominators share
  // can cancel, so the sum is put over just that, and the rest of them is multiplied in afterward.
  shared_factor = gcd(@denominator, other.denominator)
  own_rest = divide_exactly(@denominator, shared_factor)
  other_rest = divide_exactly(other.denominator, shared_factor)
  scaled =
    in_lowest_terms(@numerator.mul(other_rest).add(other.numerator.mul(own_rest)), shared_factor)
  Fraction {
    numerator: scaled.numerator,
    denominator: scaled.denominator.mul(own_rest).mul(other_rest),
  }
}

pub fn Fraction.sub(self, other: Fraction) -> Fraction {
  claim is_sum(self, result, other)

  @add(Fraction { numerator: other.numerator.neg(), denominator: other.denominator })
}

pub fn Fraction.mul(self, other: Fraction) -> Fraction {
  claim is_product(result, self, other)

  common = gcd(@numerator, other.denominator).mul(gcd(other.numerator, @denominator))
  canceled(@numerator.mul(other.numerator), @denominator.mul(other.denominator), common)
}

pub fn Fraction.div(self, divisor: Fraction) -> Fraction {
  require divisor.sign() != 0
  claim is_product(self, result, divisor)

  @mul(Fraction {
    numerator: divisor.denominator.mul_int(divisor.sign()),
    denominator: divisor.numerator.abs(),
  })
}

// Returns the greatest whole number that isn't above this one.
pub fn Fraction.floor(self) -> Integer {
  claim result.value() * @bottom() <= @top() < (result.value() + 1) * @bottom()

  divide(@numerator, @denominator).quotient
}

pub fn Fraction.is_whole(self) -> Bool {
  claim result == is_integer(self)

  divide(@numerator, @denominator).remainder.is_zero()
}

// Returns the nearest float, or none if that would be infinite.
pub fn Fraction.to_float(self) -> F64? { @numerator.divide_to_float(@denominator) }

fn in_lowest_terms(take numerator: Integer, take denominator: Integer) -> Fraction {
  require denominator.sign() > 0
  claim result.top() * (old denominator).value() == (old numerator).value() * result.bottom()

  common = gcd(numerator, denominator)
  canceled(numerator, denominator, common)
}

// Divides both parts by a factor that they have in common.
fn canceled(take numerator: Integer, take denominator: Integer, common: Integer) -> Fraction {
  require denominator.sign() > 0, common.sign() >= 0
  claim result.top() * (old denominator).value() == (old numerator).value() * result.bottom()

  if is_one(common) { return Fraction { numerator, denominator } }
  Fraction {
    numerator: divide_exactly(numerator, common),
    denominator: divide_exactly(denominator, common),
  }
}

// Dividing a long number takes time even if it's by 1, so this and `divide_exactly` skip that.
fn gcd(a: Integer, b: Integer) -> Integer {
  claim result.value() >= 0

  if is_one(a) or is_one(b) {
    Integer.from_int(1)
  } else {
    a.magnitude.gcd(b.magnitude).to_integer()
  }
}

fn is_one(number: Integer) -> Bool { number.to_int() == 1 }

// The library's gcd isn't proved, so its answer is checked here.
fn divide_exactly(number: Integer, factor: Integer) -> Integer {
  claim result.value() * factor.value() == number.value()

  if is_one(factor) { return number }
  division = divide(number, factor)
  if not division.remainder.is_zero() { panic("a common factor leaves no remainder") }
  division.quotient
}

fn divide(number: Integer, divisor: Integer) -> big.Division {
  number.div_rem_floor(divisor) else panic("a denominator and its factors aren't zero")
}

// The claims are written in these terms, which are never compiled.

pub spec fn Fraction.top(self) -> Int { @numerator.value() }

pub spec fn Fraction.bottom(self) -> Int { @denominator.value() }

// -1, 0 or 1, as a is less than, equal to or greater than b.
pub spec fn order(a: Fraction, b: Fraction) -> Int {
  opaque

  claim -1 <= result <= 1

  (a.top() * b.bottom() - b.top() * a.bottom()).sign()
}

pub spec fn is_sum(sum: Fraction, a: Fraction, b: Fraction) -> Bool {
  opaque

  sum.top() * (a.bottom() * b.bottom())
    == (a.top() * b.bottom() + b.top() * a.bottom()) * sum.bottom()
}

pub spec fn is_product(product: Fraction, a: Fraction, b: Fraction) -> Bool {
  opaque

  product.top() * (a.bottom() * b.bottom()) == a.top() * b.top() * product.bottom()
}

pub spec fn is_integer(a: Fraction) -> Bool {
  opaque

  a.top().floor_mod(a.bottom()) == 0
}

pub spec fn equals_int(a: Fraction, whole: Int) -> Bool {
  opaque

  a.top() == whole * a.bottom()
}
