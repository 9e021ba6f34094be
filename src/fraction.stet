// Exact fractions of any size, so that a rate such as 1.5 / 88 loses nothing before it's applied.
import big { Integer }

// A Fraction isn't kept in lowest terms, so use `compare` and not `==`.
pub type Fraction { pub readonly numerator: Integer, pub readonly denominator: Integer }
  claim @denominator.value() > 0

// A fraction as claims see it, with numbers that have no limit.
pub spec data Rational { top: Int, bottom: Int }

pub spec fn Fraction.value(self) -> Rational {
  Rational { top: @numerator.value(), bottom: @denominator.value() }
}

pub fn Fraction.whole(take number: Integer) -> Fraction {
  Fraction { numerator: number, denominator: Integer.from_int(1) }
}

// Returns none if the divisor is zero.
pub fn Fraction.quotient(take dividend: Integer, take divisor: Integer) -> Fraction? {
  if divisor.is_zero() { return none }
  if divisor.negative {
    return Fraction { numerator: dividend.neg(), denominator: divisor.neg() }
  }

  Fraction { numerator: dividend, denominator: divisor }
}

pub fn Fraction.plus(self, other: Fraction) -> Fraction {
  Fraction {
    numerator: @numerator.mul(other.denominator).add(other.numerator.mul(@denominator)),
    denominator: @denominator.mul(other.denominator),
  }
}

pub fn Fraction.minus(self, other: Fraction) -> Fraction {
  @plus(Fraction { numerator: other.numerator.neg(), denominator: other.denominator })
}

pub fn Fraction.times(self, other: Fraction) -> Fraction {
  Fraction {
    numerator: @numerator.mul(other.numerator),
    denominator: @denominator.mul(other.denominator),
  }
}

// Returns none if `other` is zero.
pub fn Fraction.divided_by(self, other: Fraction) -> Fraction? {
  Fraction.quotient(@numerator.mul(other.denominator), @denominator.mul(other.numerator))
}

// Returns none for zero.
pub fn Fraction.inverse(self) -> Fraction? { Fraction.quotient(@denominator, @numerator) }

pub fn Fraction.least(self, other: Fraction) -> Fraction {
  if @compare(other) <= 0 { self } else { other }
}

pub fn Fraction.greatest(self, other: Fraction) -> Fraction {
  if @compare(other) >= 0 { self } else { other }
}

// Returns -1, 0 or 1, as this number is less than, equal to or greater than `other`.
pub fn Fraction.compare(self, other: Fraction) -> Int {
  @numerator.mul(other.denominator).compare(other.numerator.mul(@denominator))
}

pub fn Fraction.is_above_one(self) -> Bool { @numerator.compare(@denominator) > 0 }

// Whether `rounded` is `dividend / divisor`, rounded to a multiple of `step` as `rounding` says.
// The dividend can't be negative.
pub spec fn is_rounded(
  rounded: Int,
  dividend: Int,
  divisor: Int,
  step: Int,
  rounding: Round,
) -> Bool {
  // Both of these are multiplied by the divisor, to keep them whole.
  excess = rounded * divisor - dividend
  gap = step * divisor
  step > 0 and rounded % step == 0 and match rounding {
    :up | :ceiling => 0 <= excess < gap
    :down | :floor => -gap < excess <= 0
    :half_up => -gap < 2 * excess <= gap
    :half_down => -gap <= 2 * excess < gap
    :half_even => -gap <= 2 * excess <= gap and (-gap < 2 * excess < gap or rounded / step % 2 == 0)
  }
}

pub proof fn negative_is_below_zero(number: Integer) {
  claim number.negative == (number.value() < 0)

  number.magnitude.equals_by_value(big.Nat.zero())
}

// No two numbers are both the right rounding.
pub proof fn rounding_is_unique(
  a: Int,
  b: Int,
  dividend: Int,
  divisor: Int,
  step: Int,
  rounding: Round,
) {
  require divisor > 0
  claim if is_rounded(a, dividend, divisor, step, rounding)
      and is_rounded(b, dividend, divisor, step, rounding) {
    a == b
  }
}

// Returns this fraction of `amount`, rounded once to a multiple of `step`.
pub fn Fraction.share_of(self, amount: Integer, step: Integer, rounding: Round) -> Integer {
  proved require step.value() > 0
  claim if @numerator.value() >= 0 and amount.value() >= 0 {
    result.value() >= 0
      and is_rounded(
        result.value(),
        @numerator.value() * amount.value(),
        @denominator.value(),
        step.value(),
        rounding,
      )
  }

  steps = @numerator.mul(amount).div_rounded(@denominator.mul(step), rounding)
    else panic("the denominator and the step are positive")
  steps.mul(step)
}
