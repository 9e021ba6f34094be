// Exact fractions of any size, so that a rate such as 1.5 / 88 loses nothing before it's applied.
import big { Integer }

// A Fraction isn't kept in lowest terms, so use `compare` and not `==`.
pub type Fraction { pub readonly numerator: Integer, pub readonly denominator: Integer }
  claim @denominator.value() > 0

pub fn Fraction.whole(take number: Integer) -> Fraction {
  Fraction { numerator: number, denominator: Integer.from_int(1) }
}

// Returns none if the divisor is zero.
pub fn Fraction.quotient(take dividend: Integer, take divisor: Integer) -> Fraction? {
  if divisor.is_zero() { return none }
  if divisor.negative {
    return Fraction { numerator: dividend.neg(), denominator: divisor.neg() }
  }

  Fraction { numerator: dividend, denominator: divisor }
}

pub fn Fraction.plus(self, other: Fraction) -> Fraction {
  Fraction {
    numerator: @numerator.mul(other.denominator).add(other.numerator.mul(@denominator)),
    denominator: @denominator.mul(other.denominator),
  }
}

pub fn Fraction.minus(self, other: Fraction) -> Fraction {
  @plus(Fraction { numerator: other.numerator.neg(), denominator: other.denominator })
}

pub fn Fraction.times(self, other: Fraction) -> Fraction {
  Fraction {
    numerator: @numerator.mul(other.numerator),
    denominator: @denominator.mul(other.denominator),
  }
}

// Returns none if `other` is zero.
pub fn Fraction.divided_by(self, other: Fraction) -> Fraction? {
  Fraction.quotient(@numerator.mul(other.denominator), @denominator.mul(other.numerator))
}

// Returns -1, 0 or 1, as this number is less than, equal to or greater than `other`.
pub fn Fraction.compare(self, other: Fraction) -> Int {
  @numerator.mul(other.denominator).compare(other.numerator.mul(@denominator))
}

// Returns this fraction of `amount`, rounded once to a multiple of `step`.
pub fn Fraction.share_of(self, amount: Integer, step: Integer, rounding: Round) -> Integer {
  proved require step.value() > 0

  steps = @numerator.mul(amount).div_rounded(@denominator.mul(step), rounding)
    else panic("the denominator and the step are positive")
  steps.mul(step)
}
