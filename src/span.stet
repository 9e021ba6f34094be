// Arithmetic on numbers of which only the bounds are known.
import ./bounds { Bounds }
import ./fraction { Fraction }

// Any number from `low` to `high`, both included.
pub data Span { low: Fraction, high: Fraction }

pub spec fn Span.value(self) -> Bounds { Bounds { low: @low.value(), high: @high.value() } }

pub fn Span.only(number: Fraction) -> Span { Span { low: number, high: number } }

pub fn Span.is_one_number(self) -> Bool { @low.compare(@high) == 0 }

pub fn Span.plus(self, other: Span) -> Span {
  Span { low: @low.plus(other.low), high: @high.plus(other.high) }
}

pub fn Span.minus(self, other: Span) -> Span {
  Span { low: @low.minus(other.high), high: @high.minus(other.low) }
}

pub fn Span.times(self, other: Span) -> Span {
  claim result.value() == bounds.multiplied(@value(), other.value())

  a = @scaled_by(other.low)
  b = @scaled_by(other.high)
  Span { low: a.low.least(b.low), high: a.high.greatest(b.high) }
}

fn Span.scaled_by(self, factor: Fraction) -> Span {
  claim result.value() == bounds.scaled(@value(), factor.value())

  (low, high) = (@low.times(factor), @high.times(factor))
  proof fraction.negative_is_below_zero(factor.numerator)
  if factor.numerator.negative { Span { low: high, high: low } } else { Span { low, high } }
}

// Returns none if `other` may be zero.
pub fn Span.divided_by(self, other: Span) -> Span? {
  if other.low.numerator.sign() != other.high.numerator.sign() { return none }
  @times(Span { low: try other.high.inverse(), high: try other.low.inverse() })
}

pub fn Span.least(self, other: Span) -> Span {
  Span { low: @low.least(other.low), high: @high.least(other.high) }
}

pub fn Span.greatest(self, other: Span) -> Span {
  Span { low: @low.greatest(other.low), high: @high.greatest(other.high) }
}
