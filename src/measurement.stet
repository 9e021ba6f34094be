// A lab result: what the lab measured, or the limit below which it can't measure.
import big { Integer }
import ./fraction { Fraction }
import ./numeral { Numeral }
import ./quantity { Quantity }
import ./span { Span }

// If `is_limit`, the result is written as `<0.1%`. Its true value is unknown, and may be anything
// from zero up to, but not including, `quantity`.
pub data Measurement { quantity: Quantity, is_limit: Bool }
  where not is_limit or can_be_limit(quantity.number)

pub const limit_sign = "<"

// No result is below zero.
pub fn can_be_limit(number: Numeral) -> Bool { not number.digits.is_zero() }

pub fn Measurement.span(self) -> Span {
  high = @quantity.value()
  if @is_limit { Span { low: Fraction.whole(Integer.from_int(0)), high } } else { Span.only(high) }
}

pub fn Measurement.text(self) -> Text {
  if @is_limit { "{limit_sign}{@quantity.text()}" } else { @quantity.text() }
}
