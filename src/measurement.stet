// A lab result: what the lab measured, or the limit below which it can't measure.
import big { Integer }
import ./bounds { Bounds, is_at_most }
import ./fraction { Fraction, Rational }
import ./numeral { Numeral }
import ./quantity { Quantity, value_of }
import ./span { Span }

// If `is_limit`, the result is written as `<0.1%`. Its true value is unknown, and may be anything
// from zero up to, but not including, `quantity`.
pub data Measurement { quantity: Quantity, is_limit: Bool }
  where not is_limit or can_be_limit(quantity.number)

// A result as it's written before its unit, such as `13.5` or `<0.1`.
pub type Level { number: Numeral, is_limit: Bool } where not is_limit or can_be_limit(number)

pub const limit_sign = "<"

// No result is below zero.
fn can_be_limit(number: Numeral) -> Bool { not number.digits.is_zero() }

// A lot's file and a sheet are both read by this rule. Spaces may follow the `<`.
pub fn Level.parse(text: Str) -> Level? {
  is_limit = text.starts_with(limit_sign)
  digits = if is_limit { text.trim_prefix(limit_sign).trim_start() } else { text }
  number = try Numeral.parse(digits)
  if is_limit and not can_be_limit(number) { return none }
  Level { number, is_limit }
}

pub fn Level.in_unit(take self, take unit: Text) -> Measurement {
  Level { number, is_limit } = take self
  Measurement { quantity: Quantity { number, unit }, is_limit }
}

// Whether a perfect lab could have found `actual`, where this one was given.
pub spec fn Measurement.allows(self, actual: Measurement) -> Bool {
  if not @is_limit { return actual == self }
  not actual.is_limit
    and actual.quantity.unit == @quantity.unit
    and not is_at_most(value_of(@quantity), value_of(actual.quantity))
}

pub spec fn Measurement.bounds(self) -> Bounds {
  high = value_of(@quantity)
  Bounds { low: if @is_limit { Rational { top: 0, bottom: 1 } } else { high }, high }
}

pub fn Measurement.span(self) -> Span {
  claim result.value() == @bounds()

  high = @quantity.value()
  if @is_limit { Span { low: Fraction.whole(Integer.from_int(0)), high } } else { Span.only(high) }
}

pub fn Measurement.text(self) -> Text {
  claim if @is_limit { result.starts_with("<") }

  if @is_limit { "{limit_sign}{@quantity.text()}" } else { @quantity.text() }
}

pub fn is_limit_in(results: Map<Text, Measurement>, name: Str) -> Bool {
  results.get(name) is some(measured) and measured.is_limit
}

// Whether `actual` has the same results, with a true value in place of each limit.
pub spec fn could_be(results: Map<Text, Measurement>, actual: Map<Text, Measurement>) -> Bool {
  (every name, _ in actual { results.has(name) }) and every name, measured in results {
    actual.get(name) is some(other) and measured.allows(other)
  }
}
