// A number with its unit, such as a lab result or a threshold.
import big
import ./fraction { Fraction, Rational }
import ./numeral { Numeral }

// Units are only compared by their spelling, and are never converted.
pub data Quantity { number: Numeral, unit: Text }

pub const percent = "%"

// What the digits have to be divided by to give the value.
pub spec fn Quantity.divisor(self) -> Int {
  big.power(10, @number.places + if @unit == percent { 2 } else { 0 })
}

pub spec fn value_of(quantity: Quantity) -> Rational {
  Rational { top: quantity.number.digits.value(), bottom: quantity.divisor() }
}

// A percentage counts in hundredths. In any other unit, the value is the number as it's written.
pub fn Quantity.value(self) -> Fraction {
  claim result.numerator.value() == @number.digits.value()
  claim result.denominator.value() == @divisor()

  if @unit == percent { @number.hundredths().value() } else { @number.value() }
}

pub fn Quantity.text(self) -> Text {
  if @unit == percent { "{@number.text()}%" } else { "{@number.text()} {@unit}" }
}
