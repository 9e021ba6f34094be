// A number with its unit, such as a lab result or a threshold.
import ./fraction { Fraction }
import ./numeral { Numeral }

// Units are only compared by their spelling, and are never converted.
pub data Quantity { number: Numeral, unit: Text }

pub const percent = "%"

// A percentage counts in hundredths. In any other unit, the value is the number as it's written.
pub fn Quantity.value(self) -> Fraction {
  if @unit == percent { @number.hundredths().value() } else { @number.value() }
}

pub fn Quantity.text(self) -> Text {
  if @unit == percent { "{@number.text()}%" } else { "{@number.text()} {@unit}" }
}
