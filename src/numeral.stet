// Decimal numbers as people write them, with any number of digits.
import big { Integer, Nat }
import system
import ./fraction { Fraction }

// 12.50 has the digits 1250, and two places.
pub data Numeral { digits: Nat, places: Size }

// Reads digits with an optional point among them. There's no sign, exponent or separator.
pub fn Numeral.parse(text: Str) -> Numeral? {
  (whole, after_point) = text.cut('.')
  if whole.is_empty() or after_point == "" { return none }
  decimals = after_point else ""
  digits = try Nat.parse_decimal("{whole}{decimals}", system.no_limit)
  Numeral { digits, places: decimals.size }
}

pub fn Numeral.value(self) -> Fraction {
  Fraction.quotient(@digits.to_integer(), power_of_ten(@places))
    else panic("a power of ten isn't zero")
}

pub fn Numeral.hundredths(self) -> Numeral { Numeral { digits: @digits, places: @places + 2 } }

pub spec fn Numeral.scaled_to(self, places: Int) -> Int {
  @digits.value() * big.power(10, places - @places)
}

// Counts this number in units of the given decimal place, so that 12.5 is 12500 at three places.
pub fn Numeral.units(self, places: Size) -> Integer {
  proved require places >= @places
  claim result.value() == @scaled_to(places)

  @digits.to_integer().mul(power_of_ten(places - @places))
}

pub fn Numeral.text(self) -> Text { format_units(@digits.to_integer(), @places) }

// Formats a count of the given decimal place, with all of its places.
pub fn format_units(units: Integer, places: Size) -> Text {
  sign = if units.negative { "-" } else { "" }
  digits = units.magnitude.decimal().pad_start(places + 1, '0')
  if places == 0 { return "{sign}{digits}" }
  point = digits.size - places
  "{sign}{digits[..point]}.{digits[point..]}"
}

pub fn power_of_ten(exponent: Size) -> Integer { Integer.from_int(10).pow(exponent) }
