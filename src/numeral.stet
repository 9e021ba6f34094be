// Decimal numbers as people write them, with any number of digits.
import big { Integer, Nat }
import system
import ./fraction { Fraction }

// 12.50 has the digits 1250, and two places.
pub data Numeral { digits: Nat, places: Size }

// The number that a reader sees in `text`, as a count of its last decimal place. It's none unless
// the text is a plain decimal with just this many places.
pub spec fn units_in(text: [u8], places: Int) -> Int? {
  (whole, after_point) = text.cut('.')
  decimals = after_point else []
  digits = whole + decimals
  is_plain = whole.size > 0 and (after_point is none or decimals.size > 0) and are_digits(digits)
  if is_plain and decimals.size == places { value_of_digits(digits, 10) } else { none }
}

spec fn are_digits(text: [u8]) -> Bool {
  every byte in text { '0' <= byte <= '9' }
}

// Reads digits with an optional point among them. There's no sign, exponent or separator.
pub fn Numeral.parse(text: Str) -> Numeral? {
  claim if result is some(number) { units_in(text, number.places) == number.digits.value() }

  (whole, after_point) = text.cut('.')
  if whole.is_empty() or after_point == "" { return none }
  decimals = after_point else ""
  digits = try Nat.parse_decimal("{whole}{decimals}", system.no_limit)
  Numeral { digits, places: decimals.size }
}

pub fn Numeral.value(self) -> Fraction {
  Fraction.quotient(@digits.to_integer(), power_of_ten(@places))
    else panic("a power of ten isn't zero")
}

pub fn Numeral.hundredths(self) -> Numeral { Numeral { digits: @digits, places: @places + 2 } }

pub spec fn Numeral.scaled_to(self, places: Int) -> Int {
  @digits.value() * big.power(10, places - @places)
}

// Counts this number in units of the given decimal place, so that 12.5 is 12500 at three places.
pub fn Numeral.units(self, places: Size) -> Integer {
  proved require places >= @places
  claim result.value() == @scaled_to(places)

  @digits.to_integer().mul(power_of_ten(places - @places))
}

pub fn Numeral.text(self) -> Text { format_units(@digits.to_integer(), @places) }

// Formats a count of the given decimal place, with all of its places.
pub fn format_units(units: Integer, places: Size) -> Text {
  claim if units.value() >= 0 { units_in(result, places) == units.value() }

  sign = if units.negative { "-" } else { "" }
  digits = units.magnitude.decimal().pad_start(places + 1, '0')
  proof fraction.negative_is_below_zero(units)
  proof padded_reads_back(units.magnitude.value(), places + 1)
  if places == 0 { return "{sign}{digits}" }
  point = digits.size - places
  "{sign}{digits[..point]}.{digits[point..]}"
}

pub fn power_of_ten(exponent: Size) -> Integer { Integer.from_int(10).pow(exponent) }

proof fn padded_reads_back(number: Int, width: Int) {
  require number >= 0

  spec padded = decimal(number).pad_start(width, '0')
  claim are_digits(padded) and value_of_digits(padded, 10) == number
}
