test "a numeral prints as it was written" {
  text = each("0", "7", "0.05", "12.50", "123456789012345678901234567890.000000000000000000001")
  expect Numeral.parse(text)?.text() == text
}

test "only plain decimals are numerals" {
  expect Numeral.parse(each("", ".", ".5", "5.", "1.2.3", "-1", "+1", "1e3", "1,000", " 1")) is none
}

test "a numeral has its exact value" {
  number = Numeral.parse("12.50") else panic("that's a numeral")
  expect number.units(3).to_int() == 12500
  expect number.value().plus(number.value()).compare(Fraction.whole(Integer.from_int(25))) == 0
}

test "formatted units read back the same" (units: u32, places: u8) {
  count = Integer.from_int(units)
  expect Numeral.parse(format_units(count, places)) == Numeral { digits: count.magnitude, places }
}

expect format_units(Integer.from_int(-5), 2) == "-0.05"
