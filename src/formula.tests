import scan
import ./lot

fn formula(text: Str) -> Formula {
  var input = scan.new(text)
  found = read(edit input)
  expect input.is_at_end()
  found
}

fn value(text: Str) -> Fraction {
  formula(text).evaluate(lot.parse("delivered = 1 kg\nmoisture = 13.5%\nminor = 2 ppm").results)
}

test "formulas follow the usual rules of arithmetic" {
  for (text, expected) in [
    ("1 + 2 * 3", "7"),
    ("(1 + 2) * 3", "9"),
    ("10 - 3 - 2", "5"),
    ("12 / 3 / 2", "2"),
    ("1 / 3 * 3", "1"),
    ("0.1 + 0.2", "0.3"),
    ("1.5 %", "0.015"),
    ("moisture - 12%", "0.015"),
    ("minor * 2", "4"),
    ("min(1, 2) + max(10, 20)", "21"),
    ("min(2.5, 1) + max(20, 10)", "21"),
  ] {
    expect value(text).compare(value(expected)) == 0
  }
}

test "a formula has no value without its results, even if they wouldn't matter" {
  expect value("0 * ash") fails Undefined.missing_result("ash")
  expect formula("ash * min(1, moisture)").result_names() == ["ash", "moisture"]
}

expect value("1 / (moisture - 13.5%)") fails Undefined.division_by_zero

test "a malformed formula is refused" {
  expect formula(
    each("", "1 +", "(1", "-1", "1,5", "min(1)", "min(1,5)", "min 1", "of")
  ) fails Mistake { .. }
}

test "a formula may be long, but its nesting is limited" {
  expect value("1" + " + 1".repeat(50_000)).compare(value("50001")) == 0
  expect value("(".repeat(200) + "1" + ")".repeat(200)).compare(value("1")) == 0
  expect formula("(".repeat(201) + "1" + ")".repeat(201)) fails Mistake {
    message: "parentheses are nested more than 200 deep",
  }
}

fn with_limits() -> Map<Text, Measurement> {
  lot.parse("delivered = 1 kg\noil = <0.5 ml\nash = <2 g\nwet = 3 g").results
}

test "a formula is bounded by the least and the most that its results allow" {
  for (text, low, high) in [
    ("oil + ash + wet", "3", "5.5"),
    ("oil - ash", "0 - 2", "0.5"),
    ("(oil - 1) * (ash - 0.5)", "0 - 1.5", "0.5"),
    ("(oil + 1) / (ash + 1)", "1 / 3", "1.5"),
    ("(oil + 1) / (ash - 4)", "0 - 0.75", "0 - 0.25"),
    ("min(oil + 1, ash)", "0", "1.5"),
    ("max(oil + 1, ash)", "1", "2"),
  ] {
    span = formula(text).span(with_limits()) else panic("{text} has bounds")
    expect (text, span.low.compare(value(low)), span.high.compare(value(high))) == (text, 0, 0)
  }
}

test "a formula is fixed if the results below a limit make no difference to it" {
  text = each("wet", "0 * oil", "min(2 - oil, 1.5)", "max(ash - 2, 0) / (1 - oil)", "max(ash, wet)")
  expect formula(text).is_fixed(with_limits())
}

test "it isn't if they may change it, even between the ends, or make it divide by zero" {
  text = each("oil", "min(2 - oil, 1.51)", "ash * (2 - ash)", "min(1 / oil, 1)", "0 / (ash - 1)")
  expect not formula(text).is_fixed(with_limits())
}
