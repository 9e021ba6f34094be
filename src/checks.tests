import random { Rng }
import ./cases { Analysis, Comparison, Condition, Number, pick }
import ./problem { problems_from }

// The lines that a test adds begin at line 5.
fn problems_in(lines: [Str]) -> List<Text> {
  start =
    "round to 1 kg up\nresult wet in %\nresult oil in ml\ndeduct a = 1% of delivered when wet > 1%"
  problems_from("c", () => check(contract.parse("{start}\n{lines.join("\n")}")))
}

fn deduct_from(basis: Str) -> Text { "deduct b = 1% of {basis} when wet > 1%" }

test "a basis is the delivered weight or one defined above" {
  expect problems_in(["weight net = delivered - a", deduct_from(each("net", "delivered"))]) == []
}

test "any other basis is rejected" {
  expect problems_in([deduct_from("net")]) == ["c:5: the basis 'net' isn't defined"]
  expect problems_in([deduct_from("Delivered")]) == ["c:5: the basis 'Delivered' isn't defined"]
  expect problems_in([deduct_from("net"), "weight net = delivered - a"])
    == ["c:5: the basis 'net' is defined later, on line 6"]
  expect problems_in([deduct_from("a")]) == ["c:5: the basis 'a' is a deduction, not a weight"]
  expect problems_in([deduct_from("wet")]) == ["c:5: the basis 'wet' is a lab result, not a weight"]
  expect problems_in([deduct_from("payable")])
    == ["c:5: the basis 'payable' isn't known until every deduction is made"]
}

test "a weight is made from a weight and deductions above it" {
  expect problems_in([
    "weight u = u - a",
    "weight v = delivered - b",
    "weight w = delivered - delivered",
    "weight x = a",
    deduct_from("v"),
  ])
    == [
      "c:5: 'u' is defined in terms of itself",
      "c:6: 'b' is defined later, on line 9",
      "c:7: 'delivered' is a weight, not a deduction",
      "c:8: 'a' is a deduction, not a weight",
    ]
}

test "a rate and a condition name only lab results, so no second weight can slip in" {
  expect problems_in([
    "weight net = delivered - a",
    "deduct b = net / 100 of delivered when wet > 1%",
    "deduct c = 1% of net when ash > 1%",
    "deduct d = 1% of net when wet > 1% and oil < 2%",
  ])
    == [
      "c:6: 'net' is a weight, not a lab result",
      "c:7: 'ash' isn't defined",
      "c:8: 'oil' is in ml, but is compared with 2%",
    ]
}

test "a name has one meaning" {
  expect problems_in([
    "weight a = delivered",
    "weight delivered = delivered",
    "result payable in %",
  ])
    == [
      "c:5: 'a' is already defined on line 4",
      "c:6: 'delivered' is built in, and can't be defined",
      "c:7: 'payable' is built in, and can't be defined",
    ]
}

test "no deduction comes off a weight twice" {
  expect problems_in([
    "weight u = delivered - a - a",
    "weight v = delivered - a",
    "weight w = v",
    "weight x = w - a",
    "weight y = delivered - a",
  ]) == ["c:5: 'a' is subtracted twice", "c:8: 'a' was already subtracted to make 'v'"]
}

test "a cycle of weights is reported once" {
  expect problems_in(["weight u = v", "weight v = u", "weight w = v"])
    == ["c:5: 'v' is defined later, on line 6"]
}

test "a weight isn't blamed for a mistake in the one that it starts from" {
  expect problems_in(["weight u = a", "weight v = u - a"])
    == ["c:5: 'a' is a deduction, not a weight"]
}

fn problems_in_rate(rate: Str) -> List<Text> {
  problems_in(["deduct b = {rate} of delivered when wet > 1%"])
}

test "a forgotten percent sign is caught" {
  rate =
    each("wet - 12", "1% / (100 - wet)", "min((2 - oil) * 1%, 5)", "max(5, wet / 2)", "oil - 2%")
  expect problems_in_rate(rate)
    == ["c:5: the rate mixes a percentage with a plain number: is a % missing?"]
}

test "a ratio doesn't hide a forgotten percent sign" {
  expect problems_in_rate(each("oil / 100 + wet - 12", "wet + oil / 100 - 12"))
    == ["c:5: the rate mixes a percentage with a plain number: is a % missing?"]
}

test "a product doesn't hide a forgotten percent sign" {
  rate = each("min((2.0 - oil) * 5, 3%)", "min((wet - 12%) * 50%, 3)", "min(oil / 2 * 5%, 3)")
  expect problems_in_rate(rate)
    == ["c:5: the rate mixes a percentage with a plain number: is a % missing?"]
}

test "a ratio may meet a percentage or a plain number" {
  rate = each(
    "min(wet / 88%, 5%)",
    "(1 - 88% / (100% - wet)) * 100%",
    "oil / 100 + 1%",
    "(2 - oil) * 1%",
  )
  expect problems_in_rate(rate) == []
}

const plain_rate = "c:5: the rate is a plain number: is a % missing?"

test "a rate can't be a plain number" {
  expect problems_in_rate(each("0.5", "0", "oil", "(2 - oil) * 5")) == [plain_rate]
}

test "a ratio doesn't make up for a plain number beside it" {
  rate =
    each("min((wet - 12%) / 88%, 3)", "max(0, oil / 2)", "1 - oil / 2.0", "1 - 88% / (100% - wet)")
  expect problems_in_rate(rate) == [plain_rate]
}

test "a rate may be a percentage or a ratio" {
  rate = each("0%", "wet", "oil * 1%", "100% - oil / 2.0", "oil / 100", "1 / 3")
  expect problems_in_rate(rate) == []
}

// README.md gives these limits.
test "a slip that leaves a percentage isn't guessed at" {
  expect problems_in_rate(each("(wet - 12%) / 88", "min(oil / 2, 3) * 50%")) == []
}

type Sort = percentage | plain | ratio

// Writes a formula that a reader would take to be of this sort, built up in any of the ways that
// keep it so.
fn draw_formula(edit rng: Rng, sort: Sort, depth: Int) -> Text {
  if depth == 0 {
    return match sort {
      :percentage => pick(edit rng, ["wet", "5%"])
      :plain => pick(edit rng, ["oil", "5"])
      :ratio => pick(edit rng, ["(oil / 2)", "(wet / 88%)"])
    }
  }

  ways: List<(Sort, Str, Sort)> = match sort {
    :percentage => [
      (:percentage, "*", :percentage),
      (:percentage, "*", :plain),
      (:percentage, "*", :ratio),
      (:percentage, "/", :plain),
    ]
    :plain => [(:plain, "*", :plain)]
    :ratio => [
      (:ratio, "*", :plain),
      (:ratio, "*", :ratio),
      (:plain, "/", :plain),
      (:percentage, "/", :percentage),
    ]
  }

  (first, operator, second) = pick(edit rng, ways + [(sort, pick(edit rng, joiners), sort)])
  left = draw_formula(edit rng, first, rng.below(depth))
  right = draw_formula(edit rng, second, rng.below(depth))
  if operator == "*" and rng.chance(0.5) { return written(right, operator, left) }
  written(left, operator, right)
}

// The operators whose two sides have to be alike.
const joiners: List<Text> = ["+", "-", "min", "max"]

fn written(left: Str, operator: Str, right: Str) -> Text {
  if operator is "min" | "max" { return "{operator}({left}, {right})" }
  "({left} {operator} {right})"
}

test "a plain number can't meet a percentage or be the rate, however each is built" (seed: u64) {
  var rng = random.new(seed)
  for first in Sort.all {
    for second in Sort.all {
      left = draw_formula(edit rng, first, rng.below(4))
      right = draw_formula(edit rng, second, rng.below(4))
      rate = written(left, pick(edit rng, joiners), right)
      is_mixed = (first, second) is (:percentage, :plain) | (:plain, :percentage)
      mixed: List<Text> = if is_mixed {
        ["c:5: the rate mixes a percentage with a plain number: is a % missing?"]
      } else {
        []
      }

      is_plain = not is_mixed and (first == :plain or second == :plain)
      expected: List<Text> = if is_plain { [plain_rate] } else { mixed }
      expect (rate, problems_in_rate(rate)) == (rate, expected)

      // As a part of a percentage, a plain number is fine.
      expect (rate, problems_in_rate("{rate} * 1%")) == (rate, mixed)
    }
  }
}

fn problems_in_conditions(conditions: Str) -> List<Text> {
  problems_in(["deduct b = 1% of delivered when {conditions}"])
}

fn never_applies(name: Str) -> List<Text> {
  ["c:5: the clause can never apply: no value of '{name}' meets its conditions"]
}

test "a clause is rejected if, and only if, no value meets its conditions" {
  (analysis, name, unit) = each((Analysis.moisture, "wet", "%"), (Analysis.oil, "oil", "ml"))
  var all = List<Condition>()
  for (digits, places) in [(0, 0), (12, 0), (1200, 2), (12001, 3), (100, 0), (100001, 3)] {
    for comparison in Comparison.all {
      all.push(Condition { analysis, comparison, threshold: Number { digits, places } })
    }
  }

  for first in all {
    for second in all {
      text = [first, second]
        .map(it => "{name} {it.comparison.symbol} {it.threshold.with_unit(unit)}")
        .join(" and ")
      expected = if cases.can_apply([first, second]) { [] } else { never_applies(name) }
      expect (text, problems_in_conditions(text)) == (text, expected)
    }
  }
}

test "a result is from zero up, and at most 100 only if it's in %" {
  for conditions in ["wet < 0%", "wet > 100%", "wet >= 100.01%", "wet > 12% and wet <= 12%"] {
    expect problems_in_conditions(conditions) == never_applies("wet")
  }

  for conditions in [
    "wet <= 0%",
    "wet >= 100%",
    "wet <= 120%",
    "wet >= 12% and wet <= 12%",
    "wet > 12% and wet < 12.000000000000000000000001%",
    "oil > 120 ml",
  ] {
    expect problems_in_conditions(conditions) == []
  }
}

test "each result's conditions are taken together, and apart from the others'" {
  expect problems_in_conditions("wet > 14% and oil < 0.1 ml") == []
  expect problems_in_conditions("oil > 2 ml and wet > 1% and oil > 1 ml and oil <= 2 ml")
    == never_applies("oil")
}

test "a threshold in the wrong unit is reported as that" {
  expect problems_in_conditions("oil > 120%") == ["c:5: 'oil' is in ml, but is compared with 120%"]
}
