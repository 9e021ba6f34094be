const terms = """
  round to 1 kg up
  result stones in %
  result wet in %
  result oil in ml
  result unused in ppm
  deduct cleaning = stones of delivered when stones > 1%
  weight cleaned = delivered - cleaning
  deduct drying = 1% of cleaned when wet > 12%
  weight dried = cleaned - drying
  deduct weak = 1% / oil of dried when wet > 50%
  deduct damp = 1% of delivered when wet > 20%
  """

fn problems_with(lot_lines: [Str]) -> List<Text> {
  checked = checks.check(contract.parse(terms))
  problems(checked, lot.parse(lot_lines.join("\n"))).map(found => found.describe("c"))
}

test "results that no clause names may be missing or extra" {
  expect problems_with(["delivered = 9 kg", "stones = 0%", "wet = 0%", "oil = 2 ml", "ash = 1%"])
    == []
}

test "a missing result rejects every basis that depends on it, even under a threshold that's met" {
  expect problems_with(["delivered = 9 kg", "wet = 0%", "oil = 2 ml"]) == [
    "c:6: deduction 'cleaning' needs the lab result 'stones', which the lot doesn't give",
    "c:8: the basis 'cleaned' depends on the missing lab result 'stones'",
    "c:10: the basis 'dried' depends on the missing lab result 'stones'",
  ]
}

test "a missing result is traced through every kind of step, and no further" {
  chain = contract.parse("""
    round to 1 kg up
    result stones in %
    result wet in %
    deduct known = 1% of delivered when wet > 1%
    deduct unknown = stones of delivered when wet > 1%
    weight cleaned = delivered - known - unknown
    weight renamed = cleaned
    deduct a = 1% of renamed when wet > 1%
    weight after_a = delivered - a
    deduct b = 1% of after_a when wet > 1%
    weight apart = delivered - known
    deduct c = 1% of apart when wet > 1%
    """)
  expect problems(checks.check(chain), lot.parse("delivered = 9 kg\nwet = 2%"))
      .map(found => found.describe("c"))
    == [
      "c:5: deduction 'unknown' needs the lab result 'stones', which the lot doesn't give",
      "c:8: the basis 'renamed' depends on the missing lab result 'stones'",
      "c:10: the basis 'after_a' depends on the missing lab result 'stones'",
    ]
}

test "a result is needed even if only the rate of an idle clause names it" {
  expect problems_with(["delivered = 9 kg", "stones = 0%", "wet = 0%"])
    == ["c:10: deduction 'weak' needs the lab result 'oil', which the lot doesn't give"]
}

test "the lot has to use the contract's units" {
  expect problems_with(["delivered = 9 t", "stones = 0%", "wet = 0%", "oil = 2%"]) == [
    "c: weights are in kg, but the lot's delivered weight is 9 t",
    "c:4: 'oil' is in ml, but the lot gives 2%",
  ]
}

test "a lot can't give a figure that the contract works out, whatever its value and unit" {
  (name, place) = each(("payable", "c"), ("cleaning", "c:6"), ("cleaned", "c:7"), ("damp", "c:11"))
  given = "{name} = {each("9 kg", "0 kg", "2 t", "135%")}"
  expect problems_with(["delivered = 9 kg", "stones = 0%", "wet = 0%", "oil = 2 ml", given])
    == ["{place}: '{name}' is worked out by the contract, so the lot can't give it"]
}

test "any other name that the contract doesn't declare is ignored" {
  given = "{each("gross", "Cleaned", "cleaned_2", "total")} = 9 kg"
  expect problems_with(["delivered = 9 kg", "stones = 0%", "wet = 0%", "oil = 2 ml", given]) == []
}

test "a weight that the lot gives doesn't stand in for one that can't be worked out" {
  expect problems_with(["delivered = 9 kg", "cleaned = 8 kg", "wet = 0%", "oil = 2 ml"]) == [
    "c:6: deduction 'cleaning' needs the lab result 'stones', which the lot doesn't give",
    "c:7: 'cleaned' is worked out by the contract, so the lot can't give it",
    "c:8: the basis 'cleaned' depends on the missing lab result 'stones'",
    "c:10: the basis 'dried' depends on the missing lab result 'stones'",
  ]
}

test "a result in % can't be above 100%, however slightly" {
  wet = each("135%", "101%", "100.00000000000000000001%", "1{"0".repeat(30)}%")
  expect problems_with(["delivered = 9 kg", "stones = 0%", "wet = {wet}", "oil = 2 ml"])
    == ["c:3: 'wet' can't be above 100%, but the lot gives {wet}"]
}

test "exactly 100% passes, and other units and undeclared results have no limit" {
  wet = "wet = {each("100", "100.000", "0100", "99.99999999999999999999")}%"
  expect problems_with(["delivered = 900 kg", "stones = 0%", wet, "oil = 135 ml", "ash = 135%"])
    == []
}

test "a declared result has the limit even if no clause names it" {
  unnamed = contract.parse("round to 1 kg up\nresult ash in %")
  found = problems(checks.check(unnamed), lot.parse("delivered = 9 kg\nash = 135%"))
  expect found.map(it => it.describe("c"))
    == ["c:2: 'ash' can't be above 100%, but the lot gives 135%"]
}

test "a result in the wrong unit isn't also held to 100%" {
  expect problems_with(["delivered = 9 kg", "stones = 0%", "wet = 135 ppm", "oil = 135%"]) == [
    "c:3: 'wet' is in %, but the lot gives 135 ppm",
    "c:4: 'oil' is in ml, but the lot gives 135%",
  ]
}

test "every kind of problem with a lot is reported together" {
  expect problems_with([
    "delivered = 9 t",
    "payable = 8 t",
    "stones = 101%",
    "wet = 135%",
    "unused = 1%",
    "dried = 8 t",
    "weak = 0 t",
  ])
    == [
      "c: weights are in kg, but the lot's delivered weight is 9 t",
      "c: 'payable' is worked out by the contract, so the lot can't give it",
      "c:2: 'stones' can't be above 100%, but the lot gives 101%",
      "c:3: 'wet' can't be above 100%, but the lot gives 135%",
      "c:5: 'unused' is in ppm, but the lot gives 1%",
      "c:9: 'dried' is worked out by the contract, so the lot can't give it",
      "c:10: 'weak' is worked out by the contract, so the lot can't give it",
      "c:10: deduction 'weak' needs the lab result 'oil', which the lot doesn't give",
    ]
}

test "a limit is held to the contract's unit and to 100%, and is shown with its sign" {
  expect problems_with(["delivered = 9 kg", "stones = <100%", "wet = <100.1%", "oil = < 2%"]) == [
    "c:3: 'wet' can't be above 100%, but the lot gives <100.1%",
    "c:4: 'oil' is in ml, but the lot gives <2%",
  ]
}
