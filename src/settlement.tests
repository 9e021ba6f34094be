import ./numeral { format_units }

// Returns each deduction and named weight, and then the payable weight. Clauses begin at line 3.
fn outcome(
  clauses: [Text],
  delivered: Str = "1000",
  wet: Str = "14",
  rounding: Str = "0.1 kg half_up",
) -> Text {
  terms = contract.parse("round to {rounding}\nresult wet in %\n{clauses.join("\n")}")
  measured = lot.parse("delivered = {delivered} kg" + if wet == "" { "" } else { "\nwet = {wet}%" })
  settled = settle(checks.check(terms), measured) catch rejected {
    return rejected.problems[0].describe("c")
  }

  var amounts = List<Integer>()
  for figure in settled.figures {
    match figure {
      :lab_result => {}
      :weight(weight) => amounts.push(weight)
      :deduction(charge) => amounts.push(charge.amount)
    }
  }

  amounts.push(settled.payable)
  amounts.map(amount => format_units(amount, settled.places)).join(" ")
}

fn deduct(name: Str, rate: Str, basis: Str = "delivered") -> Text {
  "deduct {name} = {rate} of {basis} when wet > 12%"
}

expect outcome([]) == "1000.0"

test "each deduction is taken on its own basis" {
  expect outcome([
    deduct("a", "10%"),
    "weight net = delivered - a",
    deduct("b", "10%", "net"),
    deduct("c", "10%"),
    deduct("d", "10%", "net"),
    "weight last = net - b - d",
    deduct("e", "10%", "last"),
  ]) == "100.0 900.0 90.0 100.0 90.0 720.0 72.0 548.0"
}

test "a threshold is compared exactly" {
  for (symbol, under, on, over) in [
    (">", false, false, true),
    (">=", false, true, true),
    ("<", true, false, false),
    ("<=", true, true, false),
  ] {
    for (wet, applies) in [
      ("11.99999999999999999999", under),
      ("12.00", on),
      ("12.00000000000000000001", over),
    ] {
      expect outcome(["deduct a = 1% of delivered when wet {symbol} 12%"], wet: wet)
        == if applies { "10.0 990.0" } else { "0.0 1000.0" }
    }
  }
}

test "a threshold may be above 100%" {
  expect outcome(["deduct a = 1% of delivered when wet < 135%"], wet: "100") == "10.0 990.0"
}

test "only deductions are rounded, and later weights use the rounded ones" {
  clauses: List<Text> = [
    deduct("a", "1 / 3"),
    "weight net = delivered - a",
    deduct("b", "50%", "net"),
  ]
  expect outcome(clauses, delivered: "10.005", rounding: "0.5 kg down") == "3.000 7.005 3.500 3.505"
}

test "a rate loses nothing on the way" {
  expect outcome([deduct("a", "1 / 3 * 3")], rounding: "0.1 kg down") == "1000.0 0.0"
}

test "a rate is only evaluated if its clause applies" {
  expect outcome([deduct("a", "1% / wet")], wet: "0") == "0.0 1000.0"
}

test "a lot with a missing result isn't settled" {
  expect outcome([deduct("a", "1%")], wet: "")
    == "c:3: deduction 'a' needs the lab result 'wet', which the lot doesn't give"
}

test "a deduction that makes no sense is rejected, and never capped" {
  start = "c:3: for this lot, deduction 'a'"
  expect outcome([deduct("a", "1% / (wet - 14%)")]) == "{start} divides by zero"
  expect outcome([deduct("a", "13.99999% - wet")]) == "{start} has a negative rate"
  expect outcome([deduct("a", "100.00001%")]) == "{start} has a rate above 100%"
  expect outcome([deduct("a", "99%")], delivered: "9.5", rounding: "1 kg up")
    == "{start} is more than its basis once it's rounded"
  expect outcome([deduct("a", "60%"), deduct("b", "40.01%")])
    == "c:4: for this lot, deduction 'b' takes the deductions past the delivered weight"
}

test "a limit only decides a condition if all the values below it agree" {
  (yes, no, open) = ("10.0 990.0", "0.0 1000.0", "open")
  impossible = "c:3: the clause can never apply: no value of 'wet' meets its conditions"
  for (symbol, words, at_zero, under, on, over) in [
    (">", "above", open, open, no, no),
    (">=", "at least", yes, open, no, no),
    ("<", "below", impossible, open, yes, yes),
    ("<=", "at most", open, open, yes, yes),
  ] {
    for (threshold, expected) in [
      ("0.0%", at_zero),
      ("1.99999999999999999999%", under),
      ("2.00%", on),
      ("2.00000000000000000001%", over),
    ] {
      refusal = "c:3: for this lot, deduction 'a' depends on whether wet <2% is {words} {threshold}"
      expect outcome(["deduct a = 1% of delivered when wet {symbol} {threshold}"], wet: "<2")
        == if expected == open { refusal } else { expected }
    }
  }
}

test "a condition that's left open doesn't matter if another one fails" {
  band = "deduct a = 1% of delivered when wet > 1% and wet"
  expect outcome(["{band} > 5%"], wet: "<2") == "0.0 1000.0"
  expect outcome(["{band} <= 5%"], wet: "<2")
    == "c:3: for this lot, deduction 'a' depends on whether wet <2% is above 1%"
}

test "neither zero nor the limit stands in for a result in a rate" {
  rate = each("wet", "3% - wet", "wet * wet", "1% / wet")
  expect outcome(["deduct a = {rate} of delivered when wet < 3%"], wet: "<2")
    == "c:3: for this lot, deduction 'a' has a rate that can't be worked out from wet <2%"
}
