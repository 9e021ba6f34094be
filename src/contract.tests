import ./problem { problems_from }

fn problems_in(text: Str) -> List<Text> { problems_from("c", () => parse(text)) }

fn problems_in_line(line: Str) -> List<Text> { problems_in("round to 1 kg up\n{line}") }

test "each kind of line is read" {
  contract = parse("""
    round to 0.5 lb half_even
    result oil in ml/100g  # by distillation

    weight net = delivered - stones - stems
    deduct weak = 1% of net when oil >= 1 ml/100g and oil<2.0 ml/100g
    """)
  expect contract.rounding.step.text() == "0.5"
  expect contract.rounding.unit == "lb" and contract.rounding.mode == :half_even

  [oil, net, weak] = contract.definitions else panic("there are three definitions")
  expect oil == Definition { line: 2, name: "oil", meaning: :lab_result("ml/100g") }
  expect net.meaning == :weight(Remainder { start: "delivered", less: ["stones", "stems"] })
  :deduction(deduction) = weak.meaning else panic("it's a deduction")
  expect deduction.basis == "net"
  expect deduction.conditions.map(it => "{it.result_name} {it.comparison} {it.threshold.text()}")
    == ["oil at_least 1 ml/100g", "oil below 2.0 ml/100g"]
}

test "a deduction with no stated basis is rejected" {
  rest = each("1%", "1% when a > 1%", "1% of", "1% of when a > 1%", "delivered * 1% when a > 1%")
  advice = "follow its rate with 'of delivered', or with 'of' and a weight defined above"
  expect problems_in_line("deduct x = {rest}") == ["c:2: deduction 'x' states no basis: {advice}"]
}

test "the rounding has to be stated, once and in full" {
  expect problems_in("")
    == ["c: the rounding isn't stated: add a line such as 'round to 0.01 kg half_up'"]
  expect problems_in_line("round to 1 kg up") == ["c:2: the rounding is stated twice"]
  expect problems_in("round to 0.00 kg up") == ["c:1: the rounding step must be above zero"]
  expect problems_in("round to 1% up")
    == ["c:1: the rounding step must be a weight, such as 0.01 kg"]
  expect problems_in("round to 1 kg") == [
    "c:1: expected one of half_up, half_down, half_even, up, down, but found the end of the line",
  ]
}

test "a keyword can't be defined" {
  name = each("round", "result", "deduct", "weight", "of", "when", "and", "min", "max")
  expect problems_in_line("result {name} in %")
    == ["c:2: expected a name for the lab result, but found '{name}'"]
}

test "a comment can't hide a clause behind an unusual line break" {
  comment = each("# drying", "#", "result a in % # by oven")
  line_break = each("\r", "\u{b}", "\u{c}", "\u{85}", "\u{2028}", "\u{2029}")
  expect problems_in_line("{comment}{line_break}deduct x = 1% of delivered when a > 1%")
    == ["c:2: a comment runs past an unusual line break: end lines with LF or CR LF"]
  expect problems_in_line("{comment}{line_break}\r\n") == []
}

test "a malformed line says what was expected" {
  for (line, wanted, found) in [
    ("deduc x", "'round', 'result', 'deduct' or 'weight'", "'deduc'"),
    ("result of in %", "a name for the lab result", "'of'"),
    ("result a %", "'in'", "'%'"),
    ("deduct x = 50 kg when a > 1%", "'of' and the deduction's basis", "'kg'"),
    ("deduct x = 1% of 500 when a > 1%", "the name of a weight", "'500'"),
    ("deduct x = 1% of delivered", "'when'", "the end of the line"),
    ("deduct x = 1% of delivered when a = 1%", "'>', '>=', '<' or '<='", "'='"),
    ("deduct x = 1% of net when a > 1 and a < 2", "a unit such as kg, % or ml/100g", "'and'"),
    ("weight w = delivered - 5", "the name of a deduction", "'5'"),
    ("weight w = delivered + x", "the end of the line", "'+'"),
  ] {
    expect problems_in_line(line) == ["c:2: expected {wanted}, but found {found}"]
  }
}
