import ./problem { problems_from }

fn problems_in(text: Str) -> List<Text> { problems_from("lot", () => parse(text)) }

test "a lot has a weight and results, among comments and blank lines" {
  lot = parse(
    "\u{feff}# Lot 7\r\nmoisture=13.50 % # oven\r\n\r\n delivered = 900kg\r\nb1 = 2 µg/kg"
  )
  expect lot.delivered.text() == "900 kg"
  expect lot.results.size == 2
  expect lot.results["moisture"].text() == "13.50%"
  expect lot.results["b1"].text() == "2 µg/kg"
}

test "a lot needs its delivered weight" {
  expect problems_in(each("", "moisture = 12%"))
    == ["lot: the delivered weight isn't given: add a line such as 'delivered = 12500 kg'"]
}

test "a value that isn't a plain number is never guessed at" {
  value = each("12,500", "-1", "<0.1", "n/a", "1.", "1.2.3")
  expect problems_in("delivered = {value} kg")
    == ["lot:1: expected a number such as 12 or 0.5, but found '{value}'"]
}

test "a result can't be given twice, even with the same value" {
  expect problems_in("delivered = 1 kg\nwet = 12%\nwet = {each("12", "13")}%")
    == ["lot:3: 'wet' is given twice"]
}

test "every bad line is reported" {
  text = "delivered = 1 kg\ndelivered = 2 kg\na =\nb = 3\nc = 12 500 kg\nd 4%\ne = 1e3 kg\n5%"
  expect problems_in(text) == [
    "lot:2: 'delivered' is given twice",
    "lot:3: expected a number such as 12 or 0.5, but found the end of the line",
    "lot:4: expected a unit such as kg, % or ml/100g, but found the end of the line",
    "lot:5: expected a unit such as kg, % or ml/100g, but found '500'",
    "lot:6: expected '=', but found '4%'",
    "lot:7: expected the end of the line, but found 'kg'",
    "lot:8: expected 'delivered' or the name of a lab result, but found '5%'",
  ]
}

test "any result may be below a limit, and keeps its sign" {
  gap = each("", " ", " \t ")
  lot = parse("delivered = 1 kg\nstones = <{gap}0.10 %\nb1=<{gap}2ppb # ELISA\nash = 2%")
  expect lot.results.map((_, measured) => measured.text()).sorted() == ["2%", "<0.10%", "<2 ppb"]
}

test "only a number above zero may follow a result's <, and a bad one is shown with it" {
  value = each("<0", "<0.00", "<", "<=0.1", "<<1", "<-1", "<.5", "<1,5", ">5", "ND", "trace")
  expect problems_in("delivered = 1 kg\nstones = {value}{each("", " %")}")
    == ["lot:2: expected a number such as 12 or 0.5, but found '{value}'"]
}

expect problems_in("delivered = 1 kg\nstones {each("<", "<=")} 0.1%").size == 1
