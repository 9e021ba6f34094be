fn problems_in(text: Str) -> List<Text> {
  _ = parse(text) catch rejected {
    return rejected.problems.map(found => found.describe("sheet"))
  }

  []
}

test "a quoted cell can hold commas, quotes and line breaks" {
  (mark, end) = (each("", "\u{feff}"), each("\n", "\r\n"))
  expect parse("{mark}\"a\",b{end}\"1,\"\"2\"\"\",\"3{end}4\"{end}5,{each("", end)}") == [
    Row { line: 1, cells: ["a", "b"] },
    Row { line: 2, cells: [`1,"2"`, "3{end}4"] },
    Row { line: 4, cells: ["5", ""] },
  ]
}

test "spaces around a cell's text are dropped, inside its quotes or outside them" {
  cell = each(" a  b ", "\ta  b\u{a0}", `" a  b "`, ` "a  b" `, "\"a  b\n\"")
  expect parse("{cell},{cell}") == [Row { line: 1, cells: ["a  b", "a  b"] }]
}

test "a row whose cells are all empty is skipped, however many it has" {
  empty = each("", " ", ",", ",,,,", `"", " "`)
  expect parse("{empty}\na,b\n{empty}\n1,2\n{empty}")
    == [Row { line: 2, cells: ["a", "b"] }, Row { line: 4, cells: ["1", "2"] }]
  expect parse(empty) == []
}

test "broken quoting is reported at the line on which its row begins" {
  (cell, message) = each(
    ("\"z\n3,4\n", "a quote isn't closed"),
    (`"z"z`, "there's text after a cell's closing quote"),
    (`5" sieve`, "an unquoted cell contains a quote"),
    ("z\r3,4", "a CR isn't followed by an LF"),
  )
  expect problems_in("a,b\n\n\"x\ny\",{cell}") == ["sheet:3: {message}"]
}

test "every row with more or fewer cells than the headings is reported" {
  expect problems_in("a,b\n1\n1,2\n\"1\n\",2,\n") == [
    "sheet:2: the row has 1 cell, but the sheet has 2 headings",
    "sheet:4: the row has 3 cells, but the sheet has 2 headings",
  ]
}
