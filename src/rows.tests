import random
import ./cases { pick }
import ./problem { problems_from }

fn problems_in(text: Str) -> List<Text> { problems_from("sheet", () => parse(text)) }

test "a quoted cell can hold commas, quotes and line breaks" {
  (mark, end) = (each("", "\u{feff}"), each("\n", "\r\n"))
  expect parse("{mark}\"a\",b{end}\"1,\"\"2\"\"\",\"3{end}4\"{end}5,{each("", end)}") == [
    Row { line: 1, cells: ["a", "b"] },
    Row { line: 2, cells: [`1,"2"`, "3{end}4"] },
    Row { line: 4, cells: ["5", ""] },
  ]
}

test "spaces around a cell's text are dropped, inside its quotes or outside them" {
  cell = each(" a  b ", "\ta  b\u{a0}", `" a  b "`, ` "a  b" `, "\"a  b\n\"")
  expect parse("{cell},{cell}") == [Row { line: 1, cells: ["a  b", "a  b"] }]
}

test "a row whose cells are all empty is skipped, however many it has" {
  empty = each("", " ", ",", ",,,,", `"", " "`)
  expect parse("{empty}\na,b\n{empty}\n1,2\n{empty}")
    == [Row { line: 2, cells: ["a", "b"] }, Row { line: 4, cells: ["1", "2"] }]
  expect parse(empty) == []
}

test "broken quoting is reported at the line on which its row begins" {
  (cell, message) = each(
    ("\"z\n3,4\n", "a quote isn't closed"),
    (`"z"z`, "there's text after a cell's closing quote"),
    (`5" sieve`, "an unquoted cell contains a quote"),
    ("z\r3,4", "a CR isn't followed by an LF"),
  )
  expect problems_in("a,b\n\n\"x\ny\",{cell}") == ["sheet:3: {message}"]
}

test "every row with more or fewer cells than the headings is reported" {
  expect problems_in("a,b\n1\n1,2\n\"1\n\",2,\n") == [
    "sheet:2: the row has 1 cell, but the sheet has 2 headings",
    "sheet:4: the row has 3 cells, but the sheet has 2 headings",
  ]
}

// This doesn't use the rule for ditto marks. A sheet that's typed with them may be rejected for any
// reason, but if it's read, each of its lines has to be a row.
test "no typed row is ever lost to ditto marks" {
  var read_count = 0
  for seed in 0..3000 {
    var rng = random.new(u64(seed))
    (width, height) = (2 + rng.below(4), 2 + rng.below(4))
    lines = List.filled_by(1 + height, index => {
      if index == 0 { return List.filled(width, "heading").join(",") }
      cells = List.filled_by(width, _ => {
        cell: Text = if rng.chance(0.2) { `"` } else { pick(edit rng, ["a", "1", ""]) }
        pick(edit rng, ["", "", " ", "\t"]) + cell + pick(edit rng, ["", "", " ", "\t"])
      })

      cells.join(",")
    })

    text = lines.join(pick(edit rng, ["\n", "\r\n"]))
    found = parse(text) catch _ { continue }
    if text.has('"') { read_count += 1 }
    for index, line in lines {
      if line.has('a') or line.has('1') {
        expect (text, found.any(row => row.line == index + 1)) == (text, true)
      }
    }
  }

  expect read_count > 0
}

const ditto_marks = "a lone quote joins this line to a later one: is it a ditto mark?"

// Whether the quote at this offset of the sheet's text is all that's between its commas, on its
// line.
fn stands_alone(text: Str, at: Int) -> Bool {
  line_before = text[..at].split('\n').last() else ""
  line_after = text[at + 1..].cut('\n').0.trim_suffix("\r")
  beside = (line_before.split(',').last() else "") + line_after.cut(',').0
  beside.chars.all(c => c is ' ' | '\t')
}

test "a quoted cell is only rejected if it has a line break, a comma and two lone quotes" {
  (before, line, after) = each(("", 1, ""), ("\"x\n\ny\", ", 3, "\t,z"))
  parts: List<Text> = ["", ",", "\n", "\r\n", " ", "\t", "\u{a0}", "a", `""`]
  for code in 0..parts.size.pow(4) {
    inside = List.filled_by(4, at => parts[code / parts.size.pow(at) % parts.size]).join("")
    text = "{before}\"{inside}\"{after}"
    is_rejected = inside.has('\n')
      and inside.has(',')
      and stands_alone(text, before.size)
      and stands_alone(text, before.size + inside.size + 1)
    expected: List<Text> = if is_rejected { ["sheet:{line}: {ditto_marks}"] } else { [] }
    expect (text, problems_in(text)) == (text, expected)
  }
}

test "ditto marks can't hide a row behind a lone CR either" {
  rows = each("\",1\r\",2", "1,\"\r2,\"")
  expect problems_in("a,b\n{rows}") == ["sheet:2: {ditto_marks}"]
}
