import random
import ./cases
import ./contract
import ./model { is_rejected_whole }
import ./problem { problems_from }

const terms = "round to 1 kg up\nresult wet in %\nresult oil in ml/100g"

const heading_row = "note,wet (%),lot,delivered (kg),oil (ml/100g)"

fn entries_in(text: Str) -> List<Entry> { parse(text, checks.check(contract.parse(terms))) }

fn reading_of(delivered: Str, wet: Str, oil: Str) -> Reading {
  entries_in("{heading_row}\nn/a,\"{wet}\",A,\"{delivered}\",\"{oil}\"")[0].reading
}

test "each row after the headings is a lot, with its name and its line" {
  expect entries_in("{heading_row}\n\"a\nb\",12.50,K-1,900,2\n\n,1,,8,3") == [
    Entry {
      line: 2,
      name: "K-1",
      reading: :lot(lot.parse("delivered = 900 kg\nwet = 12.50%\noil = 2 ml/100g")),
    },
    Entry {
      line: 5,
      name: "",
      reading: :lot(lot.parse("delivered = 8 kg\nwet = 1%\noil = 3 ml/100g")),
    },
  ]
}

test "a cell may repeat its heading's unit" {
  gap = each("", " ", " \t")
  expect reading_of("900{gap}kg", "12.5{gap}%", "100{gap}ml/100g")
    == reading_of("900", "12.5", "100")
}

test "an empty cell is something that the lot doesn't give" {
  empty = each("", " ")
  expect reading_of("900", empty, "0") == :lot(lot.parse("delivered = 900 kg\noil = 0 ml/100g"))
  expect reading_of(empty, "1", "1") == :unreadable(["the delivered weight isn't given"])
}

test "a cell that isn't a plain number in its heading's unit is never guessed at" {
  cell = each(
    "1,5",
    "1 500",
    "-1",
    "+1",
    "<0",
    "<0.00",
    "<",
    "<%",
    "<=0.1",
    "<<1",
    "1<",
    ">5",
    "ND",
    "trace",
    "1.",
    ".5",
    "1e3",
    "1_0",
    "n/a",
    "#N/A",
    "1 # oven",
    "%",
    "1%%",
    "1 ppm",
    "1 KG",
    "１",
  )
  expect reading_of(cell, cell, "2") == :unreadable([
    "for 'wet', expected a number such as 12 or 0.5, in %, but found '{cell}'",
    "for 'delivered', expected a number such as 12 or 0.5, in kg, but found '{cell}'",
  ])
}

test "a cell is read just as a lot's file would read it" {
  cell = each("", "0", "15") + each("", ".", ",", " ") + each("", "50", "e3") + each("", " ", ".")
  from_file: Lot? = lot.parse("delivered = {cell} kg") catch _ { none }
  reading = reading_of(cell + each("", "kg"), "", "")
  if from_file is some(measured) {
    expect reading == :lot(measured)
  } else {
    expect reading is :unreadable(_)
  }
}

test "a result may be below a limit, but the delivered weight can't" {
  expect reading_of("900", each("<0.1", "<0.1%", "<  0.1 %"), "<2")
    == :lot(lot.parse("delivered = 900 kg\nwet = <0.1%\noil = <2 ml/100g"))
  expect reading_of("<0.1", "<0.1", "2") == :unreadable([
    "for 'delivered', expected a number such as 12 or 0.5, in kg, but found '<0.1'",
  ])
}

test "a result's cell is read just as a lot's file would read it" {
  cell = each("", "<", "<=", ">")
    + each("", " ", "\t", "\u{a0}")
    + each("0", "0.0", "0.10", "1,5", "5.", "x")
  from_file: Lot? = lot.parse("delivered = 1 kg\nwet = {cell}%") catch _ { none }

  reading = reading_of("1", cell + each("", " %"), "")
  if from_file is some(measured) {
    expect reading == :lot(measured)
  } else {
    expect reading is :unreadable(_)
  }
}

test "a weight or a result is read the same whichever spaces it has, and a name is kept" {
  space = each("\u{a0}", "\u{202f}", " \u{202f}\u{a0}")
  number = each("", " ", "<", "< ") + each("0.1", "1 000", "1 .5", "0", "")
  gap = each("", " ")
  (weight, wet, oil) = ("{number}{gap}kg", "{number}{gap}%{gap}", "{number}{gap}ml/100g")
  plain = " ".repeat(space.char_count())
  expect reading_of(weight.replace(" ", space), wet.replace(" ", space), oil.replace(" ", space))
    == reading_of(weight.replace(" ", plain), wet.replace(" ", plain), oil.replace(" ", plain))
  expect entries_in("{heading_row}\n,1,K{space}1,1,1")[0].name == "K{space}1"
}

test "a sheet needs a lot" {
  expect entries_in(each("", "\u{feff}", heading_row, "{heading_row}\n,,,,\n")) fails Rejected {
    problems: [Problem { line: none, message: "the sheet has no lots" }],
  }
}

test "a later row is one of headings if, and only if, it has both 'lot' and 'delivered'" {
  names: List<Text> = ["lot", " lot\t", `" lot"`]
  weights: List<Text> = ["delivered", "delivered (kg)", "delivered\u{a0}( lb )", `"delivered()"`]
  cells = names + weights + ["Lot", "lot (kg)", "lots", "Delivered", "delivered late", "1"]
  mark = each("", "\u{feff}", "\u{feff} ")
  for first in cells {
    // A quote after a byte order mark is broken quoting.
    if mark != "" and first.has('"') { continue }
    for last in cells {
      text = "{heading_row}\nn/a,1,A,1,1\n{mark}{first},1,B,1,{last}"
      has_both =
        [first, last].any(cell => names.has(cell)) and [first, last].any(cell => weights.has(cell))
      if has_both {
        expect entries_in(text) fails Rejected { problems: [Problem { line: some(3), .. }] }
      } else {
        expect entries_in(text).size == 2
      }
    }
  }
}

test "no lot is ever read by another sheet's headings" {
  var joined_count = 0
  for seed in 0..600 {
    var rng = random.new(u64(seed)), drawn = cases.draw_sheet(u64(seed))
    if is_rejected_whole(drawn) { continue }
    joined_count += 1
    var text = drawn.text(u64(seed)), expected = List<Text>()
    for _ in 0..1 + rng.below(2) {
      if rng.chance(0.7) { rng.shuffle(edit drawn.columns) }
      text.add(cases.pick(edit rng, ["\n", "\r\n", "\n\n"]))
      line = text.count("\n") + 1
      expected.push("s:{line}: this is another row of headings: are two sheets joined?")
      text.add(drawn.text(u64(rng.below(1000))))
    }

    checked = checks.check(contract.parse(drawn.terms.contract_text()))
    expect (text, problems_from("s", () => parse(text, checked))) == (text, expected)
  }

  expect joined_count > 300
}
