import ./contract
import ./problem { problems_from }

const terms = """
  round to 1 lb up
  result wet in %
  result oil in ml/100g
  result ash in %
  deduct drying = oil * 1% of delivered when wet > 12%
  weight dried = delivered - drying
  """

const needed = "lot,delivered (lb),wet (%),oil (ml/100g)"

fn layout_of(text: Str, more_terms: Str = "") -> Layout {
  read(rows.parse("\n{text}")[0], checks.check(contract.parse("{terms}\n{more_terms}")))
}

fn problems_in(text: Str, more_terms: Str = "") -> List<Text> {
  problems_from("sheet", () => layout_of(text, more_terms))
}

test "columns are found in any order, with any spaces around their units" {
  expect layout_of("oil(ml/100g),supplier,wet  ( % ),lot,delivered (lb)") == Layout {
    names_at: 3,
    delivered: Column { at: 4, unit: "lb" },
    results: Map.of_pairs([
      ("oil", Column { at: 0, unit: "ml/100g" }),
      ("wet", Column { at: 2, unit: "%" }),
    ]),
  }
}

test "any other heading is ignored, even twice" {
  other = each("", "gross (kg)", "Wet (%)", "payable to", "wet (%) again", "lot (old)", "(")
  expect layout_of("{needed},{other},{other}") == layout_of(needed)
}

test "the names, the weight and each result that a clause names need a column" {
  expect problems_in("Lot,wet %") == [
    "sheet:2: there's no column 'lot'",
    "sheet:2: there's no column 'delivered (lb)'",
    "sheet:2: there's no column 'oil (ml/100g)'",
    "sheet:2: there's no column 'wet (%)'",
  ]
}

test "nothing that's read can have two columns" {
  (heading, name) = each(
    ("lot", "lot"),
    ("delivered (lb)", "delivered"),
    ("wet (ppm)", "wet"),
    ("ash (%),ash (%)", "ash"),
  )
  expect problems_in("{needed},{heading}") == ["sheet:2: '{name}' has more than one column"]
}

test "a heading needs the contract's unit, even if no clause names its result" {
  unit = each("", " ()", " (kg)", " (LB)")
  expect problems_in("lot,delivered{unit},wet (%),oil (ml/100g),ash{unit}") == [
    "sheet:2: the heading 'delivered{unit}' has to be 'delivered (lb)'",
    "sheet:2: the heading 'ash{unit}' has to be 'ash (%)'",
  ]
}

test "no heading can name a figure that the contract works out" {
  name = each("payable", "drying", "dried")
  expect problems_in("{needed},{name}{each("", " (lb)", "(%)", " ()", " (lb (net))")}")
    == ["sheet:2: '{name}' is worked out by the contract, so the sheet can't give it"]
}

test "a contract can call a result 'lot', but a sheet can't be used if that's a weight" {
  layout = layout_of("lot (%),{needed}", "result lot in %")
  expect (layout.names_at, layout.results["lot"].at) == (1, 0)
  expect problems_in(needed, "weight lot = delivered")
    == ["sheet:2: 'lot' is worked out by the contract, so the sheet can't give it"]
}

test "each heading's mistake comes first, in order, and then those of the names and what's missing" {
  expect problems_in("lot,lot,wet,dried,lot,wet (%)") == [
    "sheet:2: the heading 'wet' has to be 'wet (%)'",
    "sheet:2: 'dried' is worked out by the contract, so the sheet can't give it",
    "sheet:2: 'wet' has more than one column",
    "sheet:2: 'lot' has more than one column",
    "sheet:2: there's no column 'delivered (lb)'",
    "sheet:2: there's no column 'oil (ml/100g)'",
  ]
}
