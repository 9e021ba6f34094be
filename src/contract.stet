// A contract as it's written. Whether its names and units make sense is decided in checks.stet.
import scan { Scanner }
import ./formula { Formula }
import ./numeral { Numeral }
import ./problem { Mistake, Problem, Rejected }
import ./quantity { Quantity, percent }
import ./syntax

pub data Contract { rounding: Rounding, definitions: List<Definition> }

// Deductions are rounded to a multiple of `step`. `unit` is the unit of all the weights.
pub data Rounding { step: Numeral, unit: Text, mode: Mode } where not step.digits.is_zero()

pub table Mode | round: Round | description: Str {
  half_up      | :half_up     | "to the nearest, with halves going up"
  half_down    | :half_down   | "to the nearest, with halves going down"
  half_even    | :half_even   | "to the nearest, with halves going to the even multiple"
  up           | :up          | "always up"
  down         | :down        | "always down"
}

// Each mode rounds in the way that it's named for.
claim every mode: Mode { mode.round.name == mode.name }

pub data Definition { line: Int, name: Text, meaning: Meaning }

pub type Meaning = lab_result(unit: Text) | deduction(Deduction) | weight(Remainder)

// Deducts `rate` of the weight named `basis`, if all the conditions hold.
pub data Deduction { rate: Formula, basis: Text, conditions: List<Condition> }

// What's left of the weight named `start` after the deductions named in `less`.
pub data Remainder { start: Text, less: List<Text> }

pub data Condition { result_name: Text, comparison: Comparison, threshold: Quantity }

// The longer symbols come first, since they're tried in this order.
pub table Comparison | symbol: Str | words: Str {
  at_least           | ">="        | "at least"
  at_most            | "<="        | "at most"
  above              | ">"         | "above"
  below              | "<"         | "below"
}

pub fn parse(text: Str) -> Contract {
  var stated: Rounding? = none, definitions = List<Definition>()
  syntax.read_lines(text, (edit input, line) => {
    if syntax.eat_keyword(edit input, "round") {
      if stated is not none { fail Mistake { message: "the rounding is stated twice" } }
      stated = read_rounding(edit input)
    } else {
      definitions.push(read_definition(edit input, line))
    }
  })

  rounding = stated else {
    message = "the rounding isn't stated: add a line such as 'round to 0.01 kg half_up'"
    fail Rejected { problems: [Problem { line: none, message }] }
  }

  Contract { rounding, definitions }
}

// round to STEP UNIT MODE
fn read_rounding(edit input: Scanner) -> Rounding {
  syntax.read_keyword(edit input, "to")
  Quantity { number: step, unit } = syntax.read_quantity(edit input)
  if step.digits.is_zero() {
    fail Mistake { message: "the rounding step must be above zero" }
  }

  if unit == percent {
    fail Mistake { message: "the rounding step must be a weight, such as 0.01 kg" }
  }

  for mode in Mode.all {
    if syntax.eat_keyword(edit input, mode.name) { return Rounding { step, unit, mode } }
  }

  fail syntax.expected("one of {Mode.all.map(mode => mode.name).join(", ")}", edit input)
}

fn read_definition(edit input: Scanner, line: Int) -> Definition {
  if syntax.eat_keyword(edit input, "result") {
    name = syntax.read_name(edit input, "a name for the lab result")
    syntax.read_keyword(edit input, "in")
    Definition { line, name, meaning: :lab_result(syntax.read_unit(edit input)) }
  } else if syntax.eat_keyword(edit input, "deduct") {
    name = syntax.read_name(edit input, "a name for the deduction")
    Definition { line, name, meaning: :deduction(read_deduction(edit input, name)) }
  } else if syntax.eat_keyword(edit input, "weight") {
    name = syntax.read_name(edit input, "a name for the weight")
    Definition { line, name, meaning: :weight(read_remainder(edit input)) }
  } else {
    fail syntax.expected("'round', 'result', 'deduct' or 'weight'", edit input)
  }
}

// = RATE of BASIS when CONDITION and CONDITION …
fn read_deduction(edit input: Scanner, name: Str) -> Deduction {
  syntax.read_symbol(edit input, "=")
  rate = formula.read(edit input)
  basis = read_basis(edit input, name)
  syntax.read_keyword(edit input, "when")
  var conditions: List<Condition> = [read_condition(edit input)]
  while syntax.eat_keyword(edit input, "and") { conditions.push(read_condition(edit input)) }

  Deduction { rate, basis, conditions }
}

fn read_basis(edit input: Scanner, deduction: Str) -> Text {
  has_of = syntax.eat_keyword(edit input, "of")
  if input.skip_to_token() is none or syntax.eat_keyword(edit input, "when") {
    advice = "follow its rate with 'of delivered', or with 'of' and a weight defined above"
    fail Mistake { message: "deduction '{deduction}' states no basis: {advice}" }
  }

  if not has_of {
    fail syntax.expected("'of' and the deduction's basis", edit input)
  }

  syntax.read_name(edit input, "the name of a weight")
}

fn read_condition(edit input: Scanner) -> Condition {
  result_name = syntax.read_name(edit input, "the name of a lab result")
  for comparison in Comparison.all {
    if input.eat_token(comparison.symbol) {
      return Condition { result_name, comparison, threshold: syntax.read_quantity(edit input) }
    }
  }

  fail syntax.expected("'>', '>=', '<' or '<='", edit input)
}

// = WEIGHT - DEDUCTION - DEDUCTION …
fn read_remainder(edit input: Scanner) -> Remainder {
  syntax.read_symbol(edit input, "=")
  start = syntax.read_name(edit input, "the name of a weight")
  var less = List<Text>()
  while input.eat_token("-") {
    less.push(syntax.read_name(edit input, "the name of a deduction"))
  }

  Remainder { start, less }
}
