// A delivered lot: its weight and its lab results, written as lines such as `moisture = 13.5%`.
import ./measurement { Measurement }
import ./names { delivered_name }
import ./problem { Mistake, Problem, Rejected }
import ./quantity { Quantity }
import ./syntax

pub data Lot { delivered: Quantity, results: Map<Text, Measurement> }

pub fn parse(text: Str) -> Lot {
  var weight: Quantity? = none, results = Map<Text, Measurement>()
  syntax.read_lines(text, (edit input, _line) => {
    name = syntax.read_name(edit input, "'{delivered_name}' or the name of a lab result")
    if name == delivered_name {
      if weight is not none { fail given_twice(delivered_name) }
      syntax.read_symbol(edit input, "=")
      weight = syntax.read_quantity(edit input)
    } else {
      if results.has(name) { fail given_twice(name) }
      syntax.read_symbol(edit input, "=")
      results[name] = syntax.read_measurement(edit input)
    }
  })

  delivered = weight else {
    message = "the delivered weight isn't given: add a line such as 'delivered = 12500 kg'"
    fail Rejected { problems: [Problem { line: none, message }] }
  }

  Lot { delivered, results }
}

fn given_twice(name: Str) -> Mistake { Mistake { message: "'{name}' is given twice" } }
