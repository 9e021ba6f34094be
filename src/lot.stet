// A delivered lot: its weight and its lab results, written as lines such as `moisture = 13.5%`.
import ./measurement { Measurement }
import ./problem { Mistake, Problem, Rejected }
import ./quantity { Quantity }
import ./syntax

// The name of the delivered weight, in both lots and contracts.
pub const delivered_name = "delivered"

pub data Lot { delivered: Quantity, results: Map<Text, Measurement> }

pub fn parse(text: Str) -> Lot {
  var values = Map<Text, Measurement>()
  syntax.read_lines(text, (edit input, _line) => {
    name = syntax.read_name(edit input, "'{delivered_name}' or the name of a lab result")
    if values.has(name) { fail Mistake { message: "'{name}' is given twice" } }
    syntax.read_symbol(edit input, "=")
    values[name] = if name == delivered_name {
      Measurement { quantity: syntax.read_quantity(edit input), is_limit: false }
    } else {
      syntax.read_measurement(edit input)
    }
  })

  delivered = values.swap_remove(delivered_name) else {
    message = "the delivered weight isn't given: add a line such as 'delivered = 12500 kg'"
    fail Rejected { problems: [Problem { line: none, message }] }
  }

  Lot { delivered: delivered.quantity, results: values }
}
