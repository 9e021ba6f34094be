// The formula for a deduction's rate, such as `(moisture - 12%) / (100% - 12%)`.
part formula/reading, formula/values, formula/limits, formula/scales, proofs/formula

import scan { Scanner }
import ./bounds { Bounds, combined_bounds, is_at_most }
import ./fraction { Fraction, Rational }
import ./measurement { Measurement, could_be, is_limit_in }
import ./numeral { Numeral }
import ./problem { Mistake }
import ./quantity { Quantity, percent, value_of }
import ./span { Span }
import ./syntax

pub type Operator = add | subtract | multiply | divide | least | greatest

// A number's unit is % or empty.
pub type Term = number(Quantity) | lab_result(Text) | apply(Operator)

// The terms are in postfix order, so a formula of any length is evaluated without recursion.
pub type Formula { pub readonly terms: List<Term> }
  // Every operator has its operands, and none is left over.
  claim operand_count(@terms) == 1

// How many values are waiting after these terms. It's none if an operator lacks an operand.
spec fn operand_count(terms: [Term]) -> Int? {
  claim if result is some(count) { count >= 0 }

  last = terms.last() else return 0
  before = try operand_count(terms[..terms.size - 1])
  if last is not :apply(_) { return before + 1 }
  if before >= 2 { before - 1 } else { none }
}

pub fn Formula.result_names(self) -> List<Text> {
  @terms.filter_map(term => if term is :lab_result(name) { some(name) } else { none })
}

fn pop_operand<T>(edit stack: List<T>) -> T {
  stack.pop() else panic("`read` puts each operator after its operands")
}
