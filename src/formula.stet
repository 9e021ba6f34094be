// The formula for a deduction's rate, such as `(moisture - 12%) / (100% - 12%)`.
part formula/reading, formula/scales, proofs/formula

import scan { Scanner }
import ./bounds { Bounds, combined_bounds, is_at_most }
import ./fraction { Fraction, Rational }
import ./measurement { Measurement, could_be, is_limit_in }
import ./numeral { Numeral }
import ./problem { Mistake }
import ./quantity { Quantity, percent, value_of }
import ./span { Span }
import ./syntax

pub type Operator = add | subtract | multiply | divide | least | greatest

// A number's unit is % or empty.
pub type Term = number(Quantity) | lab_result(Text) | apply(Operator)

// The terms are in postfix order, so a formula of any length is evaluated without recursion.
pub type Formula { pub readonly terms: List<Term> }
  // Every operator has its operands, and none is left over.
  claim operand_count(@terms) == 1

// How many values are waiting after these terms. It's none if an operator lacks an operand.
spec fn operand_count(terms: [Term]) -> Int? {
  claim if result is some(count) { count >= 0 }

  last = terms.last() else return 0
  before = try operand_count(terms[..terms.size - 1])
  if last is not :apply(_) { return before + 1 }
  if before >= 2 { before - 1 } else { none }
}

// An operator that lacks an operand spoils all that follows it.
proof fn short_from(terms: [Term], count: Int) {
  require 0 <= count <= terms.size
  claim if operand_count(terms[..count]) is none { operand_count(terms) is none }

  if count < terms.size { short_from(terms[..terms.size - 1], count) }
}

pub type Undefined = missing_result(Text) | division_by_zero

// The formula's exact value. It has none if it lacks a result or divides by zero. A result that's
// given with `<` is taken at its limit, so this only means something if it `has_one_value`.
pub spec fn Formula.value(self, results: Map<Text, Measurement>) -> Rational? {
  (try operands_after(@terms, results)).last()
}

// The values that are waiting for an operator, once these terms have been worked out.
spec fn operands_after(terms: [Term], results: Map<Text, Measurement>) -> List<Rational>? {
  last = terms.last() else return some([])
  before = try operands_after(terms[..terms.size - 1], results)
  match last {
    :number(number) => before + [value_of(number)]
    :lab_result(name) => before + [value_of((try results.get(name)).quantity)]
    :apply(operator) => {
      if before.size < 2 { return none }
      left = before.size - 2
      before[..left] + [try combined(operator, before[left], before[left + 1])]
    }
  }
}

// A formula has no value if its first terms have none.
proof fn undefined_from(terms: [Term], count: Int, results: Map<Text, Measurement>) {
  require 0 <= count <= terms.size
  claim if operands_after(terms[..count], results) is none {
    operands_after(terms, results) is none
  }

  if count < terms.size { undefined_from(terms[..terms.size - 1], count, results) }
}

// Both operands have a positive `bottom`, and so does the result.
pub spec fn combined(operator: Operator, left: Rational, right: Rational) -> Rational? {
  // Over this common denominator, the operands are a and b.
  bottom = left.bottom * right.bottom
  a = left.top * right.bottom
  b = right.top * left.bottom
  match operator {
    :add => Rational { top: a + b, bottom }
    :subtract => Rational { top: a - b, bottom }
    :multiply => Rational { top: left.top * right.top, bottom }
    :divide if b > 0 => Rational { top: a, bottom: b }
    :divide if b < 0 => Rational { top: -a, bottom: -b }
    :divide => none
    :least => if a <= b { left } else { right }
    :greatest => if a >= b { left } else { right }
  }
}

// The formula names no result that's given with `<`, or else its bounds meet.
pub spec fn Formula.has_one_value(self, results: Map<Text, Measurement>) -> Bool {
  names_no_limit(@terms, results)
    or (bounds_after(@terms, results)?.last() is some(all)
      and is_at_most(all.high, all.low)
      and is_at_most(all.low, all.high))
}

spec fn names_no_limit(terms: [Term], results: Map<Text, Measurement>) -> Bool {
  every term in terms {
    if term is :lab_result(name) and results.get(name) is some(measured) { not measured.is_limit }
  }
}

// The bounds that are waiting for an operator, once these terms have been worked out.
spec fn bounds_after(terms: [Term], results: Map<Text, Measurement>) -> List<Bounds>? {
  last = terms.last() else return some([])
  before = try bounds_after(terms[..terms.size - 1], results)
  match last {
    :number(number) => before + [Bounds { low: value_of(number), high: value_of(number) }]
    :lab_result(name) => before + [(try results.get(name)).bounds()]
    :apply(operator) => {
      if before.size < 2 { return none }
      left = before.size - 2
      before[..left] + [try combined_bounds(operator, before[left], before[left + 1])]
    }
  }
}

// A formula that has one value has it whatever the results that are given with `<` really are.
pub proof fn fixed_value_is_certain(
  formula: Formula,
  results: Map<Text, Measurement>,
  actual: Map<Text, Measurement>,
) {
  require formula.has_one_value(results), could_be(results, actual)
  claim if formula.value(results) is some(stated) {
    formula.value(actual) is some(real)
      and (real == stated or (is_at_most(stated, real) and is_at_most(real, stated)))
  }

  if names_no_limit(formula.terms, results) {
    other_results_are_ignored(formula.terms, results, actual)
    return
  }

  operands_are_bounded(formula.terms, results, results)
  operands_are_bounded(formula.terms, results, actual)
  all = bounds_after(formula.terms, results)?.last() else return
  stated = formula.value(results) else return
  real = formula.value(actual) else return
  bounds.order_is_transitive(stated, all.high, all.low)
  bounds.order_is_transitive(real, all.high, all.low)
}

pub fn Formula.result_names(self) -> List<Text> {
  @terms.filter_map(term => if term is :lab_result(name) { some(name) } else { none })
}

// Whether the formula has the same value, whatever the results that are given with `<` really are.
// One that names such a result may still be fixed, as `min(2 - oil, 1)` is for `<0.5`.
pub fn Formula.is_fixed(self, results: Map<Text, Measurement>) -> Bool {
  claim result == @has_one_value(results)

  not @terms.any(term => term is :lab_result(name) and is_limit_in(results, name))
    or (@span(results) is some(span) and span.is_one_number())
}

// Bounds the formula's value. Returns none if it lacks a result, or may divide by zero.
fn Formula.span(self, results: Map<Text, Measurement>) -> Span? {
  claim bounds_after(@terms, results)?.last()
    == if result is some(span) { some(span.value()) } else { none }
  claim never panics except ["deep recursion", Numeral.hundredths]

  var stack = List<Span>()
  for done, term in @terms {
    invariant bounds_after(@terms[..done], results) == stack.map(operand => operand.value())
    invariant operand_count(@terms[..done]) == stack.size

    proof short_from(@terms, done + 1)
    proof unbounded_from(@terms, done + 1, results)

    match term {
      :number(number) => stack.push(Span.only(number.value()))
      :lab_result(name) => stack.push((try results.get(name)).span())
      :apply(operator) => {
        right = pop_operand(edit stack)
        left = pop_operand(edit stack)
        stack.push(try operator.apply_to_spans(left, right))
      }
    }
  }

  pop_operand(edit stack)
}

// Check `is_fixed` first, since a result that's given with `<` is taken at its limit.
pub fn Formula.evaluate(self, results: Map<Text, Measurement>) -> Fraction {
  claim if succeeds { @value(results) == result.value() } else { @value(results) is none }

  claim if fails Undefined.missing_result(name) {
    not results.has(name) and @terms.has(:lab_result(name))
  }

  claim never panics except ["deep recursion", Numeral.hundredths]

  // Nothing stands in for a missing result.
  claim if succeeds {
    every term in @terms {
      if term is :lab_result(name) { results.has(name) }
    }
  }

  var stack = List<Fraction>()
  for done, term in @terms {
    invariant operands_after(@terms[..done], results) == stack.map(operand => operand.value())

    invariant operand_count(@terms[..done]) == stack.size

    proof short_from(@terms, done + 1)
    proof undefined_from(@terms, done + 1, results)

    match term {
      :number(number) => stack.push(number.value())
      :lab_result(name) => {
        measured = results.get(name) else fail Undefined.missing_result(name)
        stack.push(measured.quantity.value())
      }
      :apply(operator) => {
        right = pop_operand(edit stack)
        left = pop_operand(edit stack)
        stack.push(operator.apply(left, right) else fail Undefined.division_by_zero)
      }
    }
  }

  pop_operand(edit stack)
}

fn pop_operand<T>(edit stack: List<T>) -> T {
  stack.pop() else panic("`read` puts each operator after its operands")
}

fn Operator.apply(self, left: Fraction, right: Fraction) -> Fraction? {
  claim combined(self, left.value(), right.value())
    == if result is some(answer) { some(answer.value()) } else { none }

  match self {
    :add => left.plus(right)
    :subtract => left.minus(right)
    :multiply => left.times(right)
    :divide => left.divided_by(right)
    :least => left.least(right)
    :greatest => left.greatest(right)
  }
}

fn Operator.apply_to_spans(self, left: Span, right: Span) -> Span? {
  claim combined_bounds(self, left.value(), right.value())
    == if result is some(answer) { some(answer.value()) } else { none }

  match self {
    :add => left.plus(right)
    :subtract => left.minus(right)
    :multiply => left.times(right)
    :divide => left.divided_by(right)
    :least => left.least(right)
    :greatest => left.greatest(right)
  }
}
