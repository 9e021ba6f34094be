// A formula's exact value: first what claims mean by it, and then the code that works it out.
part of formula

// The formula's exact value. It has none if it lacks a result or divides by zero. A result that's
// given with `<` is taken at its limit, so this only means something if it `has_one_value`.
pub spec fn Formula.value(self, results: Map<Text, Measurement>) -> Rational? {
  (try operands_after(@terms, results)).last()
}

// The values that are waiting for an operator, once these terms have been worked out.
spec fn operands_after(terms: [Term], results: Map<Text, Measurement>) -> List<Rational>? {
  last = terms.last() else return some([])
  before = try operands_after(terms[..terms.size - 1], results)
  match last {
    :number(number) => before + [value_of(number)]
    :lab_result(name) => before + [value_of((try results.get(name)).quantity)]
    :apply(operator) => {
      if before.size < 2 { return none }
      left = before.size - 2
      before[..left] + [try combined(operator, before[left], before[left + 1])]
    }
  }
}

// Both operands have a positive `bottom`, and so does the result.
pub spec fn combined(operator: Operator, left: Rational, right: Rational) -> Rational? {
  // Over this common denominator, the operands are a and b.
  bottom = left.bottom * right.bottom
  a = left.top * right.bottom
  b = right.top * left.bottom
  match operator {
    :add => Rational { top: a + b, bottom }
    :subtract => Rational { top: a - b, bottom }
    :multiply => Rational { top: left.top * right.top, bottom }
    :divide if b > 0 => Rational { top: a, bottom: b }
    :divide if b < 0 => Rational { top: -a, bottom: -b }
    :divide => none
    :least => if a <= b { left } else { right }
    :greatest => if a >= b { left } else { right }
  }
}

pub type Undefined = missing_result(Text) | division_by_zero

// Check `is_fixed` first, since a result that's given with `<` is taken at its limit.
pub fn Formula.evaluate(self, results: Map<Text, Measurement>) -> Fraction {
  claim if succeeds { @value(results) == result.value() } else { @value(results) is none }

  claim if fails Undefined.missing_result(name) {
    not results.has(name) and @terms.has(:lab_result(name))
  }

  claim never panics except ["deep recursion", Numeral.hundredths]

  // Nothing stands in for a missing result.
  claim if succeeds {
    every term in @terms {
      if term is :lab_result(name) { results.has(name) }
    }
  }

  var stack = List<Fraction>()
  for done, term in @terms {
    invariant operands_after(@terms[..done], results) == stack.map(operand => operand.value())

    invariant operand_count(@terms[..done]) == stack.size

    proof short_from(@terms, done + 1)
    proof undefined_from(@terms, done + 1, results)

    match term {
      :number(number) => stack.push(number.value())
      :lab_result(name) => {
        measured = results.get(name) else fail Undefined.missing_result(name)
        stack.push(measured.quantity.value())
      }
      :apply(operator) => {
        right = pop_operand(edit stack)
        left = pop_operand(edit stack)
        stack.push(operator.apply(left, right) else fail Undefined.division_by_zero)
      }
    }
  }

  pop_operand(edit stack)
}

fn Operator.apply(self, left: Fraction, right: Fraction) -> Fraction? {
  claim combined(self, left.value(), right.value())
    == if result is some(answer) { some(answer.value()) } else { none }

  match self {
    :add => left.plus(right)
    :subtract => left.minus(right)
    :multiply => left.times(right)
    :divide => left.divided_by(right)
    :least => left.least(right)
    :greatest => left.greatest(right)
  }
}
