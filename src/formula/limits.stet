// Bounds a formula, to see whether the results that are given with `<` make a difference to it.
part of formula

// The formula names no result that's given with `<`, or else its bounds meet.
pub spec fn Formula.has_one_value(self, results: Map<Text, Measurement>) -> Bool {
  names_no_limit(@terms, results)
    or (bounds_after(@terms, results)?.last() is some(all)
      and is_at_most(all.high, all.low)
      and is_at_most(all.low, all.high))
}

spec fn names_no_limit(terms: [Term], results: Map<Text, Measurement>) -> Bool {
  every term in terms {
    if term is :lab_result(name) and results.get(name) is some(measured) { not measured.is_limit }
  }
}

// The bounds that are waiting for an operator, once these terms have been worked out.
spec fn bounds_after(terms: [Term], results: Map<Text, Measurement>) -> List<Bounds>? {
  last = terms.last() else return some([])
  before = try bounds_after(terms[..terms.size - 1], results)
  match last {
    :number(number) => before + [Bounds { low: value_of(number), high: value_of(number) }]
    :lab_result(name) => before + [(try results.get(name)).bounds()]
    :apply(operator) => {
      if before.size < 2 { return none }
      left = before.size - 2
      before[..left] + [try combined_bounds(operator, before[left], before[left + 1])]
    }
  }
}

// Whether the formula has the same value, whatever the results that are given with `<` really are.
// One that names such a result may still be fixed, as `min(2 - oil, 1)` is for `<0.5`.
pub fn Formula.is_fixed(self, results: Map<Text, Measurement>) -> Bool {
  claim result == @has_one_value(results)

  not @terms.any(term => term is :lab_result(name) and is_limit_in(results, name))
    or (@span(results) is some(span) and span.is_one_number())
}

// The results that the formula names and that are given with `<`, in the order that it names them.
pub fn Formula.limits_in(self, results: Map<Text, Measurement>) -> Map<Text, Measurement> {
  var limits = Map<Text, Measurement>()
  for term in @terms {
    if term is :lab_result(name) and is_limit_in(results, name) { limits[name] = results[name] }
  }

  limits
}

// Bounds the formula's value. Returns none if it lacks a result, or may divide by zero.
fn Formula.span(self, results: Map<Text, Measurement>) -> Span? {
  claim bounds_after(@terms, results)?.last()
    == if result is some(span) { some(span.value()) } else { none }
  claim never panics except ["deep recursion", Numeral.hundredths]

  var stack = List<Span>()
  for done, term in @terms {
    invariant bounds_after(@terms[..done], results) == stack.map(operand => operand.value())
    invariant operand_count(@terms[..done]) == stack.size

    proof short_from(@terms, done + 1)
    proof unbounded_from(@terms, done + 1, results)

    match term {
      :number(number) => stack.push(Span.only(number.value()))
      :lab_result(name) => stack.push((try results.get(name)).span())
      :apply(operator) => {
        right = pop_operand(edit stack)
        left = pop_operand(edit stack)
        stack.push(try operator.apply_to_spans(left, right))
      }
    }
  }

  pop_operand(edit stack)
}

fn Operator.apply_to_spans(self, left: Span, right: Span) -> Span? {
  claim combined_bounds(self, left.value(), right.value())
    == if result is some(answer) { some(answer.value()) } else { none }

  match self {
    :add => left.plus(right)
    :subtract => left.minus(right)
    :multiply => left.times(right)
    :divide => left.divided_by(right)
    :least => left.least(right)
    :greatest => left.greatest(right)
  }
}

// A formula that has one value has it whatever the results that are given with `<` really are.
pub proof fn fixed_value_is_certain(
  formula: Formula,
  results: Map<Text, Measurement>,
  actual: Map<Text, Measurement>,
) {
  require formula.has_one_value(results), could_be(results, actual)
  claim if formula.value(results) is some(stated) {
    formula.value(actual) is some(real)
      and (real == stated or (is_at_most(stated, real) and is_at_most(real, stated)))
  }

  if names_no_limit(formula.terms, results) {
    other_results_are_ignored(formula.terms, results, actual)
    return
  }

  operands_are_bounded(formula.terms, results, results)
  operands_are_bounded(formula.terms, results, actual)
  all = bounds_after(formula.terms, results)?.last() else return
  stated = formula.value(results) else return
  real = formula.value(actual) else return
  bounds.order_is_transitive(stated, all.high, all.low)
  bounds.order_is_transitive(real, all.high, all.low)
}
