// The lemmas behind the claims on a formula's value and its bounds.
part of formula

proof fn operands_are_bounded(
  terms: [Term],
  results: Map<Text, Measurement>,
  actual: Map<Text, Measurement>,
) {
  require every name, measured in results {
    actual.get(name) is some(other) and measured.bounds().has(value_of(other.quantity))
  }

  claim if bounds_after(terms, results) is some(stack) {
    operands_after(terms, actual) is some(values)
      and values.size == stack.size
      and every at, value in values { stack[at].has(value) }
  }

  last = terms.last() else return
  earlier = terms[..terms.size - 1]
  operands_are_bounded(earlier, results, actual)
  stack = bounds_after(earlier, results) else return
  values = operands_after(earlier, actual) else return
  if last is :apply(operator) and stack.size >= 2 {
    left = stack.size - 2
    bounds.bounds_hold(operator, stack[left], stack[left + 1], values[left], values[left + 1])
  }
}

proof fn other_results_are_ignored(
  terms: [Term],
  results: Map<Text, Measurement>,
  actual: Map<Text, Measurement>,
) {
  require every term in terms {
    if term is :lab_result(name) { results.get(name) == actual.get(name) }
  }

  claim operands_after(terms, results) == operands_after(terms, actual)

  if not terms.is_empty() {
    other_results_are_ignored(terms[..terms.size - 1], results, actual)
  }
}

// A formula has no bounds if its first terms have none.
proof fn unbounded_from(terms: [Term], count: Int, results: Map<Text, Measurement>) {
  require 0 <= count <= terms.size
  claim if bounds_after(terms[..count], results) is none { bounds_after(terms, results) is none }

  if count < terms.size { unbounded_from(terms[..terms.size - 1], count, results) }
}

// A formula has no value if its first terms have none.
proof fn undefined_from(terms: [Term], count: Int, results: Map<Text, Measurement>) {
  require 0 <= count <= terms.size
  claim if operands_after(terms[..count], results) is none {
    operands_after(terms, results) is none
  }

  if count < terms.size { undefined_from(terms[..terms.size - 1], count, results) }
}

// An operator that lacks an operand spoils all that follows it.
proof fn short_from(terms: [Term], count: Int) {
  require 0 <= count <= terms.size
  claim if operand_count(terms[..count]) is none { operand_count(terms) is none }

  if count < terms.size { short_from(terms[..terms.size - 1], count) }
}
