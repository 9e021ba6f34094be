// The lemmas behind the claims on `settle`.
part of settlement

// The weight and the deductions that the next definition names have their figures already.
proof fn sources_are_known(figures: [Figure], inputs: Inputs) {
  spec definitions = inputs.checked.contract.definitions

  require figures.size < definitions.size, are_figures_for(figures, inputs)

  claim match definitions[figures.size].meaning {
    :lab_result(_) => true
    :deduction(deduction) => weight_of(deduction.basis, inputs, figures) is not none
    :weight(remainder) => weight_of(remainder.start, inputs, figures) is not none
      and are_deductions(remainder.less, inputs.checked, figures)
  }
}

// A weight is the delivered one less some of the deductions, each taken once. So it's at least what
// all of them leave.
proof fn weight_is_in_range(name: Str, figures: [Figure], inputs: Inputs) {
  require are_figures_for(figures, inputs)
  claim if weight_of(name, inputs, figures) is some(weight) {
    inputs.delivered.value() - figures.sum(deducted) <= weight <= inputs.delivered.value()
  }

  definitions = inputs.checked.contract.definitions
  subtracted = subtracted_to_make(name, definitions, figures.size)
  weight_is_delivered_less(name, figures.size, figures, inputs)
  prove every other in subtracted { subtracted.count_of(other) <= 1 } by {
    subtracted_at_most_once(other, name, figures.size, inputs.checked)
  }

  some_are_at_most_all(subtracted, figures, inputs.checked)
}

proof fn weight_is_delivered_less(name: Str, at: Int, figures: [Figure], inputs: Inputs) {
  require 0 <= at <= figures.size, are_figures_for(figures, inputs)
  decreases at
  claim if weight_of(name, inputs, figures[..at]) is some(weight) {
    subtracted = subtracted_to_make(name, inputs.checked.contract.definitions, at)
    weight == inputs.delivered.value() - total_named(subtracted, inputs.checked, figures)
  }

  index = inputs.checked.index.get(name) else return
  if index < at and inputs.checked.contract.definitions[index].meaning is :weight(remainder) {
    weight_is_delivered_less(remainder.start, index, figures, inputs)
    prove total_named(remainder.less, inputs.checked, figures[..index])
      == total_named(remainder.less, inputs.checked, figures)
  }
}

proof fn subtracted_at_most_once(deduction: Text, weight: Str, at: Int, checked: CheckedContract) {
  decreases at
  claim subtracted_to_make(weight, checked.contract.definitions, at).count_of(deduction) <= 1

  definitions = checked.contract.definitions
  index = soundness.position_of(weight, definitions) else return
  if index < at and definitions[index].meaning is :weight(remainder) {
    prove soundness.is_sound_remainder(remainder, definitions, index)
    subtracted_at_most_once(deduction, remainder.start, index, checked)
  }
}

proof fn some_are_at_most_all(names: [Text], figures: [Figure], checked: CheckedContract) {
  require figures.size <= checked.contract.definitions.size
  require every name in names { names.count_of(name) <= 1 }
  require every figure in figures { deducted(figure) >= 0 }
  claim 0 <= total_named(names, checked, figures) <= figures.sum(deducted)

  if figures.is_empty() { return }
  some_are_at_most_all(names, figures[..figures.size - 1], checked)
  last_figure_adds(names, figures, checked)
}

// The last figure adds to a total once for each time that it's named.
proof fn last_figure_adds(names: [Text], figures: [Figure], checked: CheckedContract) {
  require 0 < figures.size <= checked.contract.definitions.size

  spec last = figures.size - 1
  claim total_named(names, checked, figures)
    == total_named(names, checked, figures[..last])
      + names.count_of(checked.contract.definitions[last].name) * deducted(figures[last])

  if not names.is_empty() { last_figure_adds(names[..names.size - 1], figures, checked) }
}

// Any settlement begins with the figures so far, so there's none if the next clause is refused.
proof fn refusal_is_final(deduction: Deduction, basis: Integer, figures: [Figure], inputs: Inputs) {
  require is_start_of_settlement(figures, inputs)
  require figures.size < inputs.checked.contract.definitions.size
  require identical(
    inputs.checked.contract.definitions[figures.size].meaning,
    :deduction(deduction),
  )
  require weight_of(deduction.basis, inputs, figures) == basis.value()
  require is_refused(deduction, basis, inputs)

  claim not can_be_settled(inputs.checked, inputs.lot)

  prove every settled: Settlement { not is_settlement_of(settled, inputs.checked, inputs.lot) } by {
    if is_settlement_of(settled, inputs.checked, inputs.lot) {
      settlement_starts_with(settled, figures, inputs)
      if settled.figures[figures.size] is :deduction(charge) {
        charge_is_not_refused(charge, deduction, basis, inputs)
      }
    }
  }
}

// Later deductions can't be negative, so there's none if those so far are too much already.
proof fn excess_is_final(figures: [Figure], inputs: Inputs) {
  require is_start_of_settlement(figures, inputs)
  require figures.sum(deducted) > inputs.delivered.value()
  claim not can_be_settled(inputs.checked, inputs.lot)

  prove every settled: Settlement { not is_settlement_of(settled, inputs.checked, inputs.lot) } by {
    if is_settlement_of(settled, inputs.checked, inputs.lot) {
      settlement_starts_with(settled, figures, inputs)
      prove every figure in settled.figures { deducted(figure) >= 0 }
    }
  }
}

spec fn is_start_of_settlement(figures: [Figure], inputs: Inputs) -> Bool {
  stated_step = inputs.checked.contract.rounding.step
  places = max(inputs.lot.delivered.number.places, stated_step.places)
  inputs.delivered.value() == inputs.lot.delivered.number.scaled_to(places)
    and inputs.step.value() == stated_step.scaled_to(places)
    and inputs.round == inputs.checked.contract.rounding.mode.round
    and are_figures_for(figures, inputs)
}

proof fn settlement_starts_with(settled: Settlement, figures: [Figure], inputs: Inputs) {
  require is_settlement_of(settled, inputs.checked, inputs.lot)
  require is_start_of_settlement(figures, inputs)
  claim settled.delivered == inputs.delivered and settled.step == inputs.step
  claim settled.figures[..figures.size] == figures

  inputs.delivered.equals_by_value(settled.delivered)
  inputs.step.equals_by_value(settled.step)
  figures_are_unique(figures, settled.figures, inputs)
}

proof fn charge_is_not_refused(
  charge: Charge,
  deduction: Deduction,
  basis: Integer,
  inputs: Inputs,
) {
  require charge.basis.value() == basis.value(), is_charge_for(charge, deduction, inputs)
  claim not is_refused(deduction, basis, inputs)

  rate = deduction.rate.value(inputs.lot.results) else return
  if charge.rate is none { return }
  dividend = rate.top * basis.value()
  prove every amount: Integer {
    if is_rounded(amount.value(), dividend, rate.bottom, inputs.step.value(), inputs.round) {
      amount.value() == charge.amount.value()
    }
  } by {
    fraction.rounding_is_unique(
      amount.value(),
      charge.amount.value(),
      dividend,
      rate.bottom,
      inputs.step.value(),
      inputs.round,
    )
  }
}

proof fn figures_are_unique(first: [Figure], all: [Figure], inputs: Inputs) {
  require first.size <= all.size
  require are_figures_for(first, inputs)
  require are_figures_for(all, inputs)
  claim first == all[..first.size]

  if first.is_empty() { return }
  at = first.size - 1
  figures_are_unique(first[..at], all, inputs)
  match (inputs.checked.contract.definitions[at].meaning, first[at], all[at]) {
    (:weight(_), :weight(a), :weight(b)) => a.equals_by_value(b)
    (:deduction(deduction), :deduction(a), :deduction(b)) =>
      charge_is_unique(a, b, deduction, inputs)
    else => {}
  }
}

proof fn charge_is_unique(a: Charge, b: Charge, deduction: Deduction, inputs: Inputs) {
  require a.basis.value() == b.basis.value()
  require is_charge_for(a, deduction, inputs), is_charge_for(b, deduction, inputs)
  claim a == b

  if (a.rate, b.rate) is (some(rate), some(other)) {
    rate.numerator.equals_by_value(other.numerator)
    rate.denominator.equals_by_value(other.denominator)
    dividend = rate.numerator.value() * a.basis.value()
    fraction.rounding_is_unique(
      a.amount.value(),
      b.amount.value(),
      dividend,
      rate.denominator.value(),
      inputs.step.value(),
      inputs.round,
    )
  }

  a.basis.equals_by_value(b.basis)
  a.amount.equals_by_value(b.amount)
}

proof fn charge_is_due(charge: Charge, deduction: Deduction, inputs: Inputs, actual: Lot) {
  require is_charge_for(charge, deduction, inputs), could_be(inputs.lot.results, actual.results)
  claim is_due(charge, deduction, actual, inputs.step, inputs.round)

  prove every condition in deduction.conditions {
    if is_met(condition, inputs.lot) is some(answer) { is_met(condition, actual) == answer }
  } by {
    answer_is_certain(condition, inputs.lot, actual)
  }

  rate = charge.rate else return
  formula.fixed_value_is_certain(deduction.rate, inputs.lot.results, actual.results)
  real = deduction.rate.value(actual.results) else return
  if real != rate.value() {
    equal_rates_round_alike(
      charge.amount.value(),
      rate.value(),
      real,
      charge.basis.value(),
      inputs.step.value(),
      inputs.round,
    )
  }
}

proof fn answer_is_certain(condition: Condition, lot: Lot, actual: Lot) {
  require could_be(lot.results, actual.results)
  claim if is_met(condition, lot) is some(answer) { is_met(condition, actual) == answer }
}

proof fn equal_rates_round_alike(
  amount: Int,
  a: Rational,
  b: Rational,
  basis: Int,
  step: Int,
  round: Round,
) {
  require bounds.is_at_most(a, b), bounds.is_at_most(b, a)
  require is_rounded(amount, a.top * basis, a.bottom, step, round)
  claim is_rounded(amount, b.top * basis, b.bottom, step, round)
}
