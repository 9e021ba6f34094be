// The rules for settling a lot. This is only for claims: settlement.stet does the arithmetic.
part of settlement

pub spec fn deducted(figure: Figure) -> Int {
  if figure is :deduction(charge) { charge.amount.value() } else { 0 }
}

// The figure for the definition of `name`, if it's among those `above`.
spec fn figure_named(name: Str, checked: CheckedContract, above: [Figure]) -> Figure? {
  above.get(try checked.index.get(name))
}

spec fn weight_of(name: Str, inputs: Inputs, above: [Figure]) -> Int? {
  if name == delivered_name { return inputs.delivered.value() }
  if figure_named(name, inputs.checked, above) is some(:weight(weight)) {
    weight.value()
  } else {
    none
  }
}

spec fn is_remainder(
  weight: Integer,
  remainder: Remainder,
  inputs: Inputs,
  above: [Figure],
) -> Bool {
  start = weight_of(remainder.start, inputs, above) else return false
  are_deductions(remainder.less, inputs.checked, above)
    and weight.value() == start - total_named(remainder.less, inputs.checked, above)
}

spec fn are_deductions(names: [Text], checked: CheckedContract, above: [Figure]) -> Bool {
  every name in names { figure_named(name, checked, above) is some(:deduction(_)) }
}

spec fn total_named(names: [Text], checked: CheckedContract, above: [Figure]) -> Int {
  names.sum(name => deducted_by(name, checked, above))
}

spec fn deducted_by(name: Str, checked: CheckedContract, above: [Figure]) -> Int {
  if figure_named(name, checked, above) is some(figure) { deducted(figure) } else { 0 }
}

// It's none if a result that's given with `<` may or may not meet the condition.
spec fn is_met(condition: Condition, lot: Lot) -> Bool? {
  measured = try lot.results.get(condition.result_name)
  threshold = condition.threshold
  excess = measured.quantity.number.digits.value() * threshold.divisor()
    - threshold.number.digits.value() * measured.quantity.divisor()
  if not measured.is_limit {
    return match condition.comparison {
      :above => excess > 0
      :at_least => excess >= 0
      :below => excess < 0
      :at_most => excess <= 0
    }
  }

  // The result is below any threshold that its limit doesn't pass, and is never below zero.
  match condition.comparison {
    :above | :at_least if excess <= 0 => false
    :below | :at_most if excess <= 0 => true
    :at_least if threshold.number.digits.value() == 0 => true
    :below if threshold.number.digits.value() == 0 => false
    else => none
  }
}

spec fn applies(deduction: Deduction, lot: Lot) -> Bool {
  every condition in deduction.conditions { is_met(condition, lot) == true }
}

spec fn is_ruled_out(deduction: Deduction, lot: Lot) -> Bool {
  any condition in deduction.conditions { is_met(condition, lot) == false }
}

spec fn is_within_thresholds(lot: Lot, checked: CheckedContract) -> Bool {
  every definition in checked.contract.definitions {
    if definition.meaning is :deduction(deduction) { is_ruled_out(deduction, lot) }
  }
}

spec fn is_charge_for(charge: Charge, deduction: Deduction, inputs: Inputs) -> Bool {
  Inputs { lot, step, round, .. } = inputs
  amount = charge.amount.value()
  basis = charge.basis.value()
  rate = charge.rate else return is_ruled_out(deduction, lot) and amount == 0
  applies(deduction, lot)
    and deduction.rate.has_one_value(lot.results)
    and deduction.rate.value(lot.results) == rate.value()
    and 0 <= rate.numerator.value() <= rate.denominator.value()
    and 0 <= amount <= basis
    and is_rounded(
      amount,
      rate.numerator.value() * basis,
      rate.denominator.value(),
      step.value(),
      round,
    )
}

// The clause may apply, but that or its rate is left open by a result that's given with `<`. Or its
// rate isn't from 0 to 100%, or is rounded to more than its basis.
spec fn is_refused(deduction: Deduction, basis: Integer, inputs: Inputs) -> Bool {
  Inputs { lot, step, round, .. } = inputs
  if is_ruled_out(deduction, lot) { return false }
  if not applies(deduction, lot) or not deduction.rate.has_one_value(lot.results) { return true }

  rate = deduction.rate.value(lot.results) else return true
  not 0 <= rate.top <= rate.bottom or any amount: Integer {
    amount.value() > basis.value()
      and is_rounded(amount.value(), rate.top * basis.value(), rate.bottom, step.value(), round)
  }
}

// Whether `figure` is right for `meaning`, given the figures above it.
spec fn is_figure_for(figure: Figure, meaning: Meaning, inputs: Inputs, above: [Figure]) -> Bool {
  match meaning {
    :lab_result(_) => figure is :lab_result
    :weight(remainder) =>
      figure is :weight(weight) and is_remainder(weight, remainder, inputs, above)
    :deduction(deduction) => figure is :deduction(charge)
      and weight_of(deduction.basis, inputs, above) == charge.basis.value()
      and is_charge_for(charge, deduction, inputs)
  }
}

// Whether these are the right figures for the contract's first definitions.
spec fn are_figures_for(figures: [Figure], inputs: Inputs) -> Bool {
  definitions = inputs.checked.contract.definitions
  figures.size <= definitions.size and every at, figure in figures {
    is_figure_for(figure, definitions[at].meaning, inputs, figures[..at])
  }
}

spec fn Settlement.inputs(self, checked: CheckedContract, lot: Lot) -> Inputs {
  round = checked.contract.rounding.mode.round
  Inputs { checked, lot, delivered: @delivered, step: @step, round }
}

// All the rules for settling a lot.
pub spec fn is_settlement_of(settled: Settlement, checked: CheckedContract, lot: Lot) -> Bool {
  Settlement { places, step, delivered, figures, payable } = settled
  stated_step = checked.contract.rounding.step

  // The lot has every result that a clause names, and is in the contract's units. It has no
  // declared result above 100%, and no figure that the contract works out.
  availability.is_available(lot, checked.contract)
    // The delivered weight is the lot's, and the step is the contract's.
    and places == max(lot.delivered.number.places, stated_step.places)
    and delivered.value() == lot.delivered.number.scaled_to(places)
    and step.value() == stated_step.scaled_to(places)
    // Every deduction and weight is worked out from just the figures that it names.
    and figures.size == checked.contract.definitions.size
    and are_figures_for(figures, settled.inputs(checked, lot))
    // The deductions account for all of the difference, and never leave less than nothing.
    and figures.sum(deducted) == delivered.value() - payable.value()
    and 0 <= payable.value() <= delivered.value()
}

pub spec fn can_be_settled(checked: CheckedContract, lot: Lot) -> Bool {
  any settled: Settlement { is_settlement_of(settled, checked, lot) }
}
