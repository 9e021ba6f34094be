// The lemmas behind the claims on `settle`.
part of settlement

// The weight and the deductions that the next definition names have their figures already.
proof fn sources_are_known(
  figures: [Figure],
  checked: CheckedContract,
  lot: Lot,
  delivered: Integer,
  step: Integer,
) {
  spec definitions = checked.contract.definitions

  require figures.size < definitions.size, are_figures_for(figures, checked, lot, delivered, step)

  claim match definitions[figures.size].meaning {
    :lab_result(_) => true
    :deduction(deduction) => weight_of(deduction.basis, checked, delivered, figures) is not none
    :weight(remainder) => weight_of(remainder.start, checked, delivered, figures) is not none
      and are_deductions(remainder.less, checked, figures)
  }
}

// A weight is the delivered one less some of the deductions, each taken once. So it's at least what
// all of them leave.
proof fn weight_is_in_range(
  name: Str,
  figures: [Figure],
  checked: CheckedContract,
  lot: Lot,
  delivered: Integer,
  step: Integer,
) {
  require are_figures_for(figures, checked, lot, delivered, step)
  claim if weight_of(name, checked, delivered, figures) is some(weight) {
    delivered.value() - figures.sum(deducted) <= weight <= delivered.value()
  }

  definitions = checked.contract.definitions
  subtracted = subtracted_to_make(name, definitions, figures.size)
  weight_is_delivered_less(name, figures.size, figures, checked, lot, delivered, step)
  prove every other in subtracted { subtracted.count_of(other) <= 1 } by {
    subtracted_at_most_once(other, name, figures.size, checked)
  }

  some_are_at_most_all(subtracted, figures, checked)
}

proof fn weight_is_delivered_less(
  name: Str,
  at: Int,
  figures: [Figure],
  checked: CheckedContract,
  lot: Lot,
  delivered: Integer,
  step: Integer,
) {
  require 0 <= at <= figures.size, are_figures_for(figures, checked, lot, delivered, step)
  decreases at
  claim if weight_of(name, checked, delivered, figures[..at]) is some(weight) {
    subtracted = subtracted_to_make(name, checked.contract.definitions, at)
    weight == delivered.value() - total_named(subtracted, checked, figures)
  }

  index = checked.index.get(name) else return
  if index < at and checked.contract.definitions[index].meaning is :weight(remainder) {
    weight_is_delivered_less(remainder.start, index, figures, checked, lot, delivered, step)
    prove total_named(remainder.less, checked, figures[..index])
      == total_named(remainder.less, checked, figures)
  }
}

proof fn subtracted_at_most_once(deduction: Text, weight: Str, at: Int, checked: CheckedContract) {
  decreases at
  claim subtracted_to_make(weight, checked.contract.definitions, at).count_of(deduction) <= 1

  definitions = checked.contract.definitions
  index = soundness.position_of(weight, definitions) else return
  if index < at and definitions[index].meaning is :weight(remainder) {
    prove soundness.is_sound_remainder(remainder, definitions, index)
    subtracted_at_most_once(deduction, remainder.start, index, checked)
  }
}

proof fn some_are_at_most_all(names: [Text], figures: [Figure], checked: CheckedContract) {
  require figures.size <= checked.contract.definitions.size
  require every name in names { names.count_of(name) <= 1 }
  require every figure in figures { deducted(figure) >= 0 }
  claim 0 <= total_named(names, checked, figures) <= figures.sum(deducted)

  if figures.is_empty() { return }
  some_are_at_most_all(names, figures[..figures.size - 1], checked)
  last_figure_adds(names, figures, checked)
}

// The last figure adds to a total once for each time that it's named.
proof fn last_figure_adds(names: [Text], figures: [Figure], checked: CheckedContract) {
  require 0 < figures.size <= checked.contract.definitions.size

  spec last = figures.size - 1
  claim total_named(names, checked, figures)
    == total_named(names, checked, figures[..last])
      + names.count_of(checked.contract.definitions[last].name) * deducted(figures[last])

  if not names.is_empty() { last_figure_adds(names[..names.size - 1], figures, checked) }
}

// Any settlement begins with the figures so far, so there's none if the next clause is refused.
proof fn refusal_is_final(
  deduction: Deduction,
  basis: Integer,
  figures: [Figure],
  checked: CheckedContract,
  lot: Lot,
  delivered: Integer,
  step: Integer,
) {
  spec round = checked.contract.rounding.mode.round

  require is_start_of_settlement(figures, checked, lot, delivered, step)
  require figures.size < checked.contract.definitions.size
  require identical(checked.contract.definitions[figures.size].meaning, :deduction(deduction))
  require weight_of(deduction.basis, checked, delivered, figures) == basis.value()
  require is_refused(deduction, basis, lot, step, round)

  claim not can_be_settled(checked, lot)

  prove every settled: Settlement { not is_settlement_of(settled, checked, lot) } by {
    if is_settlement_of(settled, checked, lot) {
      settlement_starts_with(settled, figures, checked, lot, delivered, step)
      if settled.figures[figures.size] is :deduction(charge) {
        charge_is_not_refused(charge, deduction, basis, lot, step, round)
      }
    }
  }
}

// Later deductions can't be negative, so there's none if those so far are too much already.
proof fn excess_is_final(
  figures: [Figure],
  checked: CheckedContract,
  lot: Lot,
  delivered: Integer,
  step: Integer,
) {
  require is_start_of_settlement(figures, checked, lot, delivered, step)
  require figures.sum(deducted) > delivered.value()
  claim not can_be_settled(checked, lot)

  prove every settled: Settlement { not is_settlement_of(settled, checked, lot) } by {
    if is_settlement_of(settled, checked, lot) {
      settlement_starts_with(settled, figures, checked, lot, delivered, step)
      prove every figure in settled.figures { deducted(figure) >= 0 }
    }
  }
}

spec fn is_start_of_settlement(
  figures: [Figure],
  checked: CheckedContract,
  lot: Lot,
  delivered: Integer,
  step: Integer,
) -> Bool {
  stated_step = checked.contract.rounding.step
  places = max(lot.delivered.number.places, stated_step.places)
  delivered.value() == lot.delivered.number.scaled_to(places)
    and step.value() == stated_step.scaled_to(places)
    and are_figures_for(figures, checked, lot, delivered, step)
}

proof fn settlement_starts_with(
  settled: Settlement,
  figures: [Figure],
  checked: CheckedContract,
  lot: Lot,
  delivered: Integer,
  step: Integer,
) {
  require is_settlement_of(settled, checked, lot)
  require is_start_of_settlement(figures, checked, lot, delivered, step)
  claim settled.delivered == delivered and settled.step == step
  claim settled.figures[..figures.size] == figures

  delivered.equals_by_value(settled.delivered)
  step.equals_by_value(settled.step)
  figures_are_unique(figures, settled.figures, checked, lot, delivered, step)
}

proof fn charge_is_not_refused(
  charge: Charge,
  deduction: Deduction,
  basis: Integer,
  lot: Lot,
  step: Integer,
  round: Round,
) {
  require charge.basis.value() == basis.value(), is_charge_for(charge, deduction, lot, step, round)
  claim not is_refused(deduction, basis, lot, step, round)

  rate = deduction.rate.value(lot.results) else return
  if charge.rate is none { return }
  dividend = rate.top * basis.value()
  prove every amount: Integer {
    if is_rounded(amount.value(), dividend, rate.bottom, step.value(), round) {
      amount.value() == charge.amount.value()
    }
  } by {
    fraction.rounding_is_unique(
      amount.value(),
      charge.amount.value(),
      dividend,
      rate.bottom,
      step.value(),
      round,
    )
  }
}

proof fn figures_are_unique(
  first: [Figure],
  all: [Figure],
  checked: CheckedContract,
  lot: Lot,
  delivered: Integer,
  step: Integer,
) {
  require first.size <= all.size
  require are_figures_for(first, checked, lot, delivered, step)
  require are_figures_for(all, checked, lot, delivered, step)
  claim first == all[..first.size]

  if first.is_empty() { return }
  at = first.size - 1
  figures_are_unique(first[..at], all, checked, lot, delivered, step)
  match (checked.contract.definitions[at].meaning, first[at], all[at]) {
    (:weight(_), :weight(a), :weight(b)) => a.equals_by_value(b)
    (:deduction(deduction), :deduction(a), :deduction(b)) =>
      charge_is_unique(a, b, deduction, lot, step, checked.contract.rounding.mode.round)
    else => {}
  }
}

proof fn charge_is_unique(
  a: Charge,
  b: Charge,
  deduction: Deduction,
  lot: Lot,
  step: Integer,
  round: Round,
) {
  require a.basis.value() == b.basis.value()
  require is_charge_for(a, deduction, lot, step, round),
    is_charge_for(b, deduction, lot, step, round)
  claim a == b

  if (a.rate, b.rate) is (some(rate), some(other)) {
    rate.numerator.equals_by_value(other.numerator)
    rate.denominator.equals_by_value(other.denominator)
    dividend = rate.numerator.value() * a.basis.value()
    fraction.rounding_is_unique(
      a.amount.value(),
      b.amount.value(),
      dividend,
      rate.denominator.value(),
      step.value(),
      round,
    )
  }

  a.basis.equals_by_value(b.basis)
  a.amount.equals_by_value(b.amount)
}

proof fn charge_is_due(
  charge: Charge,
  deduction: Deduction,
  lot: Lot,
  actual: Lot,
  step: Integer,
  round: Round,
) {
  require is_charge_for(charge, deduction, lot, step, round), could_be(lot.results, actual.results)
  claim is_due(charge, deduction, actual, step, round)

  prove every condition in deduction.conditions {
    if is_met(condition, lot) is some(answer) { is_met(condition, actual) == answer }
  } by {
    answer_is_certain(condition, lot, actual)
  }

  rate = charge.rate else return
  formula.fixed_value_is_certain(deduction.rate, lot.results, actual.results)
  real = deduction.rate.value(actual.results) else return
  if real != rate.value() {
    equal_rates_round_alike(
      charge.amount.value(),
      rate.value(),
      real,
      charge.basis.value(),
      step.value(),
      round,
    )
  }
}

proof fn answer_is_certain(condition: Condition, lot: Lot, actual: Lot) {
  require could_be(lot.results, actual.results)
  claim if is_met(condition, lot) is some(answer) { is_met(condition, actual) == answer }
}

proof fn equal_rates_round_alike(
  amount: Int,
  a: Rational,
  b: Rational,
  basis: Int,
  step: Int,
  round: Round,
) {
  require bounds.is_at_most(a, b), bounds.is_at_most(b, a)
  require is_rounded(amount, a.top * basis, a.bottom, step, round)
  claim is_rounded(amount, b.top * basis, b.bottom, step, round)
}
