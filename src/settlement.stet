// Works out the deductions and the payable weight of one lot under one contract.
//
// Every weight here is a whole count of the same decimal place. A deduction is rounded once, and
// from then on weights are only subtracted, so they add up exactly.
part proofs/settlement

import big { Integer }
import ./availability
import ./bounds
import ./checks { CheckedContract }
import ./contract { Comparison, Condition, Deduction, Definition, Meaning, Remainder }
import ./formula { Formula }
import ./fraction { Fraction, Rational, is_rounded }
import ./lot { Lot, delivered_name }
import ./measurement { could_be, is_limit_in }
import ./numeral { Numeral }
import ./problem { Problem, Rejected }
import ./soundness { subtracted_to_make }

// There's one figure for each of the contract's definitions, in the same order.
pub data Settlement {
  places: Size,
  step: Integer,
  delivered: Integer,
  figures: List<Figure>,
  payable: Integer,
}

pub type Figure = lab_result | weight(Integer) | deduction(Charge)

// `rate` is none if the clause doesn't apply to this lot.
pub data Charge { basis: Integer, rate: Fraction?, amount: Integer }

type Refusal =
  | undecided(question: Text)
  | rate_not_fixed(Formula)
  | division_by_zero
  | negative_rate
  | rate_above_whole
  | rounded_above_basis
  | exceeds_delivered

pub spec fn deducted(figure: Figure) -> Int {
  if figure is :deduction(charge) { charge.amount.value() } else { 0 }
}

// The figure for the definition of `name`, if it's among those `above`.
spec fn figure_named(name: Str, checked: CheckedContract, above: [Figure]) -> Figure? {
  above.get(try checked.index.get(name))
}

spec fn weight_of(
  name: Str,
  checked: CheckedContract,
  delivered: Integer,
  above: [Figure],
) -> Int? {
  if name == delivered_name { return delivered.value() }
  if figure_named(name, checked, above) is some(:weight(weight)) { weight.value() } else { none }
}

spec fn is_remainder(
  weight: Integer,
  remainder: Remainder,
  checked: CheckedContract,
  delivered: Integer,
  above: [Figure],
) -> Bool {
  start = weight_of(remainder.start, checked, delivered, above) else return false
  are_deductions(remainder.less, checked, above)
    and weight.value() == start - total_named(remainder.less, checked, above)
}

spec fn are_deductions(names: [Text], checked: CheckedContract, above: [Figure]) -> Bool {
  every name in names { figure_named(name, checked, above) is some(:deduction(_)) }
}

spec fn total_named(names: [Text], checked: CheckedContract, above: [Figure]) -> Int {
  names.sum(name => deducted_by(name, checked, above))
}

spec fn deducted_by(name: Str, checked: CheckedContract, above: [Figure]) -> Int {
  if figure_named(name, checked, above) is some(figure) { deducted(figure) } else { 0 }
}

// It's none if a result that's given with `<` may or may not meet the condition.
spec fn is_met(condition: Condition, lot: Lot) -> Bool? {
  measured = try lot.results.get(condition.result_name)
  threshold = condition.threshold
  excess = measured.quantity.number.digits.value() * threshold.divisor()
    - threshold.number.digits.value() * measured.quantity.divisor()
  if not measured.is_limit {
    return match condition.comparison {
      :above => excess > 0
      :at_least => excess >= 0
      :below => excess < 0
      :at_most => excess <= 0
    }
  }

  // The result is below any threshold that its limit doesn't pass, and is never below zero.
  match condition.comparison {
    :above | :at_least if excess <= 0 => false
    :below | :at_most if excess <= 0 => true
    :at_least if threshold.number.digits.value() == 0 => true
    :below if threshold.number.digits.value() == 0 => false
    else => none
  }
}

spec fn applies(deduction: Deduction, lot: Lot) -> Bool {
  every condition in deduction.conditions { is_met(condition, lot) == true }
}

spec fn is_ruled_out(deduction: Deduction, lot: Lot) -> Bool {
  any condition in deduction.conditions { is_met(condition, lot) == false }
}

spec fn is_within_thresholds(lot: Lot, checked: CheckedContract) -> Bool {
  every definition in checked.contract.definitions {
    if definition.meaning is :deduction(deduction) { is_ruled_out(deduction, lot) }
  }
}

spec fn is_charge_for(
  charge: Charge,
  deduction: Deduction,
  lot: Lot,
  step: Integer,
  round: Round,
) -> Bool {
  amount = charge.amount.value()
  basis = charge.basis.value()
  rate = charge.rate else return is_ruled_out(deduction, lot) and amount == 0
  applies(deduction, lot)
    and deduction.rate.has_one_value(lot.results)
    and deduction.rate.value(lot.results) == rate.value()
    and 0 <= rate.numerator.value() <= rate.denominator.value()
    and 0 <= amount <= basis
    and is_rounded(
      amount,
      rate.numerator.value() * basis,
      rate.denominator.value(),
      step.value(),
      round,
    )
}

// The clause may apply, but that or its rate is left open by a result that's given with `<`. Or its
// rate isn't from 0 to 100%, or is rounded to more than its basis.
spec fn is_refused(
  deduction: Deduction,
  basis: Integer,
  lot: Lot,
  step: Integer,
  round: Round,
) -> Bool {
  if is_ruled_out(deduction, lot) { return false }
  if not applies(deduction, lot) or not deduction.rate.has_one_value(lot.results) { return true }
  rate = deduction.rate.value(lot.results) else return true
  not 0 <= rate.top <= rate.bottom or any amount: Integer {
    amount.value() > basis.value()
      and is_rounded(amount.value(), rate.top * basis.value(), rate.bottom, step.value(), round)
  }
}

// Whether `figure` is right for `meaning`, given the figures above it.
spec fn is_figure_for(
  figure: Figure,
  meaning: Meaning,
  checked: CheckedContract,
  lot: Lot,
  delivered: Integer,
  step: Integer,
  above: [Figure],
) -> Bool {
  match meaning {
    :lab_result(_) => figure is :lab_result
    :weight(remainder) =>
      figure is :weight(weight) and is_remainder(weight, remainder, checked, delivered, above)
    :deduction(deduction) => figure is :deduction(charge)
      and weight_of(deduction.basis, checked, delivered, above) == charge.basis.value()
      and is_charge_for(charge, deduction, lot, step, checked.contract.rounding.mode.round)
  }
}

// Whether these are the right figures for the contract's first definitions.
spec fn are_figures_for(
  figures: [Figure],
  checked: CheckedContract,
  lot: Lot,
  delivered: Integer,
  step: Integer,
) -> Bool {
  definitions = checked.contract.definitions
  figures.size <= definitions.size and every at, figure in figures {
    is_figure_for(figure, definitions[at].meaning, checked, lot, delivered, step, figures[..at])
  }
}

// All the rules for settling a lot.
pub spec fn is_settlement_of(settled: Settlement, checked: CheckedContract, lot: Lot) -> Bool {
  Settlement { places, step, delivered, figures, payable } = settled
  stated_step = checked.contract.rounding.step

  // The lot has every result that a clause names, and is in the contract's units. It has no
  // declared result above 100%, and no figure that the contract works out.
  availability.is_available(lot, checked.contract)
    // The delivered weight is the lot's, and the step is the contract's.
    and places == max(lot.delivered.number.places, stated_step.places)
    and delivered.value() == lot.delivered.number.scaled_to(places)
    and step.value() == stated_step.scaled_to(places)
    // Every deduction and weight is worked out from just the figures that it names.
    and figures.size == checked.contract.definitions.size
    and are_figures_for(figures, checked, lot, delivered, step)
    // The deductions account for all of the difference, and never leave less than nothing.
    and figures.sum(deducted) == delivered.value() - payable.value()
    and 0 <= payable.value() <= delivered.value()
}

pub spec fn can_be_settled(checked: CheckedContract, lot: Lot) -> Bool {
  any settled: Settlement { is_settlement_of(settled, checked, lot) }
}

pub fn settle(checked: CheckedContract, lot: Lot) -> Settlement {
  claim if succeeds { is_settlement_of(result, checked, lot) }

  // A lot is only rejected if no figures would meet those rules.
  claim if fails { not can_be_settled(checked, lot) }

  // A lot that's within every threshold is paid in full.
  claim if availability.is_available(lot, checked.contract) and is_within_thresholds(lot, checked) {
    succeeds and result.payable.value() == result.delivered.value()
  }

  // It always ends with one or the other. `hundredths` could only overflow at 2^56 decimal places.
  claim terminates
  claim never panics except ["deep recursion", Numeral.hundredths]

  problems = availability.problems(checked.contract, lot)
  if not problems.is_empty() { fail Rejected { problems } }

  rounding = checked.contract.rounding
  places = max(lot.delivered.number.places, rounding.step.places)
  step = rounding.step.units(places)
  delivered = lot.delivered.number.units(places)
  var figures = List<Figure>(), payable = delivered
  for done, definition in checked.contract.definitions {
    invariant figures.size == done and 0 <= payable.value() <= delivered.value()
    invariant figures.sum(deducted) == delivered.value() - payable.value()
    invariant are_figures_for(figures, checked, lot, delivered, step)
    invariant if is_within_thresholds(lot, checked) { payable.value() == delivered.value() }

    proof sources_are_known(figures, checked, lot, delivered, step)

    match definition.meaning {
      :lab_result(_) => figures.push(:lab_result)
      :weight(remainder) => figures.push(:weight(remaining(remainder, checked, delivered, figures)))
      :deduction(deduction) => {
        proof weight_is_in_range(deduction.basis, figures, checked, lot, delivered, step)
        basis = weight_named(deduction.basis, checked, delivered, figures)
        charge = charge_for(deduction, basis, lot, step, rounding.mode.round) catch refusal {
          proof refusal_is_final(deduction, basis, figures, checked, lot, delivered, step)
          fail refusal.rejection(definition, lot)
        }

        payable = payable.sub(charge.amount)
        figures.push(:deduction(charge))
        if payable.negative {
          proof fraction.negative_is_below_zero(payable)
          proof excess_is_final(figures, checked, lot, delivered, step)
          fail Refusal.exceeds_delivered.rejection(definition, lot)
        }
      }
    }
  }

  Settlement { places, step, delivered, figures, payable }
}

// No deduction is negative or more than its basis, and no named weight is less than the payable
// weight or more than was delivered.
pub proof fn figures_are_in_range(settled: Settlement, checked: CheckedContract, lot: Lot) {
  require is_settlement_of(settled, checked, lot)
  claim every at, figure in settled.figures {
    match figure {
      :lab_result => true
      :deduction(charge) => 0 <= charge.amount.value() <= charge.basis.value()
      :weight(weight) => settled.payable.value() <= weight.value() <= settled.delivered.value()
    }
  } by {
    name = checked.contract.definitions[at].name
    weight_is_in_range(name, settled.figures, checked, lot, settled.delivered, settled.step)
  }
}

// A result is never compared with a threshold in another unit.
pub proof fn units_agree(settled: Settlement, checked: CheckedContract, lot: Lot) {
  require is_settlement_of(settled, checked, lot)
  claim every definition in checked.contract.definitions {
    if definition.meaning is :deduction(deduction) {
      every condition in deduction.conditions {
        lot.results.get(condition.result_name)?.quantity.unit == condition.threshold.unit
      }
    }
  }
}

// Nothing is paid on a percentage above 100, unless the contract has never heard of its name.
pub proof fn percentages_are_possible(settled: Settlement, checked: CheckedContract, lot: Lot) {
  require is_settlement_of(settled, checked, lot)
  claim every name, measured in lot.results {
    given = measured.quantity
    if given.unit == "%" and checked.index.has(name) {
      given.number.digits.value() <= 100 * big.power(10, given.number.places)
    }
  }
}

// Nobody gains or loses by a lab's limit. Whatever the true results are, each clause would deduct
// just the same from its basis.
pub proof fn limits_change_no_deduction(
  settled: Settlement,
  checked: CheckedContract,
  lot: Lot,
  actual: Lot,
) {
  spec round = checked.contract.rounding.mode.round

  require is_settlement_of(settled, checked, lot), could_be(lot.results, actual.results)

  claim every at, definition in checked.contract.definitions {
    if definition.meaning is :deduction(deduction) {
      settled.figures[at] is :deduction(charge)
        and is_due(charge, deduction, actual, settled.step, round)
    }
  } by {
    if definition.meaning is :deduction(deduction) and settled.figures[at] is :deduction(charge) {
      charge_is_due(charge, deduction, lot, actual, settled.step, round)
    }
  }
}

// The amount is nothing if a condition fails, and otherwise the rate's share of the basis.
spec fn is_due(
  charge: Charge,
  deduction: Deduction,
  lot: Lot,
  step: Integer,
  round: Round,
) -> Bool {
  amount = charge.amount.value()
  if is_ruled_out(deduction, lot) { return amount == 0 }
  applies(deduction, lot)
    and deduction.rate.value(lot.results) is some(rate)
    and is_rounded(amount, rate.top * charge.basis.value(), rate.bottom, step.value(), round)
}

// The rules leave no choice, so `settle` gives the only settlement that meets them.
pub proof fn settlement_is_unique(
  a: Settlement,
  b: Settlement,
  checked: CheckedContract,
  lot: Lot,
) {
  require is_settlement_of(a, checked, lot), is_settlement_of(b, checked, lot)
  claim a == b

  settlement_starts_with(a, b.figures, checked, lot, b.delivered, b.step)
  a.payable.equals_by_value(b.payable)
}

fn weight_named(
  name: Str,
  checked: CheckedContract,
  delivered: Integer,
  above: [Figure],
) -> Integer {
  proved require weight_of(name, checked, delivered, above) is not none
  claim weight_of(name, checked, delivered, above) == result.value()

  if name == delivered_name { return delivered }
  :weight(weight) = above[checked.index[name]] else panic("the contract was checked")
  weight
}

fn remaining(
  remainder: Remainder,
  checked: CheckedContract,
  delivered: Integer,
  above: [Figure],
) -> Integer {
  proved require weight_of(remainder.start, checked, delivered, above) is not none
  proved require are_deductions(remainder.less, checked, above)
  claim is_remainder(result, remainder, checked, delivered, above)

  var left = weight_named(remainder.start, checked, delivered, above)
  for name in remainder.less {
    :deduction(charge) = above[checked.index[name]] else panic("the contract was checked")
    left = left.sub(charge.amount)
  }

  left
}

fn charge_for(
  deduction: Deduction,
  basis: Integer,
  lot: Lot,
  step: Integer,
  round: Round,
) -> Charge {
  proved require basis.value() >= 0, step.value() > 0
  proved require availability.has_results_for(lot, deduction)
  claim if succeeds {
    result.basis == basis and is_charge_for(result, deduction, lot, step, round)
  }

  claim if fails { is_refused(deduction, basis, lot, step, round) }

  // The rate is only evaluated if the clause applies, so a condition can guard a division.
  if deduction.conditions.any(condition => holds(condition, lot) == false) {
    return Charge { basis, rate: none, amount: Integer.from_int(0) }
  }

  for condition in deduction.conditions {
    if is_limit_in(lot.results, condition.result_name) and holds(condition, lot) is none {
      fail Refusal.undecided(describe(condition, lot, "is"))
    }
  }

  if not deduction.rate.is_fixed(lot.results) { fail Refusal.rate_not_fixed(deduction.rate) }

  rate = deduction.rate.evaluate(lot.results) catch reason {
    match reason {
      :division_by_zero => fail Refusal.division_by_zero
      :missing_result(_) => panic("the lot's results were checked")
    }
  }

  proof fraction.negative_is_below_zero(rate.numerator)
  if rate.numerator.negative { fail Refusal.negative_rate }
  if rate.is_above_one() { fail Refusal.rate_above_whole }
  amount = rate.share_of(basis, step, round)
  if amount.compare(basis) > 0 { fail Refusal.rounded_above_basis }

  Charge { basis, rate, amount }
}

// The lot has to give the result that the condition names. Returns none if that's given with `<`,
// and only some of the values below its limit meet the condition.
pub fn holds(condition: Condition, lot: Lot) -> Bool? {
  claim result == is_met(condition, lot)

  Condition { result_name, comparison, threshold } = condition
  measured = lot.results[result_name]
  order = measured.quantity.value().compare(threshold.value())
  if not measured.is_limit { return accepts(comparison, order) }

  // All the other values lie between these two.
  at_zero = accepts(comparison, if threshold.number.digits.is_zero() { 0 } else { -1 })
  just_below_limit = accepts(comparison, if order > 0 { 1 } else { -1 })
  if at_zero == just_below_limit { at_zero } else { none }
}

// `order` is how a value compares with the threshold.
fn accepts(comparison: Comparison, order: Int) -> Bool {
  match comparison {
    :above => order > 0
    :at_least => order >= 0
    :below => order < 0
    :at_most => order <= 0
  }
}

// Puts the lot's result and the condition in a sentence, as in "moisture 13% is above 12%".
pub fn describe(condition: Condition, lot: Lot, verb: Str) -> Text {
  name = condition.result_name
  measured = lot.results[name].text()
  "{name} {measured} {verb} {condition.comparison.words} {condition.threshold.text()}"
}

fn Refusal.reason(self, lot: Lot) -> Text {
  match self {
    :undecided(question) => "depends on whether {question}"
    :rate_not_fixed(rate) => {
      var limits = List<Text>()
      for name in rate.result_names() {
        if lot.results.get(name) is some(measured) and measured.is_limit {
          limits.push_unique("{name} {measured.text()}")
        }
      }

      "has a rate that can't be worked out from {limits.join(" and ")}"
    }
    :division_by_zero => "divides by zero"
    :negative_rate => "has a negative rate"
    :rate_above_whole => "has a rate above 100%"
    :rounded_above_basis => "is more than its basis once it's rounded"
    :exceeds_delivered => "takes the deductions past the delivered weight"
  }
}

fn Refusal.rejection(self, definition: Definition, lot: Lot) -> Rejected {
  message = "for this lot, deduction '{definition.name}' {@reason(lot)}"
  Rejected { problems: [Problem { line: definition.line, message }] }
}
