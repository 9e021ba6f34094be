// Works out the deductions and the payable weight of one lot under one contract.
//
// Every weight here is a whole count of the same decimal place. A deduction is rounded once, and
// from then on weights are only subtracted, so they add up exactly.
part settlement/rules, settlement/theorems, settlement/wording, proofs/settlement

import big { Integer }
import ./availability
import ./bounds
import ./checks { CheckedContract }
import ./contract { Comparison, Condition, Deduction, Definition, Meaning, Remainder }
import ./formula
import ./fraction { Fraction, Rational, is_rounded }
import ./lot { Lot }
import ./measurement { Measurement, could_be }
import ./names { delivered_name }
import ./numeral { Numeral }
import ./problem { Problem, Rejected }
import ./soundness { subtracted_to_make }

// There's one figure for each of the contract's definitions, in the same order.
pub data Settlement {
  places: Size,
  step: Integer,
  delivered: Integer,
  figures: List<Figure>,
  payable: Integer,
}

pub type Figure = lab_result | weight(Integer) | deduction(Charge)

// `rate` is none if the clause doesn't apply to this lot.
pub data Charge { basis: Integer, rate: Fraction?, amount: Integer }

// What one lot's figures are worked out from. `step` and `round` are the contract's rounding.
data Inputs {
  checked: read CheckedContract,
  lot: read Lot,
  delivered: read Integer,
  step: read Integer,
  round: Round,
}

pub fn settle(checked: CheckedContract, lot: Lot) -> Settlement {
  claim if succeeds { is_settlement_of(result, checked, lot) }

  // A lot is only rejected if no figures would meet those rules.
  claim if fails { not can_be_settled(checked, lot) }

  // A lot that's within every threshold is paid in full.
  claim if availability.is_available(lot, checked.contract) and is_within_thresholds(lot, checked) {
    succeeds and result.payable.value() == result.delivered.value()
  }

  // It always ends with one or the other. `hundredths` could only overflow at 2^56 decimal places.
  claim terminates
  claim never panics except ["deep recursion", Numeral.hundredths]

  problems = availability.problems(checked, lot)
  if not problems.is_empty() { fail Rejected { problems } }

  rounding = checked.contract.rounding
  places = max(lot.delivered.number.places, rounding.step.places)
  step = rounding.step.units(places)
  delivered = lot.delivered.number.units(places)
  inputs = Inputs { checked, lot, delivered, step, round: rounding.mode.round }
  var figures = List<Figure>(), payable = delivered
  for done, definition in checked.contract.definitions {
    invariant figures.size == done and 0 <= payable.value() <= delivered.value()
    invariant figures.sum(deducted) == delivered.value() - payable.value()
    invariant are_figures_for(figures, inputs)
    invariant if is_within_thresholds(lot, checked) { payable.value() == delivered.value() }

    proof sources_are_known(figures, inputs)

    match definition.meaning {
      :lab_result(_) => figures.push(:lab_result)
      :weight(remainder) => figures.push(:weight(remaining(remainder, inputs, figures)))
      :deduction(deduction) => {
        proof weight_is_in_range(deduction.basis, figures, inputs)
        basis = weight_named(deduction.basis, inputs, figures)
        charge = charge_for(deduction, basis, inputs) catch refusal {
          proof refusal_is_final(deduction, basis, figures, inputs)
          fail refusal.rejection(definition)
        }

        payable = payable.sub(charge.amount)
        figures.push(:deduction(charge))
        if payable.negative {
          proof fraction.negative_is_below_zero(payable)
          proof excess_is_final(figures, inputs)
          fail Refusal.exceeds_delivered.rejection(definition)
        }
      }
    }
  }

  Settlement { places, step, delivered, figures, payable }
}

fn weight_named(name: Str, inputs: Inputs, above: [Figure]) -> Integer {
  proved require weight_of(name, inputs, above) is not none
  claim weight_of(name, inputs, above) == result.value()

  if name == delivered_name { return inputs.delivered }
  :weight(weight) = above[inputs.checked.index[name]] else panic("the contract was checked")
  weight
}

fn remaining(remainder: Remainder, inputs: Inputs, above: [Figure]) -> Integer {
  proved require weight_of(remainder.start, inputs, above) is not none
  proved require are_deductions(remainder.less, inputs.checked, above)
  claim is_remainder(result, remainder, inputs, above)

  var left = weight_named(remainder.start, inputs, above)
  for name in remainder.less {
    :deduction(charge) = above[inputs.checked.index[name]] else panic("the contract was checked")
    left = left.sub(charge.amount)
  }

  left
}

fn charge_for(deduction: Deduction, basis: Integer, inputs: Inputs) -> Charge {
  proved require basis.value() >= 0, inputs.step.value() > 0
  proved require availability.has_results_for(inputs.lot, deduction)
  claim if succeeds {
    result.basis == basis and is_charge_for(result, deduction, inputs)
  }

  claim if fails { is_refused(deduction, basis, inputs) }

  Inputs { lot, step, round, .. } = inputs

  // The rate is only evaluated if the clause applies, so a condition can guard a division.
  if not all_hold(deduction.conditions, lot) {
    return Charge { basis, rate: none, amount: Integer.from_int(0) }
  }

  if not deduction.rate.is_fixed(lot.results) {
    fail Refusal.rate_not_fixed(deduction.rate.limits_in(lot.results))
  }

  rate = deduction.rate.evaluate(lot.results) catch reason {
    match reason {
      :division_by_zero => fail Refusal.division_by_zero
      :missing_result(_) => panic("the lot's results were checked")
    }
  }

  proof fraction.negative_is_below_zero(rate.numerator)
  if rate.numerator.negative { fail Refusal.negative_rate }
  if rate.is_above_one() { fail Refusal.rate_above_whole }
  amount = rate.share_of(basis, step, round)
  if amount.compare(basis) > 0 { fail Refusal.rounded_above_basis }

  Charge { basis, rate, amount }
}

// Fails if a condition is left open, unless another one rules the clause out anyway.
fn all_hold(conditions: [Condition], lot: Lot) -> Bool {
  proved require every condition in conditions { lot.results.has(condition.result_name) }

  var first_open: Int? = none
  for at, condition in conditions {
    answer = holds(condition, lot)
    if answer == false { return false }
    if answer is none and first_open is none { first_open = at }
  }

  if first_open is some(at) {
    open = conditions[at]
    fail Refusal.undecided(open, lot.results[open.result_name])
  }

  true
}

// The lot has to give the result that the condition names. Returns none if that's given with `<`,
// and only some of the values below its limit meet the condition.
pub fn holds(condition: Condition, lot: Lot) -> Bool? {
  claim result == is_met(condition, lot)

  Condition { result_name, comparison, threshold } = condition
  measured = lot.results[result_name]
  order = measured.quantity.value().compare(threshold.value())
  if not measured.is_limit { return accepts(comparison, order) }

  // All the other values lie between these two.
  at_zero = accepts(comparison, if threshold.number.digits.is_zero() { 0 } else { -1 })
  just_below_limit = accepts(comparison, if order > 0 { 1 } else { -1 })
  if at_zero == just_below_limit { at_zero } else { none }
}

// `order` is how a value compares with the threshold.
fn accepts(comparison: Comparison, order: Int) -> Bool {
  match comparison {
    :above => order > 0
    :at_least => order >= 0
    :below => order < 0
    :at_most => order <= 0
  }
}
