// What follows from the rules, and so holds for every lot that's settled.
part of settlement

// No deduction is negative or more than its basis, and no named weight is less than the payable
// weight or more than was delivered.
pub proof fn figures_are_in_range(settled: Settlement, checked: CheckedContract, lot: Lot) {
  require is_settlement_of(settled, checked, lot)
  claim every at, figure in settled.figures {
    match figure {
      :lab_result => true
      :deduction(charge) => 0 <= charge.amount.value() <= charge.basis.value()
      :weight(weight) => settled.payable.value() <= weight.value() <= settled.delivered.value()
    }
  } by {
    name = checked.contract.definitions[at].name
    weight_is_in_range(name, settled.figures, settled.inputs(checked, lot))
  }
}

// A result is never compared with a threshold in another unit.
pub proof fn units_agree(settled: Settlement, checked: CheckedContract, lot: Lot) {
  require is_settlement_of(settled, checked, lot)
  claim every definition in checked.contract.definitions {
    if definition.meaning is :deduction(deduction) {
      every condition in deduction.conditions {
        lot.results.get(condition.result_name)?.quantity.unit == condition.threshold.unit
      }
    }
  }
}

// Nothing is paid on a percentage above 100, unless the contract has never heard of its name.
pub proof fn percentages_are_possible(settled: Settlement, checked: CheckedContract, lot: Lot) {
  require is_settlement_of(settled, checked, lot)
  claim every name, measured in lot.results {
    given = measured.quantity
    if given.unit == "%" and checked.index.has(name) {
      given.number.digits.value() <= 100 * big.power(10, given.number.places)
    }
  }
}

// Nobody gains or loses by a lab's limit. Whatever the true results are, each clause would deduct
// just the same from its basis.
pub proof fn limits_change_no_deduction(
  settled: Settlement,
  checked: CheckedContract,
  lot: Lot,
  actual: Lot,
) {
  spec round = checked.contract.rounding.mode.round

  require is_settlement_of(settled, checked, lot), could_be(lot.results, actual.results)

  claim every at, definition in checked.contract.definitions {
    if definition.meaning is :deduction(deduction) {
      settled.figures[at] is :deduction(charge)
        and is_due(charge, deduction, actual, settled.step, round)
    }
  } by {
    if definition.meaning is :deduction(deduction) and settled.figures[at] is :deduction(charge) {
      charge_is_due(charge, deduction, settled.inputs(checked, lot), actual)
    }
  }
}

// The amount is nothing if a condition fails, and otherwise the rate's share of the basis.
spec fn is_due(
  charge: Charge,
  deduction: Deduction,
  lot: Lot,
  step: Integer,
  round: Round,
) -> Bool {
  amount = charge.amount.value()
  if is_ruled_out(deduction, lot) { return amount == 0 }
  applies(deduction, lot)
    and deduction.rate.value(lot.results) is some(rate)
    and is_rounded(amount, rate.top * charge.basis.value(), rate.bottom, step.value(), round)
}

// The rules leave no choice, so `settle` gives the only settlement that meets them.
pub proof fn settlement_is_unique(
  a: Settlement,
  b: Settlement,
  checked: CheckedContract,
  lot: Lot,
) {
  require is_settlement_of(a, checked, lot), is_settlement_of(b, checked, lot)
  claim a == b

  settlement_starts_with(a, b.figures, b.inputs(checked, lot))
  a.payable.equals_by_value(b.payable)
}
