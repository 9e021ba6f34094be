// Works out the deductions and the payable weight of one lot under one contract.
//
// Every weight here is a whole count of the same decimal place. A deduction is rounded once, and
// from then on weights are only subtracted, so they add up exactly.
import big { Integer }
import ./availability
import ./checks { CheckedContract }
import ./contract { Condition, Deduction, Definition, Remainder }
import ./fraction { Fraction }
import ./lot { Lot, delivered_name }
import ./problem { Problem, Rejected }

// There's one figure for each of the contract's definitions, in the same order.
pub data Settlement { places: Size, delivered: Integer, figures: List<Figure>, payable: Integer }

pub type Figure = lab_result | weight(Integer) | deduction(Charge)

// `rate` is none if the clause doesn't apply to this lot.
pub data Charge { basis: Integer, rate: Fraction?, amount: Integer }

table Refusal         | reason: Str {
  division_by_zero    | "divides by zero"
  negative_rate       | "has a negative rate"
  rate_above_whole    | "has a rate above 100%"
  rounded_above_basis | "is more than its basis once it's rounded"
  exceeds_delivered   | "takes the deductions past the delivered weight"
}

pub fn settle(checked: CheckedContract, lot: Lot) -> Settlement {
  problems = availability.problems(checked.contract, lot)
  if not problems.is_empty() { fail Rejected { problems } }

  rounding = checked.contract.rounding
  places = max(lot.delivered.number.places, rounding.step.places)
  step = rounding.step.units(places)
  delivered = lot.delivered.number.units(places)
  var figures = List<Figure>(), payable = delivered
  for definition in checked.contract.definitions {
    match definition.meaning {
      :lab_result(_) => figures.push(:lab_result)
      :weight(remainder) => figures.push(:weight(remaining(remainder, checked, delivered, figures)))
      :deduction(deduction) => {
        basis = weight_named(deduction.basis, checked, delivered, figures)
        charge = charge_for(deduction, basis, lot, step, rounding.mode.round) catch refusal {
          fail refusal.rejection(definition)
        }

        payable = payable.sub(charge.amount)
        if payable.negative { fail Refusal.exceeds_delivered.rejection(definition) }
        figures.push(:deduction(charge))
      }
    }
  }

  Settlement { places, delivered, figures, payable }
}

fn weight_named(
  name: Str,
  checked: CheckedContract,
  delivered: Integer,
  above: [Figure],
) -> Integer {
  if name == delivered_name { return delivered }
  :weight(weight) = above[checked.index[name]] else panic("the contract was checked")
  weight
}

fn remaining(
  remainder: Remainder,
  checked: CheckedContract,
  delivered: Integer,
  above: [Figure],
) -> Integer {
  var left = weight_named(remainder.start, checked, delivered, above)
  for name in remainder.less {
    :deduction(charge) = above[checked.index[name]] else panic("the contract was checked")
    left = left.sub(charge.amount)
  }

  left
}

fn charge_for(
  deduction: Deduction,
  basis: Integer,
  lot: Lot,
  step: Integer,
  round: Round,
) -> Charge {
  // The rate is only evaluated if the clause applies, so a condition can guard a division.
  if not deduction.conditions.all(condition => holds(condition, lot)) {
    return Charge { basis, rate: none, amount: Integer.from_int(0) }
  }

  rate = deduction.rate.evaluate(lot.results) catch reason {
    match reason {
      :division_by_zero => fail Refusal.division_by_zero
      :missing_result(_) => panic("the lot's results were checked")
    }
  }

  if rate.numerator.negative { fail Refusal.negative_rate }
  if rate.numerator.compare(rate.denominator) > 0 { fail Refusal.rate_above_whole }
  amount = rate.share_of(basis, step, round)
  if amount.compare(basis) > 0 { fail Refusal.rounded_above_basis }

  Charge { basis, rate, amount }
}

// The lot has to give the result that the condition names.
pub fn holds(condition: Condition, lot: Lot) -> Bool {
  order = lot.results[condition.result_name].value().compare(condition.threshold.value())
  match condition.comparison {
    :above => order > 0
    :at_least => order >= 0
    :below => order < 0
    :at_most => order <= 0
  }
}

fn Refusal.rejection(self, definition: Definition) -> Rejected {
  message = "for this lot, deduction '{definition.name}' {@reason}"
  Rejected { problems: [Problem { line: definition.line, message }] }
}
