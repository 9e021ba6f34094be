// Whether a lot gives all that a contract needs, in the units that the contract expects, with no
// declared result above 100% and none of the figures that the contract works out.
import ./checks { CheckedContract }
import ./contract { Contract, Deduction, Definition, Remainder }
import ./lot { Lot }
import ./names
import ./problem { Problem }
import ./quantity { percent }

pub spec fn is_available(lot: Lot, contract: Contract) -> Bool {
  lot.delivered.unit == contract.rounding.unit
    and gives_no_figure(lot, contract)
    and every definition in contract.definitions { provides_for(lot, definition) }
}

spec fn gives_no_figure(lot: Lot, contract: Contract) -> Bool {
  every name, _ in lot.results { not names.is_worked_out(name, contract) }
}

spec fn provides_for(lot: Lot, definition: Definition) -> Bool {
  match definition.meaning {
    :lab_result(unit) => if lot.results.get(definition.name) is some(measured) {
      given = measured.quantity
      given.unit == unit and (unit != percent or given.number.digits.value() <= given.divisor())
    } else {
      true
    }
    :deduction(deduction) => has_results_for(lot, deduction)
    :weight(_) => true
  }
}

pub spec fn has_results_for(lot: Lot, deduction: Deduction) -> Bool {
  (every condition in deduction.conditions { lot.results.has(condition.result_name) })
    and every term in deduction.rate.terms {
      if term is :lab_result(name) { lot.results.has(name) }
    }
}

// Each problem points to a line of the contract, and they come in the order of those lines.
pub fn problems(checked: CheckedContract, lot: Lot) -> List<Problem> {
  claim result.is_empty() == is_available(lot, checked.contract)

  var found = List<Problem>()
  unit = checked.contract.rounding.unit
  if lot.delivered.unit != unit {
    message = "weights are in {unit}, but the lot's delivered weight is {lot.delivered.text()}"
    found.push(Problem { line: none, message })
  }

  found.append(problems_with_figures(checked, lot))
  found.append(problems_with_results(checked.contract, lot))
  found.sort_by(problem => problem.line else 0)
  found
}

// Reports each figure that the lot gives, though the contract works it out.
fn problems_with_figures(checked: CheckedContract, lot: Lot) -> List<Problem> {
  claim result.is_empty() == gives_no_figure(lot, checked.contract)

  var found = List<Problem>()
  for name, line in checked.worked_out {
    invariant found.is_empty()
      == every given, _ in lot.results { _rest.has(given) or not checked.worked_out.has(given) }

    if lot.results.has(name) {
      found.push(Problem { line, message: names.refusal_to_give(name, "the lot") })
    }
  }

  found
}

// A missing result is reported at each deduction that names it, and at each one whose basis it
// leaves unknown.
fn problems_with_results(contract: Contract, lot: Lot) -> List<Problem> {
  claim result.is_empty()
    == every definition in contract.definitions { provides_for(lot, definition) }

  var found = List<Problem>()

  // For each deduction or weight that can't be worked out, a missing result that it depends on.
  var blockers = Map<Text, Text>()
  for done, definition in contract.definitions {
    // Nothing has been found if, and only if, the lot has all that's been needed so far.
    invariant found.is_empty()
      == every earlier in contract.definitions[..done] { provides_for(lot, earlier) }
    invariant blockers.is_empty() or not found.is_empty()

    name = definition.name
    messages = match definition.meaning {
      :lab_result(expected_unit) => check_result(name, expected_unit, lot)
      :deduction(deduction) => check_deduction(name, deduction, lot, edit blockers)
      :weight(remainder) => {
        if blocker_of(remainder, blockers) is some(blocker) { blockers[name] = blocker }
        []
      }
    }

    for message in messages { found.push(Problem { line: definition.line, message }) }
  }

  found
}

fn check_result(name: Str, unit: Str, lot: Lot) -> List<Text> {
  measured = lot.results.get(name) else return []
  if measured.quantity.unit != unit {
    return ["'{name}' is in {unit}, but the lot gives {measured.text()}"]
  }

  if unit == percent and measured.quantity.value().is_above_one() {
    return ["'{name}' can't be above 100%, but the lot gives {measured.text()}"]
  }

  []
}

fn check_deduction(
  name: Str,
  deduction: Deduction,
  lot: Lot,
  edit blockers: Map<Text, Text>,
) -> List<Text> {
  claim if result.is_empty() { has_results_for(lot, deduction) }
  claim if has_results_for(lot, deduction) and (old blockers).is_empty() {
    result.is_empty() and blockers.is_empty()
  }

  var messages = List<Text>()
  if blockers.get(deduction.basis) is some(blocker) {
    messages.push("the basis '{deduction.basis}' depends on the missing lab result '{blocker}'")
    blockers[name] = blocker
  }

  for needed in missing_results(deduction, lot) {
    messages.push("deduction '{name}' needs the lab result '{needed}', which the lot doesn't give")
    blockers[name] = needed
  }

  messages
}

fn missing_results(deduction: Deduction, lot: Lot) -> List<Text> {
  claim result.is_empty() == has_results_for(lot, deduction)

  var missing = List<Text>()
  for condition in deduction.conditions {
    if not lot.results.has(condition.result_name) { missing.push_unique(condition.result_name) }
  }

  for term in deduction.rate.terms {
    if term is :lab_result(name) and not lot.results.has(name) { missing.push_unique(name) }
  }

  missing
}

fn blocker_of(remainder: Remainder, blockers: Map<Text, Text>) -> Text? {
  for name in [remainder.start] + remainder.less {
    if blockers.get(name) is some(blocker) { return blocker }
  }

  none
}
