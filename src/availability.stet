// Whether a lot gives all that a contract needs, in the units that the contract expects.
import ./contract { Contract, Deduction, Remainder }
import ./lot { Lot }
import ./problem { Problem }

// Each problem points to a line of the contract. A missing result is reported at each deduction
// that names it, and at each one whose basis it leaves unknown.
pub fn problems(contract: Contract, lot: Lot) -> List<Problem> {
  var found = List<Problem>()
  unit = contract.rounding.unit
  if lot.delivered.unit != unit {
    message = "weights are in {unit}, but the lot's delivered weight is {lot.delivered.text()}"
    found.push(Problem { line: none, message })
  }

  // For each deduction or weight that can't be worked out, a missing result that it depends on.
  var blockers = Map<Text, Text>()
  for definition in contract.definitions {
    name = definition.name
    messages = match definition.meaning {
      :lab_result(expected_unit) => check_unit(name, expected_unit, lot)
      :deduction(deduction) => check_deduction(name, deduction, lot, edit blockers)
      :weight(remainder) => {
        if blocker_of(remainder, blockers) is some(blocker) { blockers[name] = blocker }
        []
      }
    }

    for message in messages { found.push(Problem { line: definition.line, message }) }
  }

  found
}

fn check_unit(name: Str, unit: Str, lot: Lot) -> List<Text> {
  if lot.results.get(name) is some(measured) and measured.unit != unit {
    return ["'{name}' is in {unit}, but the lot gives {measured.text()}"]
  }

  []
}

fn check_deduction(
  name: Str,
  deduction: Deduction,
  lot: Lot,
  edit blockers: Map<Text, Text>,
) -> List<Text> {
  var messages = List<Text>()
  if blockers.get(deduction.basis) is some(blocker) {
    messages.push("the basis '{deduction.basis}' depends on the missing lab result '{blocker}'")
    blockers[name] = blocker
  }

  tested = deduction.conditions.map(condition => condition.result_name)
  for needed in Set.of(tested + deduction.rate.result_names()) {
    if lot.results.has(needed) { continue }
    messages.push("deduction '{name}' needs the lab result '{needed}', which the lot doesn't give")
    blockers[name] = needed
  }

  messages
}

fn blocker_of(remainder: Remainder, blockers: Map<Text, Text>) -> Text? {
  for name in [remainder.start] + remainder.less {
    if blockers.get(name) is some(blocker) { return blocker }
  }

  none
}
