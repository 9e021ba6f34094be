// What it means for a contract to be sound, and two theorems that follow from it. This is only
// for claims: checks.stet does the checking.
import ./checks { CheckedContract }
import ./contract { Condition, Deduction, Definition, Meaning, Remainder }
import ./formula { scales_after }
import ./fraction { Rational }
import ./names { delivered_name, payable_name }
import ./quantity { percent, value_of }

pub spec fn is_sound(definitions: [Definition]) -> Bool {
  every at, definition in definitions { is_sound_at(definition, definitions, at) }
}

pub spec fn is_sound_at(definition: Definition, definitions: [Definition], at: Int) -> Bool {
  definition.name != delivered_name
    and definition.name != payable_name
    and position_of(definition.name, definitions) == at
    and match definition.meaning {
      :lab_result(_) => true
      :deduction(deduction) => is_sound_deduction(deduction, definitions, at)
      :weight(remainder) => is_sound_remainder(remainder, definitions, at)
    }
}

// Its basis and its lab results are defined above it, its rate is a percentage or a ratio, each
// threshold is in its result's unit, and it can apply.
pub spec fn is_sound_deduction(deduction: Deduction, definitions: [Definition], at: Int) -> Bool {
  names_weight(deduction.basis, definitions, at)
    and (every term in deduction.rate.terms {
      if term is :lab_result(name) { unit_above(name, definitions, at) is not none }
    })
    and scales_after(deduction.rate.terms, name => unit_above(name, definitions, at) == percent)
        ?.last()
      is some(:percentage | :ratio)
    and (every condition in deduction.conditions {
      unit_above(condition.result_name, definitions, at) == condition.threshold.unit
    })
    and every condition in deduction.conditions {
      can_be_met(condition.result_name, deduction.conditions)
    }
}

// Some value of the named result meets all of the conditions on it.
pub spec fn can_be_met(name: Str, conditions: [Condition]) -> Bool {
  any value: Rational { meets_all(value, name, conditions) }
}

pub spec fn meets_all(value: Rational, name: Str, conditions: [Condition]) -> Bool {
  value.bottom > 0 and value.top >= 0 and every condition in conditions {
    if condition.result_name == name { meets(value, condition) }
  }
}

// No percentage above 100 meets anything, since no lot can have one.
pub spec fn meets(value: Rational, condition: Condition) -> Bool {
  threshold = value_of(condition.threshold)
  excess = value.top * threshold.bottom - threshold.top * value.bottom
  (condition.threshold.unit != percent or value.top <= value.bottom)
    and match condition.comparison {
      :above => excess > 0
      :at_least => excess >= 0
      :below => excess < 0
      :at_most => excess <= 0
    }
}

// It's a weight above it, less deductions above it, and none of them comes off twice.
pub spec fn is_sound_remainder(remainder: Remainder, definitions: [Definition], at: Int) -> Bool {
  names_weight(remainder.start, definitions, at) and every name in remainder.less {
    meaning_above(name, definitions, at) is some(:deduction(_))
      and remainder.less.count_of(name) == 1
      and not subtracted_to_make(remainder.start, definitions, at).has(name)
  }
}

// All the deductions that separate a weight above `at` from the delivered weight.
pub spec fn subtracted_to_make(weight: Str, definitions: [Definition], at: Int) -> List<Text> {
  decreases at

  index = position_of(weight, definitions) else return []
  if index < at and definitions[index].meaning is :weight(remainder) {
    return subtracted_to_make(remainder.start, definitions, index) + remainder.less
  }

  []
}

pub spec fn names_weight(name: Str, definitions: [Definition], at: Int) -> Bool {
  name == delivered_name or meaning_above(name, definitions, at) is some(:weight(_))
}

pub spec fn unit_above(name: Str, definitions: [Definition], at: Int) -> Text? {
  if meaning_above(name, definitions, at) is some(:lab_result(unit)) { unit } else { none }
}

pub spec fn meaning_above(name: Str, definitions: [Definition], at: Int) -> Meaning? {
  index = try position_of(name, definitions)
  if index < at { definitions[index].meaning } else { none }
}

pub spec fn position_of(name: Str, definitions: [Definition]) -> Int? {
  definitions.find_where(definition => definition.name == name)
}

// Every basis is the delivered weight, or a weight that's defined above its deduction. This is the
// main rule of SPEC.md, so it's stated again without the helpers above, in case one is too lax.
pub proof fn every_basis_is_defined_above(checked: CheckedContract) {
  spec definitions = checked.contract.definitions

  claim every at, definition in definitions {
    if definition.meaning is :deduction(deduction) {
      deduction.basis == delivered_name or any above, other in definitions {
        above < at and other.name == deduction.basis and other.meaning is :weight(_)
      }
    }
  }
}

// However the parts of a rate are sorted, one that passes has something in %, or a division.
pub proof fn no_rate_is_all_plain(checked: CheckedContract) {
  spec definitions = checked.contract.definitions

  claim every at, definition in definitions {
    if definition.meaning is :deduction(deduction) {
      not formula.has_only_plain_parts(
        deduction.rate.terms,
        name => unit_above(name, definitions, at) == percent,
      )
    }
  } by {
    if definition.meaning is :deduction(deduction) {
      formula.plain_parts_stay_plain(
        deduction.rate.terms,
        name => unit_above(name, definitions, at) == percent,
      )
    }
  }
}
