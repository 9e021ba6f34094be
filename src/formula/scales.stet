// Sorts a formula into a percentage, a plain number or a ratio, to catch a forgotten `%`.
part of formula

// How a part of a formula reads to a person. Only a ratio, such as `a / 100`, may be meant as
// either of the other two.
pub type Scale = percentage | plain | ratio

// The scales that are waiting for an operator after these terms. It's none if two have clashed.
pub spec fn scales_after(terms: [Term], is_percentage: fn(Str) -> Bool) -> List<Scale>? {
  last = terms.last() else return some([])
  before = try scales_after(terms[..terms.size - 1], is_percentage)
  match last {
    :number(number) => before + [scale_of_operand(number.unit == percent)]
    :lab_result(name) => before + [scale_of_operand(is_percentage(name))]
    :apply(operator) => {
      if before.size < 2 { return none }
      left = before.size - 2
      before[..left] + [try scale_of_operation(operator, before[left], before[left + 1])]
    }
  }
}

spec fn scale_of_operand(is_in_percent: Bool) -> Scale {
  if is_in_percent { :percentage } else { :plain }
}

// The sorting in NOTES.md.
spec fn scale_of_operation(operator: Operator, left: Scale, right: Scale) -> Scale? {
  has_percentage = left is :percentage or right is :percentage
  has_plain = left is :plain or right is :plain
  match operator {
    :multiply if has_percentage => :percentage
    :multiply => if left is :plain and right is :plain { :plain } else { :ratio }
    :divide => if left is :percentage and right is :plain { :percentage } else { :ratio }
    _ if has_percentage => if has_plain { none } else { :percentage }
    else => if has_plain { :plain } else { :ratio }
  }
}

// How the whole formula reads. It's none if a percentage is added to or compared with a plain
// number. `100 - moisture` and `min(moisture, 5)` have values, but almost surely not the ones that
// their author meant. `percentages` names the lab results that are in %.
pub fn Formula.scale(self, percentages: Set<Text>) -> Scale? {
  claim result == scales_after(@terms, name => percentages.has(name))?.last()

  var stack = List<Scale>()
  for done, term in @terms {
    invariant scales_after(@terms[..done], name => percentages.has(name)) == stack

    match term {
      :number(number) => stack.push(if number.unit == percent { :percentage } else { :plain })
      :lab_result(name) => stack.push(if percentages.has(name) { :percentage } else { :plain })
      :apply(operator) => {
        right = pop_operand(edit stack)
        left = pop_operand(edit stack)
        stack.push(try combined_scale(operator, left, right))
      }
    }
  }

  pop_operand(edit stack)
}

// Returns none if the scales clash.
table combined_scale(operator: Operator, left: Scale, right: Scale) -> Scale? {
  :multiply            | :percentage | _           => :percentage
  :multiply            | _           | :percentage => :percentage
  :multiply            | :plain      | :plain      => :plain
  :divide              | :percentage | :plain      => :percentage
  :multiply or :divide | _           | _           => :ratio
  _                    | :percentage | :plain      => none
  _                    | :plain      | :percentage => none
  _                    | :ratio      | _           => right
  _                    | _           | _           => left
}

// Only the results that a formula names make a difference.
pub proof fn scales_agree(terms: [Term], a: fn(Str) -> Bool, b: fn(Str) -> Bool) {
  require every term in terms {
    if term is :lab_result(name) { a(name) == b(name) }
  }

  claim scales_after(terms, a) == scales_after(terms, b)

  if not terms.is_empty() { scales_agree(terms[..terms.size - 1], a, b) }
}

// Whether nothing in the formula is in %, and nothing is divided.
pub spec fn has_only_plain_parts(terms: [Term], is_percentage: fn(Str) -> Bool) -> Bool {
  every term in terms {
    match term {
      :number(number) => number.unit != percent
      :lab_result(name) => not is_percentage(name)
      :apply(operator) => operator is not :divide
    }
  }
}

pub proof fn plain_parts_stay_plain(terms: [Term], is_percentage: fn(Str) -> Bool) {
  claim if has_only_plain_parts(terms, is_percentage)
      and scales_after(terms, is_percentage) is some(scales) {
    every scale in scales { scale is :plain }
  }

  if not terms.is_empty() {
    plain_parts_stay_plain(terms[..terms.size - 1], is_percentage)
  }
}
