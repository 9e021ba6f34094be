// The lemmas behind the claims on `settle`.
part of settlement

// A weight is the delivered one less some of the deductions, each taken once. So it's at least what
// all of them leave.
proof fn weight_is_in_range(
  name: Str,
  figures: [Figure],
  checked: CheckedContract,
  lot: Lot,
  delivered: Integer,
  step: Integer,
) {
  require are_figures_for(figures, checked, lot, delivered, step)
  claim if weight_of(name, checked, delivered, figures) is some(weight) {
    delivered.value() - figures.sum(deducted) <= weight <= delivered.value()
  }

  definitions = checked.contract.definitions
  subtracted = subtracted_to_make(name, definitions, figures.size)
  weight_is_delivered_less(name, figures.size, figures, checked, lot, delivered, step)
  prove every other in subtracted { subtracted.count_of(other) <= 1 } by {
    subtracted_at_most_once(other, name, figures.size, checked)
  }

  prove every figure in figures { deducted(figure) >= 0 }
  some_are_at_most_all(subtracted, figures, checked)
}

proof fn weight_is_delivered_less(
  name: Str,
  at: Int,
  figures: [Figure],
  checked: CheckedContract,
  lot: Lot,
  delivered: Integer,
  step: Integer,
) {
  require 0 <= at <= figures.size, are_figures_for(figures, checked, lot, delivered, step)
  decreases at
  claim if weight_of(name, checked, delivered, figures[..at]) is some(weight) {
    subtracted = subtracted_to_make(name, checked.contract.definitions, at)
    weight == delivered.value() - total_named(subtracted, checked, figures)
  }

  position_is_indexed(name, checked)
  index = checked.index.get(name) else return
  if index < at and checked.contract.definitions[index].meaning is :weight(remainder) {
    weight_is_delivered_less(remainder.start, index, figures, checked, lot, delivered, step)
    prove total_named(remainder.less, checked, figures[..index])
      == total_named(remainder.less, checked, figures)
  }
}

proof fn position_is_indexed(name: Str, checked: CheckedContract) {
  claim soundness.position_of(name, checked.contract.definitions) == checked.index.get(name)
}

proof fn subtracted_at_most_once(deduction: Text, weight: Str, at: Int, checked: CheckedContract) {
  decreases at
  claim subtracted_to_make(weight, checked.contract.definitions, at).count_of(deduction) <= 1

  definitions = checked.contract.definitions
  index = soundness.position_of(weight, definitions) else return
  if index < at and definitions[index].meaning is :weight(remainder) {
    prove soundness.is_sound_remainder(remainder, definitions, index)
    subtracted_at_most_once(deduction, remainder.start, index, checked)
  }
}

proof fn some_are_at_most_all(names: [Text], figures: [Figure], checked: CheckedContract) {
  require figures.size <= checked.contract.definitions.size
  require every name in names { names.count_of(name) <= 1 }
  require every figure in figures { deducted(figure) >= 0 }
  claim 0 <= total_named(names, checked, figures) <= figures.sum(deducted)

  if figures.is_empty() { return }
  some_are_at_most_all(names, figures[..figures.size - 1], checked)
  last_figure_adds(names, figures, checked)
}

// The last figure adds to a total once for each time that it's named.
proof fn last_figure_adds(names: [Text], figures: [Figure], checked: CheckedContract) {
  require 0 < figures.size <= checked.contract.definitions.size

  spec last = figures.size - 1
  claim total_named(names, checked, figures)
    == total_named(names, checked, figures[..last])
      + names.count_of(checked.contract.definitions[last].name) * deducted(figures[last])

  if not names.is_empty() { last_figure_adds(names[..names.size - 1], figures, checked) }
}
