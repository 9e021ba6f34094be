// The printed statement: each deduction and weight, and how it came about.
import big { Integer }
import unicode
import ./checks { CheckedContract }
import ./contract { Deduction, Definition }
import ./fraction { Fraction }
import ./lot { Lot }
import ./names { delivered_name, payable_name, total_deducted_name }
import ./numeral { format_units, power_of_ten, units_in }
import ./settlement { Charge, Figure, Settlement, describe, is_settlement_of }

// How many places of a percentage are shown. The deduction itself uses the exact rate.
const rate_places = 4

const alignments: List<unicode.Align> = [:left, :right, :right]

// The columns that hold figures.
const deducted_column = 1
const weight_column = 2

// The number that a reader sees in a cell, if there is one.
spec fn figure_in(row: [Text], column: Int, places: Int) -> Int? {
  units_in(try row.get(column), places)
}

// Whether the row has this name, and this figure in the column, and no figure in the other one.
spec fn shows(row: [Text], name: Str, column: Int, figure: Int, places: Int) -> Bool {
  other = if column == weight_column { deducted_column } else { weight_column }
  row.get(0) == name and figure_in(row, column, places) == figure and (row.get(other) else "") == ""
}

// Whether there's a row for each deduction and each weight, in order, and no other.
spec fn shows_figures(
  rows: [List<Text>],
  definitions: [Definition],
  figures: [Figure],
  places: Int,
) -> Bool {
  figure = figures.last() else return rows.is_empty()
  at = figures.size - 1
  if figure is :lab_result {
    return shows_figures(rows, definitions, figures[..at], places)
  }

  definition = definitions.get(at) else return false
  row = rows.last() else return false
  is_shown = if figure is :weight(weight) {
    shows(row, definition.name, weight_column, weight.value(), places)
  } else {
    shows(row, definition.name, deducted_column, settlement.deducted(figure), places)
  }

  is_shown and shows_figures(rows[..rows.size - 1], definitions, figures[..at], places)
}

spec fn total_shown(rows: [List<Text>], places: Int) -> Int {
  rows.sum(row => figure_in(row, deducted_column, places) else 0)
}

// The total's name has a space in it, so a lot's file can't give it.
spec fn is_not_given(row: [Text], lot: Lot) -> Bool {
  row.get(0) is some(name) and (name == total_deducted_name or not lot.results.has(name))
}

pub fn format(checked: CheckedContract, lot: Lot, settled: Settlement) -> Text {
  proved require is_settlement_of(settled, checked, lot)
  claim result.starts_with(unicode.format_table(table_rows(checked, lot, settled), alignments))

  rounding = checked.contract.rounding
  step = "{rounding.step.text()} {rounding.unit}"
  note = "Each deduction is rounded to a multiple of {step}, {rounding.mode.description}."
  "{unicode.format_table(table_rows(checked, lot, settled), alignments)}\n{note}\n"
}

// Returns the heading, the delivered weight, the figures, the total deducted and the payable
// weight.
fn table_rows(checked: CheckedContract, lot: Lot, settled: Settlement) -> List<List<Text>> {
  proved require is_settlement_of(settled, checked, lot)

  // Every figure that's shown is the settled one, under its own name.
  claim result.size >= 4
    and shows(result[1], delivered_name, weight_column, settled.delivered.value(), settled.places)
    and shows_figures(
      result[2..result.size - 2],
      checked.contract.definitions,
      settled.figures,
      settled.places,
    )
    and shows(
      result[result.size - 1],
      payable_name,
      weight_column,
      settled.payable.value(),
      settled.places,
    )

  // Someone who adds up the deductions that are shown gets the total that's shown, and that's the
  // difference between the first weight and the last.
  claim result.size >= 4
    and figure_in(result[1], weight_column, settled.places) is some(delivered)
    and figure_in(result[result.size - 1], weight_column, settled.places) is some(payable)
    and total_shown(result[2..result.size - 2], settled.places) == delivered - payable
    and shows(
      result[result.size - 2],
      total_deducted_name,
      deducted_column,
      delivered - payable,
      settled.places,
    )

  // Apart from the delivered weight, no figure is shown that the lot also gave.
  claim result.size >= 4 and every row in result[2..] { is_not_given(row, lot) }

  unit = checked.contract.rounding.unit
  places = settled.places
  var rows = List<List<Text>>(), total = Integer.from_int(0)
  rows.push(["", "deducted {unit}", "weight {unit}"])
  rows.push([delivered_name, "", format_units(settled.delivered, places)])
  for at, definition in checked.contract.definitions {
    invariant shows_figures(rows[2..], checked.contract.definitions, settled.figures[..at], places)
    invariant total.value() == settled.figures[..at].sum(settlement.deducted)
    invariant total_shown(rows[2..], places) == total.value()
    invariant every row in rows[2..] { is_not_given(row, lot) }

    proof settlement.figures_are_in_range(settled, checked, lot)

    match (definition.meaning, settled.figures[at]) {
      (:lab_result(_), :lab_result) => {}
      (:weight(remainder), :weight(weight)) => {
        source = ([remainder.start] + remainder.less).join(" - ")
        rows.push([definition.name, "", format_units(weight, places), source])
      }
      (:deduction(deduction), :deduction(charge)) => {
        total = total.add(charge.amount)
        reason = explain(deduction, charge, lot)
        rows.push([definition.name, format_units(charge.amount, places), "", reason])
      }
      else => panic("each figure is of its definition's kind")
    }
  }

  rows.push([total_deducted_name, format_units(total, places)])
  rows.push([payable_name, "", format_units(settled.payable, places)])
  rows
}

fn explain(deduction: Deduction, charge: Charge, lot: Lot) -> Text {
  if charge.rate is some(rate) {
    met = deduction.conditions.map(
      condition => describe(condition, lot.results[condition.result_name], "is")
    )
    return "{format_rate(rate)} of {deduction.basis}, as {met.join(" and ")}"
  }

  unmet = deduction.conditions.first_where(condition => settlement.holds(condition, lot) == false)
    else panic("a clause only has no rate if one of its conditions fails")
  "none of {deduction.basis}, as {describe(unmet, lot.results[unmet.result_name], "is not")}"
}

fn format_rate(rate: Fraction) -> Text {
  whole = power_of_ten(rate_places + 2)
  shown = rate.share_of(whole, Integer.from_int(1), :half_up)
  is_exact = shown.mul(rate.denominator) == rate.numerator.mul(whole)
  text = "{format_units(shown, rate_places).without_trailing_zeros()}%"
  if is_exact { text } else { "about {text}" }
}
