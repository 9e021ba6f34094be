// The printed statement: each deduction and weight, and how it came about.
import big { Integer }
import unicode
import ./checks { payable_name }
import ./contract { Condition, Contract, Deduction }
import ./fraction { Fraction }
import ./lot { Lot, delivered_name }
import ./numeral { format_units, power_of_ten }
import ./settlement { Charge, Settlement }

// How many places of a percentage are shown. The deduction itself uses the exact rate.
const rate_places = 4

// `settled` has to be this lot's settlement under this contract.
pub fn format(contract: Contract, lot: Lot, settled: Settlement) -> Text {
  rounding = contract.rounding
  places = settled.places
  var rows = List<List<Text>>(), total = Integer.from_int(0)
  rows.push(["", "deducted {rounding.unit}", "weight {rounding.unit}"])
  rows.push([delivered_name, "", format_units(settled.delivered, places)])
  for at, definition in contract.definitions {
    match (definition.meaning, settled.figures[at]) {
      (:lab_result(_), :lab_result) => {}
      (:weight(remainder), :weight(weight)) => {
        source = ([remainder.start] + remainder.less).join(" - ")
        rows.push([definition.name, "", format_units(weight, places), source])
      }
      (:deduction(deduction), :deduction(charge)) => {
        total = total.add(charge.amount)
        reason = explain(deduction, charge, lot)
        rows.push([definition.name, format_units(charge.amount, places), "", reason])
      }
      else => panic("each figure is of its definition's kind")
    }
  }

  rows.push(["total deducted", format_units(total, places)])
  rows.push([payable_name, "", format_units(settled.payable, places)])

  step = "{rounding.step.text()} {rounding.unit}"
  note = "Each deduction is rounded to a multiple of {step}, {rounding.mode.description}."
  "{unicode.format_table(rows, [:left, :right, :right])}\n{note}\n"
}

fn explain(deduction: Deduction, charge: Charge, lot: Lot) -> Text {
  if charge.rate is some(rate) {
    met = deduction.conditions.map(condition => describe(condition, lot, "is"))
    return "{format_rate(rate)} of {deduction.basis}, as {met.join(" and ")}"
  }

  unmet = deduction.conditions.first_where(condition => not settlement.holds(condition, lot))
    else panic("a clause applies if all its conditions hold")
  "none of {deduction.basis}, as {describe(unmet, lot, "is not")}"
}

fn describe(condition: Condition, lot: Lot, verb: Str) -> Text {
  name = condition.result_name
  measured = lot.results[name].text()
  "{name} {measured} {verb} {condition.comparison.words} {condition.threshold.text()}"
}

fn format_rate(rate: Fraction) -> Text {
  whole = power_of_ten(rate_places + 2)
  shown = rate.share_of(whole, Integer.from_int(1), :half_up)
  is_exact = shown.mul(rate.denominator) == rate.numerator.mul(whole)
  text = "{format_units(shown, rate_places).without_trailing_zeros()}%"
  if is_exact { text } else { "about {text}" }
}
