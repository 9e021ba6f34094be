// Why a deduction can be refused, and the words for that and for a clause's conditions.
part of settlement

type Refusal =
  | undecided(Condition, Measurement)
  | rate_not_fixed(limits: Map<Text, Measurement>)
  | division_by_zero
  | negative_rate
  | rate_above_whole
  | rounded_above_basis
  | exceeds_delivered

fn Refusal.rejection(self, definition: Definition) -> Rejected {
  message = "for this lot, deduction '{definition.name}' {@reason()}"
  Rejected { problems: [Problem { line: definition.line, message }] }
}

fn Refusal.reason(self) -> Text {
  match self {
    :undecided(condition, measured) => "depends on whether {describe(condition, measured, "is")}"
    :rate_not_fixed(limits) => {
      shown = limits.map((name, measured) => "{name} {measured.text()}")
      "has a rate that can't be worked out from {shown.join(" and ")}"
    }
    :division_by_zero => "divides by zero"
    :negative_rate => "has a negative rate"
    :rate_above_whole => "has a rate above 100%"
    :rounded_above_basis => "is more than its basis once it's rounded"
    :exceeds_delivered => "takes the deductions past the delivered weight"
  }
}

// Puts a lot's result and the condition on it in a sentence, as in "moisture 13% is above 12%".
pub fn describe(condition: Condition, measured: Measurement, verb: Str) -> Text {
  Condition { result_name, comparison, threshold } = condition
  "{result_name} {measured.text()} {verb} {comparison.words} {threshold.text()}"
}
