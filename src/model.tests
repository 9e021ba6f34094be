// Compares whole statements and rejections with a plain model, on drawn contracts and lots. The
// model is written from README.md and NOTES.md, and uses nothing of the program's.
import big { Integer }
import random
import ./batch
import ./cases {
  Analysis, Case, Clause, Condition, Mode, Number, Operator, Rate, Reading, Sheet, SheetRow,
  first_line,
}
import ./checks
import ./contract
import ./lot
import ./settlement
import ./sheet
import ./statement
import ./summary

// Each reason for a rejection, and words that its message has and no later reason's does.
table Reason          | words: Str {
  undefined           | "isn't defined"
  not_a_weight        | "not a weight"
  circular            | "in terms of itself"
  defined_later       | "is defined later"
  subtracted_twice    | "subtracted"
  mixed_scales        | "mixes a percentage"
  plain_rate          | "is a plain number"
  never_applies       | "can never apply"
  result_above_whole  | "can't be above 100%"
  wrong_unit          | "but the lot"
  given_by_lot        | "the lot can't give it"
  missing_result      | "needs the lab result"
  open_condition      | "depends on whether"
  open_rate           | "can't be worked out from"
  division_by_zero    | "divides by zero"
  negative_rate       | "negative rate"
  rate_above_whole    | "rate above 100%"
  rounded_above_basis | "more than its basis"
  exceeds_delivered   | "past the delivered weight"
}

data Fault { line: Int?, reason: Reason }

// The statement's lines with single spaces, or the first problem that's reported.
type Outcome = settled(List<Text>) | rejected(Fault)

data Rational { top: Integer, bottom: Integer } where bottom.sign() > 0

fn ten_to(exponent: Int) -> Integer { Integer.from_int(10).pow(exponent) }

fn exactly(number: Number, unit: Str = "") -> Rational {
  bottom = ten_to(number.places).mul_int(if unit == "%" { 100 } else { 1 })
  Rational { top: Integer.from_int(number.digits), bottom }
}

fn order(a: Rational, b: Rational) -> Int { a.top.mul(b.bottom).sub(b.top.mul(a.bottom)).sign() }

// Returns none if it divides by zero.
fn combine(operator: Operator, a: Rational, b: Rational) -> Rational? {
  (x, y, bottom) = (a.top.mul(b.bottom), b.top.mul(a.bottom), a.bottom.mul(b.bottom))
  match operator {
    :add => Rational { top: x.add(y), bottom }
    :subtract => Rational { top: x.sub(y), bottom }
    :multiply => Rational { top: a.top.mul(b.top), bottom }
    :divide if y.is_zero() => none
    :divide => Rational { top: x.mul_int(y.sign()), bottom: y.abs() }
    :least => if order(a, b) < 0 { a } else { b }
    :greatest => if order(a, b) > 0 { a } else { b }
  }
}

const zero = Number { digits: 0, places: 0 }

// The rate's value for each way of taking each mention of a limit as zero or as the limit. Returns
// none if it may divide by zero.
fn values_of(rate: Rate, case: Case) -> List<Rational>? {
  match rate {
    :percentage(number) => some([exactly(number, "%")])
    :plain(number) => some([exactly(number)])
    :measured(analysis) => {
      reading = case.results[analysis]
      var values: List<Rational> = [exactly(reading.number, analysis.unit)]
      if reading.is_limit { values.push(exactly(zero)) }
      values
    }
    :combined(operator, left, right) => {
      (lefts, rights) = (try values_of(left, case), try values_of(right, case))
      changes_sign = rights.any(b => b.top.negative) and rights.any(b => not b.top.negative)
      if operator is :divide and changes_sign { return none }
      var values = List<Rational>()
      for a in lefts {
        for b in rights { values.push(try combine(operator, a, b)) }
      }

      values
    }
  }
}

fn value_of(rate: Rate, case: Case) -> Rational {
  has_limit = analyses_in(rate).any(analysis => case.results[analysis].is_limit)
  values = values_of(rate, case)
    else fail if has_limit { Reason.open_rate } else { Reason.division_by_zero }
  if values.any(value => order(value, values[0]) != 0) { fail Reason.open_rate }
  values[0]
}

fn rounded(dividend: Integer, divisor: Integer, mode: Mode) -> Integer {
  division = dividend.div_rem_floor(divisor) else panic("the divisor is positive")
  versus_half = division.remainder.mul_int(2).compare(divisor)
  goes_up = match mode {
    :up => not division.remainder.is_zero()
    :down => false
    :half_up => versus_half >= 0
    :half_down => versus_half > 0
    :half_even => versus_half > 0 or (versus_half == 0 and division.quotient.magnitude.is_odd())
  }

  division.quotient.add_int(if goes_up { 1 } else { 0 })
}

type Scale = percentage | plain | ratio

// Returns none if a percentage meets a plain number.
fn scale_of(rate: Rate) -> Scale? {
  match rate {
    :percentage(_) => :percentage
    :plain(_) => :plain
    :measured(analysis) => if analysis.unit == "%" { :percentage } else { :plain }
    :combined(operator, left, right) => {
      scales = [try scale_of(left), try scale_of(right)]
      is_mixed = scales.has(:percentage) and scales.has(:plain)
      match operator {
        :multiply if scales.has(:percentage) => :percentage
        :multiply => if scales.has(:ratio) { :ratio } else { :plain }
        :divide => if is_mixed and scales[0] == :percentage { :percentage } else { :ratio }
        _ if is_mixed => none
        else => scales.first_where(scale => scale != :ratio) else :ratio
      }
    }
  }
}

fn check_names(case: Case) {
  // For each weight so far, all the deductions that have come off it.
  var taken = Map<Text, List<Text>>()
  taken["delivered"] = []
  for at, line in case.lines {
    source = match line {
      :clause(clause) => clause.basis
      :weight(weight) => weight.start
    }

    earlier = taken.get(source)
      else fail Fault { line: first_line + at, reason: why_no_weight(source, at, case) }
    match line {
      :clause(clause) => match scale_of(clause.rate) {
        none => fail Fault { line: first_line + at, reason: :mixed_scales }
        some(:plain) => fail Fault { line: first_line + at, reason: :plain_rate }
        some(:percentage | :ratio) => if not cases.can_apply(clause.conditions) {
          fail Fault { line: first_line + at, reason: :never_applies }
        }
      }
      :weight(weight) => {
        all = earlier + weight.less
        if Set.of(all).size < all.size {
          fail Fault { line: first_line + at, reason: :subtracted_twice }
        }

        taken[weight.name] = all
      }
    }
  }
}

fn why_no_weight(name: Str, at: Int, case: Case) -> Reason {
  index = name[1..].to_int() else panic("each line is named for its index")
  match case.lines.get(index) {
    none => :undefined
    some(:clause(_)) => :not_a_weight
    some(:weight(_)) => if index == at { :circular } else { :defined_later }
  }
}

fn analyses_in(rate: Rate) -> List<Analysis> {
  match rate {
    :percentage(_) | :plain(_) => []
    :measured(analysis) => [analysis]
    :combined(_, left, right) => analyses_in(left) + analyses_in(right)
  }
}

fn check_lot(case: Case) {
  if case.delivered.unit != "kg" { fail Fault { line: none, reason: :wrong_unit } }
  if case.others.has("payable") { fail Fault { line: none, reason: :given_by_lot } }
  for analysis, reading in case.results {
    if reading.unit != analysis.unit { fail Fault { line: 2 + Int(analysis), reason: :wrong_unit } }
    if analysis.unit == "%" and reading.number.digits > 100 * 10.pow(reading.number.places) {
      fail Fault { line: 2 + Int(analysis), reason: :result_above_whole }
    }
  }

  for at, line in case.lines {
    if case.others.has("n{at}") { fail Fault { line: first_line + at, reason: :given_by_lot } }
    :clause(clause) = line else continue
    needed = analyses_in(clause.rate) + clause.conditions.map(condition => condition.analysis)
    if needed.any(analysis => not case.results.has(analysis)) {
      fail Fault { line: first_line + at, reason: :missing_result }
    }
  }
}

// Numbers that a reading may stand for. Drawn numbers have at most three places, so no threshold
// lies between the last of these and the limit.
fn possible(reading: Reading) -> List<Number> {
  if not reading.is_limit { return [reading.number] }
  limit = reading.number.digits * 10.pow(4 - reading.number.places)
  [0, limit / 2, limit - 1].map(digits => Number { digits, places: 4 })
}

// Returns none if it may or may not be.
fn is_met(condition: Condition, case: Case) -> Bool? {
  answers = possible(case.results[condition.analysis]).map(number => {
    sign = order(exactly(number), exactly(condition.threshold))
    condition.comparison.symbol.contains(["<", "=", ">"][sign + 1])
  })

  if answers.has(not answers[0]) { none } else { answers[0] }
}

fn in_words(condition: Condition, case: Case) -> Text {
  analysis = condition.analysis
  measured = case.results[analysis].text()
  verb = if is_met(condition, case) == true { "is" } else { "is not" }
  threshold = condition.threshold.with_unit(analysis.unit)
  "{analysis.name} {measured} {verb} {condition.comparison.words} {threshold}"
}

// Returns the weight that the clause deducts, and its explanation.
fn deduct(clause: Clause, basis: Integer, step: Integer, case: Case) -> (Integer, Text) {
  if clause.conditions.first_where(condition => is_met(condition, case) == false) is some(unmet) {
    return (Integer.from_int(0), "none of {clause.basis}, as {in_words(unmet, case)}")
  }

  if clause.conditions.any(condition => is_met(condition, case) is none) {
    fail Reason.open_condition
  }

  Rational { top, bottom } = value_of(clause.rate, case)
  if top.negative { fail Reason.negative_rate }
  if bottom.sub(top).negative { fail Reason.rate_above_whole }
  amount = rounded(basis.mul(top), bottom.mul(step), case.mode).mul(step)
  if basis.sub(amount).negative { fail Reason.rounded_above_basis }

  millionths = rounded(top.mul(ten_to(6)), bottom, :half_up)
  about = if millionths.mul(bottom) == top.mul(ten_to(6)) { "" } else { "about " }
  shown = cases.with_places("{millionths}", 4).without_trailing_zeros()
  met = clause.conditions.map(condition => in_words(condition, case)).join(" and ")
  (amount, "{about}{shown}% of {clause.basis}, as {met}")
}

fn modeled_statement(case: Case) -> List<Text> {
  places = max(case.step.places, case.delivered.number.places)
  step = ten_to(places - case.step.places).mul_int(case.step.digits)
  delivered = ten_to(places - case.delivered.number.places).mul_int(case.delivered.number.digits)
  var figures = Map<Text, Integer>(), total = Integer.from_int(0)
  figures["delivered"] = delivered
  var rows: List<Text> = ["deducted kg weight kg", row("delivered", delivered, places)]
  for at, line in case.lines {
    match line {
      :clause(clause) => {
        (amount, why) = deduct(clause, figures[clause.basis], step, case) catch reason {
          fail Fault { line: first_line + at, reason }
        }

        total = total.add(amount)
        if delivered.sub(total).negative {
          fail Fault { line: first_line + at, reason: :exceeds_delivered }
        }

        figures[clause.name] = amount
        rows.push("{row(clause.name, amount, places)} {why}")
      }
      :weight(weight) => {
        var left = figures[weight.start]
        for name in weight.less { left = left.sub(figures[name]) }
        figures[weight.name] = left
        rows.push("{row(weight.name, left, places)} {weight.source()}")
      }
    }
  }

  rows.push(row("total deducted", total, places))
  rows.push(row("payable", delivered.sub(total), places))
  rounding = "a multiple of {case.step.text()} kg, {described(case.mode)}"
  rows + ["", "Each deduction is rounded to {rounding}."]
}

fn row(name: Str, figure: Integer, places: Int) -> Text {
  "{name} {cases.with_places("{figure}", places)}"
}

table described(mode: Mode) -> Str {
  :half_up   => "to the nearest, with halves going up"
  :half_down => "to the nearest, with halves going down"
  :half_even => "to the nearest, with halves going to the even multiple"
  :up        => "always up"
  :down      => "always down"
}

fn modeled(case: Case) -> Outcome {
  {
    check_names(case)
    check_lot(case)
    Outcome.settled(modeled_statement(case))
  } catch fault {
    :rejected(fault)
  }
}

fn actual(case: Case) -> Outcome {
  measured = lot.parse(case.lot_text())
  parsed = contract.parse(case.contract_text())
  text = {
    checked = checks.check(parsed)
    statement.format(checked, measured, settlement.settle(checked, measured))
  } catch rejected {
    first = rejected.problems[0]
    reason = Reason.all.first_where(reason => first.message.contains(reason.words))
      else panic("the model has no such reason: {first.message}")
    return :rejected(Fault { line: first.line, reason })
  }

  :settled(single_spaced(text))
}

fn single_spaced(text: Str) -> List<Text> {
  text.lines().map(line => line.words().list().join(" "))
}

// The files are compared too, so that a failure shows them.
fn expect_agreement(case: Case) {
  files = case.contract_text() + case.lot_text()
  expect (files, actual(case)) == (files, modeled(case))
}

test "the program agrees with the model" (seed: u64) {
  expect_agreement(cases.draw(seed))
  expect_agreement(cases.draw(seed).with_limits(seed))
}

// This would notice if the draws stopped reaching part of the program.
test "they agree on cases that are mostly settled, and meet every reason for a rejection" {
  var settled_count = 0, reasons = Set<Reason>()
  for seed in 0..3000 {
    case = cases.draw(u64(seed))
    expect_agreement(case)
    match modeled(case) {
      :settled(_) => settled_count += 1
      :rejected(fault) => _ = reasons.add(fault.reason)
    }

    limited = case.with_limits(u64(seed))
    expect_agreement(limited)
    if modeled(limited) is :rejected(fault) { _ = reasons.add(fault.reason) }
  }

  expect settled_count > 1500
  expect Reason.all.filter(reason => not reasons.has(reason)) == []
}

// The statement's names and figures, without the words beside them.
fn figures_in(outcome: Outcome) -> List<Text>? {
  :settled(lines) = outcome else return none
  lines.map(
    line => line.words()
      .list()
      .first_items(if line.starts_with("total ") { 3 } else { 2 })
      .join(" ")
  )
}

// This doesn't use the model's rules for limits, so it would notice a mistake that they share.
test "a lot that's settled on limits gets the figures that its true results would" {
  var tried_count = 0, in_rate_count = 0
  for seed in 0..3000 {
    case = cases.draw(u64(seed)).with_limits(u64(seed))
    if not case.results.any((_, reading) => reading.is_limit) { continue }
    figures = figures_in(actual(case)) else continue
    tried_count += 1
    if has_limit_in_a_used_rate(case) { in_rate_count += 1 }

    var rng = random.new(u64(seed)), known = copy case
    for _ in 0..6 {
      for analysis, reading in case.results {
        number = cases.pick(edit rng, possible(reading))
        known.results[analysis] = Reading { number, unit: reading.unit }
      }

      files = case.contract_text() + case.lot_text() + known.lot_text()
      expect (files, figures_in(actual(known))) == (files, some(figures))
    }
  }

  expect tried_count > 300 and in_rate_count > 10
}

fn has_limit_in_a_used_rate(case: Case) -> Bool {
  case.lines.any(line => {
    line is :clause(clause)
      and clause.conditions.all(condition => is_met(condition, case) == true)
      and analyses_in(clause.rate).any(analysis => case.results[analysis].is_limit)
  })
}

pub fn is_rejected_whole(drawn: Sheet) -> Bool {
  check_names(drawn.terms) catch _ { return true }
  var needed: List<Text> = ["lot", "delivered"], worked_out: List<Text> = ["payable"]
  for at, line in drawn.terms.lines {
    worked_out.push("n{at}")
    :clause(clause) = line else continue
    for analysis in analyses_in(clause.rate) { needed.push(analysis.name) }
    for condition in clause.conditions { needed.push(condition.analysis.name) }
  }

  needed.any(name => not drawn.columns.has(name)) or drawn.columns.any(name => {
    is_repeated = drawn.columns.count(other => other == name) > 1
    worked_out.has(name) or (is_repeated and name != "supplier")
  })
}

// Returns the lines of the lot's statement, or none if it's rejected.
fn modeled_in_sheet(lot_row: SheetRow, drawn: Sheet) -> List<Text>? {
  name = lot_row.name
  if name == "" or name.upper_ascii().contains("TOTAL") { return none }
  if drawn.rows.count(other => other.name == name) > 1 { return none }
  if lot_row.garbled is some(column)
      and (column == "delivered" or Analysis.from_name(column) is not none) {
    return none
  }

  if modeled(lot_row.case) is :settled(lines) { lines } else { none }
}

// Takes each lot's figures from the lines of its own statement, and adds up their digits.
fn modeled_summary(drawn: Sheet) -> Text {
  titles: List<Text> = ["delivered"]
    + List.filled_by(drawn.terms.lines.size, at => "n{at}")
    + ["total deducted", "payable"]
  var text = "lot,status,{titles.map(title => "{title} (kg)").join(",")}\n"
  var settled = List<List<Text>>(), places = drawn.terms.step.places
  for lot_row in drawn.rows {
    text.add(cases.quoted_if_needed(lot_row.name))
    if modeled_in_sheet(lot_row, drawn) is some(lines) {
      figures: List<Text> =
        List.filled_by(titles.size, at => copy lines[at + 1][titles[at].size + 1..].cut(' ').0)
      text.add(",settled,{figures.join(",")}\n")
      settled.push(figures)
      places = max(places, lot_row.case.delivered.number.places)
    } else {
      text.add(",rejected{",".repeat(titles.size)}\n")
    }
  }

  text.add("total,{settled.size} of {drawn.rows.size} settled")
  for at in 0..titles.size {
    var sum = Integer.from_int(0)
    for figures in settled {
      (whole, decimals) = figures[at].cut('.')
      digits = "{whole}{(decimals else "").pad_end(places, '0')}"
      sum = sum.add(Integer.parse_decimal(digits) else panic("a figure is a number"))
    }

    text.add(",{cases.with_places("{sum}", places)}")
  }

  text + "\n"
}

// Compares the summary and each lot's statement. Returns how many lots were settled.
fn expect_sheet_agreement(drawn: Sheet, seed: u64) -> Int {
  (terms, text) = (drawn.terms.contract_text(), drawn.text(seed))
  (checked, entries) = {
    passed = checks.check(contract.parse(terms))
    (passed, sheet.parse(text, passed))
  } catch _ {
    expect (terms, text, is_rejected_whole(drawn)) == (terms, text, true)
    return 0
  }

  expect (terms, text, is_rejected_whole(drawn)) == (terms, text, false)
  printed = summary.format(checked, batch.settle(checked, entries))
  expect (terms, text, printed) == (terms, text, modeled_summary(drawn))
  for lot_row in drawn.rows {
    lines: List<Text>? = {
      (measured, settled) = batch.settle_named(checked, entries, lot_row.name)
      single_spaced(statement.format(checked, measured, settled))
    } catch _ {
      none
    }

    expect (terms, text, lines) == (terms, text, modeled_in_sheet(lot_row, drawn))
  }

  drawn.rows.count(lot_row => modeled_in_sheet(lot_row, drawn) is not none)
}

test "the program agrees with the model on a sheet" (seed: u64) {
  _ = expect_sheet_agreement(cases.draw_sheet(seed), seed)
  _ = expect_sheet_agreement(cases.draw_sheet(seed).with_limits(seed), seed)
}

test "they agree on sheets that often have several lots to add up" {
  var added_count = 0
  for seed in 0..1000 {
    if expect_sheet_agreement(cases.draw_sheet(u64(seed)), u64(seed)) > 1 { added_count += 1 }
  }

  expect added_count > 300
}

// The model gives a row the statement that it would get from a lot's file.
test "they agree on sheets with results below a limit, which are often settled" {
  var settled_count = 0
  for seed in 0..1000 {
    drawn = cases.draw_sheet(u64(seed)).with_limits(u64(seed))
    _ = expect_sheet_agreement(drawn, u64(seed))
    settled_count += drawn.rows.count(lot_row => {
      modeled_in_sheet(lot_row, drawn) is some(lines) and lines.any(line => line.contains("<"))
    })
  }

  expect settled_count > 100
}
