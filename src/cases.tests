// Draws contracts and lots that use all of the language, and writes them as text. Most are sound,
// and the rest have each kind of fault. Nothing here comes from the program.
import random { Rng }

pub data Number { digits: Int, places: Int }

pub table Analysis | unit: Str {
  moisture         | "%"
  stones           | "%"
  oil              | "ml/100g"
}

pub table Operator | symbol: Str | precedence: Int {
  add              | "+"         | 1
  subtract         | "-"         | 1
  multiply         | "*"         | 2
  divide           | "/"         | 2
  least            | "min"       | 3
  greatest         | "max"       | 3
}

pub table Comparison | symbol: Str | words: Str {
  above              | ">"         | "above"
  at_least           | ">="        | "at least"
  below              | "<"         | "below"
  at_most            | "<="        | "at most"
}

pub type Mode = half_up | half_down | half_even | up | down

pub type Rate =
  | percentage(Number)
  | plain(Number)
  | measured(Analysis)
  | combined(Operator, Rate, Rate)

pub data Condition { analysis: Analysis, comparison: Comparison, threshold: Number }
pub data Clause { name: Text, rate: Rate, basis: Text, conditions: List<Condition> }
pub data Weight { name: Text, start: Text, less: List<Text> }
pub type Line = clause(Clause) | weight(Weight)
pub data Reading { number: Number, unit: Text, is_limit: Bool = false }

pub data Case {
  step: Number,
  mode: Mode,
  lines: List<Line>,
  delivered: Reading,
  results: Map<Analysis, Reading>,
  others: Map<Text, Reading>,  // what else the lot gives
}

// The contract's line number for `lines[0]`. The rounding and the lab results come before it.
pub const first_line = 5

pub fn draw(seed: u64) -> Case {
  var rng = random.new(seed), results = Map<Analysis, Reading>()
  for analysis in Analysis.all {
    unit = if rng.chance(0.01) { "ppm" } else { analysis.unit }
    if rng.chance(0.98) {
      number = if rng.chance(0.03) { draw_near_hundred(edit rng) } else { draw_level(edit rng) }
      results[analysis] = Reading { number, unit }
    }
  }

  digits = rng.below(pick(edit rng, [3, 200, 50_000_000, 1 << 60]))
  Case {
    step: Number { digits: pick(edit rng, [1, 1, 5, 10, 25]), places: rng.below(4) },
    mode: pick(edit rng, Mode.all),
    lines: draw_lines(edit rng),
    delivered: Reading {
      number: Number { digits, places: rng.below(5) },
      unit: if rng.chance(0.01) { "t" } else { "kg" },
    },
    results,
    others: draw_others(edit rng),
  }
}

// Puts `<` before some of the lot's results, whether or not they're declared.
pub fn Case.with_limits(self, seed: u64) -> Case {
  var rng = random.new(~seed), case = self
  for analysis, reading in @results { case.results[analysis] = maybe_limit(reading, edit rng) }
  for name, reading in @others { case.others[name] = maybe_limit(reading, edit rng) }
  case
}

fn maybe_limit(reading: Reading, edit rng: Rng) -> Reading {
  Reading { ..reading, is_limit: reading.number.digits > 0 and rng.chance(0.35) }
}

// A name such as n3 may or may not be one of the contract's lines.
fn draw_others(edit rng: Rng) -> Map<Text, Reading> {
  var others = Map<Text, Reading>()
  while rng.chance(0.1) {
    name = if rng.chance(0.6) { "n{rng.below(10)}" } else { pick(edit rng, ["payable", "gross"]) }
    number = Number { digits: rng.below(200), places: 0 }
    others[name] = Reading { number, unit: pick(edit rng, ["kg", "t", "%"]) }
  }

  others
}

pub fn pick<T: Copy>(edit rng: Rng, items: [T]) -> T {
  rng.choice(items) else panic("there's something to pick")
}

// There are few levels, each with several spellings, so results often meet thresholds exactly.
fn draw_level(edit rng: Rng) -> Number {
  halves = rng.below(7)
  places = rng.between(halves % 2, 3)
  Number { digits: halves * 10.pow(places) / 2, places }
}

// Draws 100, or a number that's one off in its last place.
fn draw_near_hundred(edit rng: Rng) -> Number {
  places = rng.below(4)
  Number { digits: 100 * 10.pow(places) + rng.below(3) - 1, places }
}

fn draw_lines(edit rng: Rng) -> List<Line> {
  var lines = List<Line>(), weights: List<Text> = ["delivered"], deductions = List<Text>()
  for at in 0..rng.below(10) {
    name = "n{at}"

    // Now and then, this names any line at all, or one that isn't there.
    source = if rng.chance(0.02) { "n{rng.below(10)}" } else { pick(edit rng, weights) }
    if deductions.is_empty() or rng.chance(0.6) {
      rate = draw_rate(edit rng, rng.below(4))
      conditions = draw_conditions(edit rng)
      lines.push(:clause(Clause { name, rate, basis: source, conditions }))
      deductions.push(name)
    } else {
      count = pick(edit rng, [0, 0, 1, 1, 1, 2, 3])
      var less = rng.sample(deductions, min(count, deductions.size))
      if rng.chance(0.02) { less.push(pick(edit rng, deductions)) }
      lines.push(:weight(Weight { name, start: source, less }))
      weights.push(name)
    }
  }

  lines
}

// Most that can never apply are drawn again, or few contracts would pass.
fn draw_conditions(edit rng: Rng) -> List<Condition> {
  count = pick(edit rng, [1, 1, 2, 3])
  loop {
    conditions = List.filled_by(count, _ => draw_condition(edit rng))
    if can_apply(conditions) or rng.chance(0.02) { return conditions }
  }
}

// Tries zero, each threshold and a number just above it, all in units of the fourth place. Drawn
// numbers have at most three, so no other value could do better.
pub fn can_apply(conditions: [Condition]) -> Bool {
  Analysis.all.all(analysis => {
    own = conditions.filter(condition => condition.analysis == analysis)
    thresholds = own.map(it => it.threshold.digits * 10.pow(4 - it.threshold.places))
    ([0] + thresholds).flat_map(value => [value, value + 1]).any(value => {
      var meets_all = analysis.unit != "%" or value <= 100_0000
      for at, condition in own {
        relation = ["<", "=", ">"][(value - thresholds[at]).sign() + 1]
        if not condition.comparison.symbol.contains(relation) { meets_all = false }
      }

      meets_all
    })
  })
}

fn draw_condition(edit rng: Rng) -> Condition {
  Condition {
    analysis: pick(edit rng, Analysis.all),
    comparison: pick(edit rng, Comparison.all),
    threshold: if rng.chance(0.05) { draw_near_hundred(edit rng) } else { draw_level(edit rng) },
  }
}

// Draws a formula that's mostly a small percentage.
fn draw_rate(edit rng: Rng, depth: Int) -> Rate {
  if depth == 0 {
    return match rng.below(100) {
      0 => :plain(draw_level(edit rng))
      1..=39 => :measured(pick(edit rng, [Analysis.moisture, :stones]))
      40..=69 => :percentage(draw_level(edit rng))
      else => :percentage(Number { digits: pick(edit rng, [10, 25, 50, 50, 88, 100]), places: 0 })
    }
  }

  operator = pick(edit rng, Operator.all)
  left = draw_rate(edit rng, depth - 1)
  right = if operator is :multiply | :divide and rng.chance(0.6) {
    draw_factor(edit rng)
  } else {
    draw_rate(edit rng, rng.below(depth))
  }

  :combined(operator, left, right)
}

fn draw_factor(edit rng: Rng) -> Rate {
  level = Rate.plain(draw_level(edit rng))
  match rng.below(5) {
    0 => :combined(:subtract, level, :measured(:oil))
    1 | 2 => :measured(:oil)
    else => level
  }
}

// Puts a point into a string of digits.
pub fn with_places(digits: Str, places: Int) -> Text {
  padded = digits.pad_start(places + 1, '0')
  point = padded.size - places
  if places == 0 { padded } else { "{padded[..point]}.{padded[point..]}" }
}

pub fn Number.text(self) -> Text { with_places("{@digits}", @places) }

pub fn Number.with_unit(self, unit: Str) -> Text {
  if unit == "%" { "{@text()}%" } else { "{@text()} {unit}" }
}

// `gap` comes after a limit's sign.
pub fn Reading.text(self, gap: Str = "", is_bare: Bool = false) -> Text {
  sign = if @is_limit { "<{gap}" } else { "" }
  sign + if is_bare { @number.text() } else { @number.with_unit(@unit) }
}

// Writes only the parentheses that are needed, so that precedence is tested too.
fn Rate.text(self, least_precedence: Int = 1) -> Text {
  match self {
    :percentage(number) => number.with_unit("%")
    :plain(number) => number.text()
    :measured(analysis) => analysis.name
    :combined(operator, left, right) => {
      if operator is :least | :greatest {
        return "{operator.symbol}({left.text()}, {right.text()})"
      }

      precedence = operator.precedence
      text = "{left.text(precedence)} {operator.symbol} {right.text(precedence + 1)}"
      if precedence < least_precedence { "({text})" } else { text }
    }
  }
}

fn Condition.text(self) -> Text {
  "{@analysis.name} {@comparison.symbol} {@threshold.with_unit(@analysis.unit)}"
}

pub fn Weight.source(self) -> Text { ([@start] + @less).join(" - ") }

pub fn Case.contract_text(self) -> Text {
  var text = "round to {@step.text()} kg {@mode.name}\n"
  for analysis in Analysis.all { text.add("result {analysis.name} in {analysis.unit}\n") }
  for line in @lines {
    text.add(match line {
      :clause(clause) => {
        conditions = clause.conditions.map(condition => condition.text()).join(" and ")
        "deduct {clause.name} = {clause.rate.text()} of {clause.basis} when {conditions}\n"
      }
      :weight(weight) => "weight {weight.name} = {weight.source()}\n"
    })
  }

  text
}

pub fn Case.lot_text(self) -> Text {
  var text = "delivered = {@delivered.number.with_unit(@delivered.unit)}\n"
  for analysis, reading in @results { text.add("{analysis.name} = {reading.text()}\n") }

  for name, reading in @others { text.add("{name} = {reading.text(" ")}\n") }

  text
}

// `case` is the row as a lot of its own. `garbled` is a column in which it has no number.
pub data SheetRow { name: Text, case: Case, garbled: Text? }

// `columns` has the names in the headings, in their order.
pub data Sheet { terms: Case, columns: List<Text>, rows: List<SheetRow> }

pub fn draw_sheet(seed: u64) -> Sheet {
  var rng = random.new(seed)
  terms = draw(seed)
  var columns: List<Text> = ["lot", "delivered", "moisture", "stones", "oil", "supplier"]
  if rng.chance(0.1) { _ = columns.remove(rng.below(columns.size)) }
  if rng.chance(0.1) {
    columns.push(pick(edit rng, columns + ["payable", "n0", "n5"]))
  }

  rng.shuffle(edit columns)
  rows = List.filled_by(1 + rng.below(6), _ => draw_row(edit rng, terms, columns))
  Sheet { terms, columns, rows }
}

pub fn Sheet.with_limits(self, seed: u64) -> Sheet {
  var sheet = self
  for at, row in @rows { sheet.rows[at].case = row.case.with_limits(seed +% u64(at)) }
  sheet
}

fn draw_row(edit rng: Rng, terms: Case, columns: [Text]) -> SheetRow {
  other = draw(u64(rng.below(1 << 60)))
  var results = copy other.results
  results.retain((analysis, _) => columns.has(analysis.name))
  name: Text = if rng.chance(0.3) {
    part = pick(edit rng, ["total", "Total", "TOTAL", "toTal", "Tota l"])
    long_name = pick(edit rng, ["", "Sub", "é "]) + part + pick(edit rng, ["", "s", ":"])
    pick(edit rng, ["", part, long_name, "k-1", "a, \"b\"", "a\nb"])
  } else {
    "K-{rng.below(20)}"
  }

  SheetRow {
    name,
    case: Case { ..terms, delivered: other.delivered, results, others: Map() },
    garbled: if rng.chance(0.1) { pick(edit rng, columns) } else { none },
  }
}

fn unit_of(column: Str) -> Text {
  if Analysis.from_name(column) is some(analysis) { analysis.unit } else { "kg" }
}

fn SheetRow.cell(self, column: Str, edit rng: Rng) -> Text {
  if column == "lot" { return @name }
  if @garbled == column {
    return pick(edit rng, ["n/a", "<0", "<=0.1", "1,5", "#REF!", "-"])
  }

  reading = if Analysis.from_name(column) is some(analysis) {
    @case.results.get(analysis) else return ""
  } else {
    @case.delivered
  }

  is_bare = reading.unit == unit_of(column) and rng.chance(0.7)
  reading.text(pick(edit rng, ["", " "]), is_bare)
}

pub fn quoted_if_needed(cell: Str) -> Text {
  if cell.chars.any(c => c is ',' | '"' | '\n') { "\"{cell.replace("\"", "\"\"")}\"" } else { cell }
}

pub fn Sheet.text(self, seed: u64) -> Text {
  var rng = random.new(seed)
  end = pick(edit rng, ["\n", "\r\n", "\n,,\n"])
  headings = @columns.map(name => if name == "lot" { "lot" } else { "{name} ({unit_of(name)})" })
  var text = pick(edit rng, ["", "\u{feff}"]) + headings.join(",")
  for row in @rows {
    cells = @columns.map(column => {
      gap = pick(edit rng, ["", "", " "])
      gap + quoted_if_needed(gap + row.cell(column, edit rng)) + gap
    })

    text.add(end + cells.join(","))
  }

  text
}
