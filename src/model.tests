// Compares printed statements with a plain model, on generated contracts and lots. The model counts
// grams in Ints, and uses nothing of the program's.
import ./checks
import ./contract
import ./lot
import ./settlement
import ./statement

type Level = Int where 0 <= it <= 6  // A percentage. With so few, results often meet thresholds.
type Grams = Int where 0 <= it <= 50_000_000
type Analysis = moisture | stones

table Step | grams: Int | text: Str {
  gram     | 1          | "0.001"
  quarter  | 250        | "0.250"
}

type Mode = half_up | half_down | half_even | up | down

// A clause deducts `factor` times the distance from its threshold, as a share of what the
// threshold leaves. `basis` picks among the weights so far, and 255 picks the next one to come.
data Clause {
  analysis: Analysis,
  is_ceiling: Bool,
  threshold: Level,
  factor: Level,
  basis: u8,
  names_rest: Bool,
}

data Case {
  step: Step,
  mode: Mode,
  delivered: Grams,
  moisture: Level,
  stones: Level?,
  clauses: List<Clause>,
}

fn kilograms(grams: Int) -> Text { "{grams / 1000}.{(grams % 1000).zero_pad(3)}" }

fn rounded(dividend: Int, divisor: Int, mode: Mode) -> Int {
  below = dividend / divisor
  twice_rest = dividend % divisor * 2
  goes_up = match mode {
    :up => twice_rest > 0
    :down => false
    :half_up => twice_rest >= divisor
    :half_down => twice_rest > divisor
    :half_even => twice_rest > divisor or (twice_rest == divisor and below % 2 == 1)
  }

  if goes_up { below + 1 } else { below }
}

fn basis_index(clause: Clause, weight_count: Int) -> Int {
  if clause.basis == 255 { weight_count } else { Int(clause.basis) % weight_count }
}

fn weight_name(index: Int) -> Text {
  if index == 0 { "delivered" } else { "w{index}" }
}

fn contract_text(case: Case) -> Text {
  var text =
    "round to {case.step.text} kg {case.mode.name}\nresult moisture in %\nresult stones in %\n"
  var weight_count = 1
  for at, clause in case.clauses {
    name = clause.analysis.name
    limit = "{clause.threshold}%"
    (distance, symbol) = if clause.is_ceiling {
      ("{name} - {limit}", ">")
    } else {
      ("{limit} - {name}", "<")
    }

    basis = weight_name(basis_index(clause, weight_count))
    rate = "({distance}) * {clause.factor} / (100% - {limit})"
    text.add("deduct d{at} = {rate} of {basis} when {name} {symbol} {limit}\n")
    if clause.names_rest {
      text.add("weight {weight_name(weight_count)} = {basis} - d{at}\n")
      weight_count += 1
    }
  }

  text
}

fn lot_text(case: Case) -> Text {
  stones = if case.stones is some(level) { "stones = {level}%" } else { "" }
  "delivered = {kilograms(case.delivered)} kg\nmoisture = {case.moisture}%\n{stones}"
}

// Returns each row's name and figure, or none if the lot has to be rejected.
fn modeled_rows(case: Case) -> List<Text>? {
  var rows: List<Text> = ["delivered {kilograms(case.delivered)}"]
  var weights: List<Int> = [case.delivered], total = 0
  for at, clause in case.clauses {
    basis = try weights.get(basis_index(clause, weights.size))
    level = if clause.analysis == :moisture { case.moisture } else { try case.stones }
    distance = if clause.is_ceiling { level - clause.threshold } else { clause.threshold - level }
    divisor = (100 - clause.threshold) * case.step.grams
    amount = rounded(basis * max(distance, 0) * clause.factor, divisor, case.mode) * case.step.grams
    total += amount
    if amount > basis or total > case.delivered { return none }
    rows.push("d{at} {kilograms(amount)}")
    if clause.names_rest {
      rows.push("{weight_name(weights.size)} {kilograms(basis - amount)}")
      weights.push(basis - amount)
    }
  }

  rows + ["deducted {kilograms(total)}", "payable {kilograms(case.delivered - total)}"]
}

fn printed_rows(case: Case) -> List<Text>? {
  measured = lot.parse(lot_text(case))
  parsed = contract.parse(contract_text(case))
  checked = checks.check(parsed) catch _ { return none }
  settled = settlement.settle(checked, measured) catch _ { return none }
  lines = statement.format(checked.contract, measured, settled).lines()
  lines[1..lines.size - 2].map(line => line.trim_prefix("total ").words().list()[..2].join(" "))
}

test "the printed figures match the model's" (case: Case) {
  expect printed_rows(case) == modeled_rows(case)
}

// Long generated contracts are mostly rejected, so this keeps several clauses and no known fault.
test "they match on contracts that can be settled" (
  case: Case,
  stones: Level,
  clauses: [Clause; 4],
) {
  sound = clauses.map(clause => Clause { ..clause, basis: clause.basis % 255 })
  complete = Case { ..case, stones, clauses: sound }
  expect printed_rows(complete) == modeled_rows(complete)
}

test "damaged input is settled or rejected, and never crashes" (
  position: u16,
  new_byte: u8?,
  in_lot: Bool,
) {
  var terms = copy pepper_contract, results = copy pepper_lot
  edit damaged = if in_lot { results } else { terms }
  index = Int(position) % damaged.size
  if new_byte is some(byte) { damaged[index] = byte } else { damaged.truncate(index) }

  checked = checks.check(contract.parse(terms.utf8_lossy())) catch _ { return }
  measured = lot.parse(results.utf8_lossy()) catch _ { return }
  settled = settlement.settle(checked, measured) catch _ { return }
  expect statement.format(checked.contract, measured, settled).contains("\npayable ")
}

const pepper_contract: [u8] = embed "../examples/pepper.contract"
const pepper_lot: [u8] = embed "../examples/pepper.lot"
