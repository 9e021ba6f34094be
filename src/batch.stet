// Settles the lots of a sheet. Each stands alone, except that no name is paid twice.
import ./checks { CheckedContract }
import ./lot { Lot }
import ./problem { Problem, Rejected }
import ./settlement { Settlement }
import ./sheet { Entry }

// What the sum of the lots is called, in the output and often in the sheet too.
pub const total_name = "total"

// What became of one lot. Its problems point to its row of the sheet.
pub data Listing { name: Text, outcome: Outcome }

pub type Outcome = settled(Settlement) | rejected(List<Problem>)

pub fn settle(checked: CheckedContract, entries: [Entry]) -> List<Listing> {
  var row_counts = Map<Text, Int>()
  for entry in entries { row_counts.increment(entry.name) }

  entries.map(entry => Listing {
    name: entry.name,
    outcome: outcome_of(checked, entry, row_counts[entry.name]),
  })
}

// Settles one lot as `settle` would, without working out the others.
pub fn settle_named(checked: CheckedContract, entries: [Entry], name: Str) -> (Lot, Settlement) {
  row_count = entries.count(entry => entry.name == name)
  var found = List<Problem>()
  for entry in entries {
    if entry.name != name { continue }
    match outcome_of(checked, entry, row_count) {
      :settled(settled) => {
        :lot(lot) = entry.reading else panic("a lot that's settled has been read")
        return (lot, settled)
      }
      :rejected(reasons) => found.extend(reasons)
    }
  }

  if row_count == 0 {
    found.push(Problem { line: none, message: "no lot is named '{name}'" })
  }

  fail Rejected { problems: found }
}

pub fn problems(listings: [Listing]) -> List<Problem> {
  var found = List<Problem>()
  for listing in listings {
    if listing.outcome is :rejected(reasons) { found.extend(reasons) }
  }

  found
}

// `row_count` is how many rows have the entry's name.
fn outcome_of(checked: CheckedContract, entry: Entry, row_count: Int) -> Outcome {
  var reasons = List<Text>()
  if name_fault(entry.name, row_count) is some(fault) { reasons.push(fault) }
  match entry.reading {
    :unreadable(faults) => reasons.extend(faults)
    :lot(lot) => {
      settled = settlement.settle(checked, lot) catch rejected {
        return rejection(entry, reasons + rejected.problems.map(with_contract_line))
      }

      if reasons.is_empty() { return :settled(settled) }
    }
  }

  rejection(entry, reasons)
}

fn name_fault(name: Str, row_count: Int) -> Text? {
  if name.is_empty() { return "it has no name" }
  if name.lower_ascii() == total_name { return "a row with this name is taken for a sum row" }
  if row_count > 1 { return "{row_count} rows have this name" }
  none
}

fn with_contract_line(problem: Problem) -> Text {
  line = problem.line else return problem.message
  "{problem.message} (line {line} of the contract)"
}

fn rejection(entry: Entry, reasons: [Text]) -> Outcome {
  :rejected(reasons.map(why => Problem { line: entry.line, message: "lot '{entry.name}': {why}" }))
}
