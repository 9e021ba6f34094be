// Settles the lots of a sheet. Each stands alone, except that no name is paid twice.
import ./checks { CheckedContract }
import ./lot { Lot }
import ./names { sum_row_name }
import ./problem { Problem, Rejected }
import ./settlement { Settlement, can_be_settled, is_settlement_of }
import ./sheet { Entry }

// What became of one lot. Its problems point to its row of the sheet.
pub data Listing { name: Text, outcome: Outcome }

pub type Outcome = settled(Settlement) | rejected(List<Problem>)

spec fn rows_named(name: Str, entries: [Entry]) -> Int {
  entries.count(entry => entry.name == name)
}

// The entry has a name of its own that isn't a sum row's, and a lot that `settle` would accept.
spec fn is_payable(entry: Entry, row_count: Int, checked: CheckedContract) -> Bool {
  entry.name != ""
    and not entry.name.lower_ascii().contains("total")
    and row_count <= 1
    and entry.reading is :lot(lot)
    and can_be_settled(checked, lot)
}

spec fn is_outcome_for(
  outcome: Outcome,
  entry: Entry,
  row_count: Int,
  checked: CheckedContract,
) -> Bool {
  match outcome {
    :settled(settled) => is_payable(entry, row_count, checked)
      and entry.reading is :lot(lot)
      and is_settlement_of(settled, checked, lot)
    :rejected(reasons) => not is_payable(entry, row_count, checked) and not reasons.is_empty()
  }
}

pub fn settle(checked: CheckedContract, entries: [Entry]) -> List<Listing> {
  // Every lot is listed once, in order, with the figures that it would get alone or with none.
  claim result.size == entries.size and every at, entry in entries {
    result[at].name == entry.name
      and is_outcome_for(result[at].outcome, entry, rows_named(entry.name, entries), checked)
  }

  // No name is paid twice.
  claim every at, listing in result {
    every earlier in result[..at] {
      if earlier.name == listing.name {
        listing.outcome is :rejected(_) and earlier.outcome is :rejected(_)
      }
    }
  }

  // A rejection is never hidden.
  claim if every listing in result { listing.outcome is :settled(_) } {
    settlement.settle never failed
  }

  var row_counts = Map<Text, Int>()
  for done, entry in entries {
    invariant every name: Text {
      (row_counts.get(name) else 0) == rows_named(name, entries[..done])
    }

    row_counts.increment(entry.name)
  }

  var listings = List<Listing>()
  for done, entry in entries {
    invariant listings.size == done and every at, earlier in entries[..done] {
      listings[at].name == earlier.name
        and is_outcome_for(
          listings[at].outcome,
          earlier,
          rows_named(earlier.name, entries),
          checked,
        )
    }

    outcome = outcome_of(checked, entry, row_counts[entry.name])
    listings.push(Listing { name: entry.name, outcome })
  }

  listings
}

// Settles one lot as `settle` would, without working out the others.
pub fn settle_named(checked: CheckedContract, entries: [Entry], name: Str) -> (Lot, Settlement) {
  claim succeeds == any entry in entries {
    entry.name == name and is_payable(entry, rows_named(name, entries), checked)
  }

  claim if succeeds {
    is_settlement_of(result.1, checked, result.0) and every entry in entries {
      if entry.name == name { entry.reading is :lot(lot) and identical(lot, result.0) }
    }
  }

  claim if succeeds { settlement.settle never failed }

  named = entries.filter(entry => entry.name == name)
  if named.is_empty() {
    fail Rejected { problems: [Problem { line: none, message: "no lot is named '{name}'" }] }
  }

  listings = settle(checked, named)
  if listings[0].outcome is :settled(settled) and named[0].reading is :lot(lot) {
    return (lot, settled)
  }

  fail Rejected { problems: problems(listings) }
}

pub fn problems(listings: [Listing]) -> List<Problem> {
  claim result.is_empty() == every listing in listings {
    if listing.outcome is :rejected(reasons) { reasons.is_empty() }
  }

  var found = List<Problem>()
  for listing in listings {
    if listing.outcome is :rejected(reasons) { found.extend(reasons) }
  }

  found
}

// `row_count` is how many rows have the entry's name.
fn outcome_of(checked: CheckedContract, entry: Entry, row_count: Int) -> Outcome {
  claim is_outcome_for(result, entry, row_count, checked)
  claim if result is :settled(_) { settlement.settle never failed }

  var reasons = List<Text>()
  if name_fault(entry.name, row_count) is some(fault) { reasons.push(fault) }
  match entry.reading {
    :unreadable(faults) => reasons.extend(faults)
    :lot(lot) => {
      settled = settlement.settle(checked, lot) catch rejected {
        return rejection(entry, reasons + rejected.problems.map(with_contract_line))
      }

      if reasons.is_empty() { return :settled(settled) }
    }
  }

  rejection(entry, reasons)
}

fn name_fault(name: Str, row_count: Int) -> Text? {
  if name.is_empty() { return "it has no name" }
  if name.lower_ascii().contains(sum_row_name) {
    return "a row with this name is taken for a sum row"
  }

  if row_count > 1 { return "{row_count} rows have this name" }
  none
}

fn with_contract_line(problem: Problem) -> Text {
  line = problem.line else return problem.message
  "{problem.message} (line {line} of the contract)"
}

fn rejection(entry: Entry, reasons: [Text]) -> Outcome {
  :rejected(reasons.map(why => Problem { line: entry.line, message: "lot '{entry.name}': {why}" }))
}
