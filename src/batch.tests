import ./contract
import ./lot

const terms = """
  round to 1 kg up
  result wet in %
  result ash in %
  deduct drying = (wet - 10%) * 2 of delivered when wet > 10%
  """

fn checked_terms() -> CheckedContract { checks.check(contract.parse(terms)) }

fn entries_in(rows: Str) -> List<Entry> {
  sheet.parse("lot,delivered (kg),wet (%),ash (%)\n{rows}", checked_terms())
}

// Gives each settled lot's payable weight, and each rejected one's reasons.
fn outcomes_in(rows: Str) -> List<Text> {
  settle(checked_terms(), entries_in(rows)).flat_map(listing => match listing.outcome {
    :settled(settled) => ["{listing.name} {settled.payable}"]
    :rejected(problems) => problems.map(problem => problem.describe("s"))
  })
}

test "a lot gets the figures that it would get alone" {
  alone = settlement.settle(checked_terms(), lot.parse("delivered = 100.5 kg\nwet = 12%"))
  listings = settle(checked_terms(), entries_in("A,1.125,11,1\nB,100.5,12,\nC,,,"))
  expect listings[1] == Listing { name: "B", outcome: :settled(alone) }
}

test "a lot that settle would reject leaves the others settled" {
  expect outcomes_in("A,100,,101\nB,100,12,\nC,100,61,1") == [
    "s:2: lot 'A': 'ash' can't be above 100%, but the lot gives 101% (line 3 of the contract)",
    "s:2: lot 'A': deduction 'drying' needs the lab result 'wet', which the lot doesn't give"
      + " (line 4 of the contract)",
    "B 96",
    "s:4: lot 'C': for this lot, deduction 'drying' has a rate above 100% (line 4 of the contract)",
  ]
}

test "an unreadable result rejects its lot, even if no clause names it" {
  expect outcomes_in("A,100,12,n/a")
    == ["s:2: lot 'A': for 'ash', expected a number such as 12 or 0.5, in %, but found 'n/a'"]
}

test "a row with no name, or with 'total' in it, is never paid" {
  total = each("total", "Total", "TOTAL", "tOtAl", "totals", "Subtotal", "Hill Estate Total:")
  expect outcomes_in(",1,1,1\n {total} ,1,1,1\nSum,1,1,1\n ,1,1,1") == [
    "s:2: lot '': it has no name",
    "s:3: lot '{total}': a row with this name is taken for a sum row",
    "Sum 1",
    "s:5: lot '': it has no name",
  ]
}

test "all the rows with exactly the same name are rejected, even if only one could be settled" {
  expect outcomes_in("A,1,1,1\na,2,1,1\n\" A\",,1,1\nA.,3,1,1") == [
    "s:2: lot 'A': 2 rows have this name",
    "a 2",
    "s:4: lot 'A': 2 rows have this name",
    "s:4: lot 'A': the delivered weight isn't given",
    "A. 3",
  ]
}
