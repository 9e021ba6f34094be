# Notes

## Rules that must always hold
1. The printed deductions add up to exactly the delivered weight less the payable weight. A sheet's
   totals do too, and are the exact sums of its settled lots.
2. A deduction is its exact rate times the basis that it names, rounded once, in the way that the
   contract states. That basis is the delivered weight or a weight defined above it, and no other
   ever stands in.
3. A missing lab result, an empty cell or an unreadable one never counts as zero: nothing that
   depends on it gets a figure.
4. A lot that's within a clause's threshold loses nothing by that clause.
5. No deduction is negative or more than its basis, and the payable weight is never below zero.
6. A lot is only settled in the contract's units, and never by a rate that's a plain number, or on a
   declared result above 100%.
7. No statement shows a weight or a deduction that the lot also gave, apart from the delivered
   weight.
8. A contract and a lot with no fault are always settled.
9. In a contract that passes, each clause's conditions can all be met, and no contract is rejected
   as impossible if they can.
10. A result that's given with `<` is never shown without it, and gets the same figures from a lot's
    file as from a sheet. No one value stands in for it: a lot is only settled if every value from
    zero up to the limit would give the same figures.
11. Every lot of a sheet is listed once, with the figures that it would get alone, or as rejected
    with none. `statement` gives a lot figures only if `batch` would, and gives it the same ones.
12. No name in a sheet is paid twice, and nor is a row with no name, or with `total` in its name.
13. No lot gets figures from a sheet with repeated headings, or with a quoted cell between ditto
    marks.

## Other rules
### Reading contracts and lots
- A line ends with LF or CR LF. A comment that goes on after any other line break, such as a lone
  CR, is rejected, since it could hide a clause.
- A contract doesn't mark its end, so one that's cut short at the end of a line is settled without
  the clauses that it lost.
- A number is digits with an optional point between them. A sign, an exponent or a comma is
  refused, and so is `min(1,5)`: put a space after its comma. Only a lab result may have a `<`.
- A name is ASCII letters, digits and `_`, begins with a letter, and is case-sensitive. It can't be
  a keyword, which is `round`, `result`, `deduct`, `weight`, `of`, `when`, `and`, `min` or `max`. A
  contract can't define `delivered` or `payable`, and a lot can't give a name twice.
- A unit is `%`, or a word of letters, digits and `/` that begins with a letter. It can't be a
  keyword, such as `min`, or have a vowel sign, as `किलो` does. Units have to be spelled alike, and
  are never converted.
- Parentheses nest at most 200 deep.

### Checking a contract
- A rate can't name a weight or a deduction, so there are no flat deductions and no second basis.
- To catch a forgotten `%`, each part of a rate is sorted as a percentage, a plain number or a
  ratio. A number or a result is a percentage if it's in `%`, and is otherwise plain. A product is a
  percentage if either factor is, and plain if both are. A percentage divided by a plain number is a
  percentage, and any other product or quotient is a ratio. A sum, a difference, a `min` or a `max`
  takes the kind of its part that isn't a ratio, and is rejected if it has both other kinds, as
  `100 - moisture` and `min(1 - oil / 2.0, 3%)` do.
- A whole rate has to be a percentage or a ratio, so `1 / 3` passes and
  `min((moisture - 12%) / 88%, 3)` doesn't. `0` and `1 - oil / 2.0` have to be written `0%` and
  `100% - oil / 2.0`. A bare result in g/100g is a plain number too. `check` and `settle` both
  reject a plain rate, at its clause's line.
- Whether a clause can apply is judged for each result by itself, so
  `stones > 60% and moisture > 60%` passes. If several results fail, the message has the first that
  the clause's conditions name.
- A weight that would subtract the same deduction twice, even through an earlier weight, is
  rejected.

### Settling a lot
- One rejected deduction rejects the whole lot.
- A clause needs its basis and every lab result that it names, even when it deducts nothing. A lot
  may lack the results that no clause names.
- A lot that gives `payable`, or the name of one of the contract's weights or deductions, is
  rejected, whatever the value and unit.
- The limit of 100% holds for a result that's declared in `%` even if no clause names it. Exactly
  100% passes. Results in other units, undeclared results and thresholds have no such limit.
- A rate is only evaluated if its clause applies. The whole lot is then rejected if the rate divides
  by zero, is above 100% or is negative, so there are no premiums.
- A deduction above its basis, or a total above the delivered weight, rejects the lot and is never
  capped, even if rounding alone caused it.
- The true value of a result with `<` may be zero, but not the limit. So `<1%` is below 1% and at
  least 0%, and may or may not be above 0%. A contract can't say what such a result counts as.
- A clause deducts nothing if one of its conditions fails for every value below the limit, and the
  statement shows the first that does. Failing that, the lot is rejected if a condition holds for
  only some of those values, even if the rate would be 0%.
- If a clause applies, and its rate names a result that's given with `<`, the rate has to be the
  same from zero to the limit, even if rounding would hide the difference. Each mention of the
  result is ranged by itself, so `oil - oil` isn't seen to be zero, and no divisor's range may
  include zero.

### Sheets
- The spaces that are ignored around a cell's text include tabs, line breaks and no-break spaces
  inside its quotes, and spaces and tabs outside them. Empty rows may come before the headings, and
  have any number of cells.
- Each row after the headings is one lot, unless it's empty.
- A quote inside an unquoted cell is broken quoting, in any column. So is a no-break space outside a
  cell's quotes, or a lone CR outside quotes. In looking for ditto marks, a lone CR counts as a line
  break, since it could hide a lot too.
- A sheet that isn't UTF-8 can't be read, and exits with 2.
- A heading is `NAME` or `NAME (UNIT)`, with any spaces around the parentheses. Any other, such as
  `moisture %` or `payable to`, is an ignored column. Only `lot` with no unit holds the names, so a
  result that the contract calls `lot` can have its own column, as in `lot (%)`.
- `#` doesn't begin a comment in a sheet, so `#N/A` is unreadable and not empty.
- Lots' names are compared after their spaces are dropped, and are case-sensitive. `statement` takes
  NAME exactly as `batch` lists it, without the quotes.

### What's printed
- A weight's or a step's places are counted as written, so `12500.000` has three.
- In `batch`'s table, each lot has the places that its statement would. The totals have the most of
  any settled lot, or the step's if no lot is settled.
- The rate that's shown is rounded with halves going up, whatever the contract's mode.

### The order of problems
- Problems are reported in stages: the contract's syntax, its names and clauses, the lot's syntax,
  the lot's fit to the contract, and the arithmetic. Only the first stage that finds any is
  reported, and the last stops at its first. The fourth reports all of these together: missing
  results, wrong units, results above 100% and figures that the contract works out.
- A sheet's problems are reported in stages too: the contract, the quoting, the rows' lengths, the
  headings, a lack of lots, and repeated headings. A lot's reasons are any fault in its name, and
  then its unreadable cells and missing weight or, if there are none, what `settle` would say.
