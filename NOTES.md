# Notes

## Open questions about the spec
None.

## Rules that must always hold
1. The printed deductions add up to exactly the delivered weight less the payable weight.
2. Every deduction is taken on the basis that it names, which is the delivered weight or a weight
   defined above it. No other weight ever stands in.
3. A missing lab result never counts as zero: nothing that depends on it gets a figure.
4. A deduction is its exact rate times its basis, rounded once, in the way that the contract states.
5. A lot that's within a clause's threshold loses nothing by that clause.
6. No deduction is negative or more than its basis, and the payable weight is never below zero.
7. A lot is only settled in the contract's units.
8. No lot is settled by a rate that's a plain number, or on a declared result above 100%.
9. No statement shows a weight or a deduction that the lot also gave, apart from the delivered weight.
10. A contract and a lot with no fault are always settled.
11. Every lot of a sheet is listed once, with the figures that it would get alone, or as rejected
    with none.
12. A sheet's totals are the exact sums of its settled lots, and add up across as well as down.
13. An empty or unreadable cell never counts as zero.
14. No name in a sheet is paid twice, and nor is a row with no name, or with `total` in its name.
15. `statement` gives a lot figures only if `batch` would, and gives it the same ones.
16. A result that's given with `<` is never shown without it.
17. It gets the same figures from a lot's file as from a sheet.
18. It never counts as zero, as its limit or as any other one value. A lot is only settled if every
    value from zero up to the limit would give the same figures.
19. No lot gets figures from a sheet with repeated headings, or with a quoted cell between ditto marks.
20. In a contract that passes, each clause's conditions can all be met, and no contract is rejected as
    impossible if they can.

## Other rules
- One rejected deduction rejects the whole lot.
- A clause needs its basis and every lab result that it names, even when it deducts nothing.
- There are no premiums: a negative rate is rejected.
- A deduction above its basis, or a total above the delivered weight, is rejected and never capped,
  even if rounding alone caused it.
- A contract doesn't mark its end, so one that's cut short at the end of a line is settled without
  the clauses that it lost.
- A number is digits with an optional point between them. A sign, an exponent or a comma is
  refused, and so is `min(1,5)`: put a space after its comma.
- Only a lab result may have `<` before its number, which then can't be zero. The true value may be
  zero, but not the limit. So `<1%` is below 1% and at least 0%, and may or may not be above 0%.
- A contract can't say what a result that's given with `<` counts as.
- A clause deducts nothing if one of its conditions fails for every value below the limit, and the
  statement shows the first that does. Failing that, the lot is rejected if a condition holds for
  only some of those values, even if the rate would be 0%.
- If a clause applies, and its rate names a result that's given with `<`, the rate has to be the same
  from zero to the limit, as it is once it reaches a cap. Otherwise the lot is rejected, even if
  rounding would hide the difference. Each mention of the result is ranged by itself, so `oil - oil`
  isn't seen to be zero, and no divisor's range may include zero.
- A name is ASCII letters, digits and `_`, begins with a letter, and is case-sensitive. It has one
  meaning. `delivered`, `payable`, `round`, `result`, `deduct`, `weight`, `of`, `when`, `and`, `min`
  and `max` can't be defined.
- A unit is `%`, or a word of letters, digits and `/` that begins with a letter. It can't be a
  keyword, such as `min`, or have a vowel sign, as `किलो` does. Units have to be spelled alike, and
  are never converted.
- A lot may lack the results that no clause names. It can't give a name twice.
- A lot that gives `payable`, or the name of one of the contract's weights or deductions, is rejected,
  whatever the value and unit. Any other name that the contract doesn't declare is ignored, but it
  still needs a number and a unit, so `ph = 5.5` rejects the lot.
- A lot is rejected if a result that the contract declares in `%` is above 100%, even if no clause
  names it. Exactly 100% passes. Results in other units, undeclared results and thresholds have no
  such limit.
- Whether a clause can apply is judged for each result by itself, so `stones > 60% and moisture > 60%`
  passes. If several results fail, the message has the first that the clause's conditions name.
- A rate can't name a weight or a deduction, so there are no flat deductions and no second basis.
- A rate that adds, subtracts or takes the `min` or `max` of a percentage and a plain number, as
  `100 - moisture` does, is rejected as a forgotten `%`. A ratio may meet either. A product is a
  percentage if either factor is, and plain if both are. A percentage divided by a plain number is
  a percentage, and any other product or quotient is a ratio. A sum, a difference, a `min` or a `max`
  takes the kind of its part that isn't a ratio, so `min(1 - oil / 2.0, 3%)` is rejected.
- A rate that's a plain number as a whole is rejected as a forgotten `%` too, by `check` and by
  `settle`, at its clause's line. That covers `0.5`, a result such as `stones` in g/100g, and
  `min((moisture - 12%) / 88%, 3)`. `0` and `1 - oil / 2.0` have to be written `0%` and
  `100% - oil / 2.0`. Percentages and ratios pass, such as `stones * 1%`, `stones / 100` and `1 / 3`.
- A rate is only evaluated if its clause applies. The lot is then rejected if it divides by zero or
  is above 100%.
- A weight that would subtract the same deduction twice, even through an earlier weight, is rejected.
- Weights are printed with as many places as the delivered weight or the rounding step has,
  whichever is more. A rate is shown to four places of a percent, after "about" if that's inexact.
- A line ends with LF or CR LF. A comment that goes on after any other line break, such as a lone
  CR, is rejected, since it could hide a clause.
- Parentheses nest at most 200 deep.
- Problems are reported in stages: the contract's syntax, its names and clauses, the lot's syntax, the
  lot's fit to the contract, and the arithmetic. Only the first stage that finds any is reported, and
  the last stops at its first. The fourth reports all of these together: missing results, wrong units,
  results above 100% and figures that the contract works out.
- The spaces that are ignored around a cell's text include tabs, line breaks and no-break spaces
  inside its quotes, and spaces and tabs outside them. A no-break space outside them is broken
  quoting, in any column. Empty rows may come before the headings, and have any number of cells.
- A quote inside an unquoted cell is broken quoting, and so is a lone CR outside quotes. A sheet that
  isn't UTF-8 can't be read, and exits with 2.
- In looking for ditto marks, a lone CR counts as a line break, since it could hide a lot too.
- A heading is `NAME` or `NAME (UNIT)`, with any spaces around the parentheses. Any other, such as
  `moisture %` or `payable to`, is an ignored column. Only `lot` with no unit holds the names, so a
  result that the contract calls `lot` can have its own column, as in `lot (%)`.
- Any words in parentheses at a heading's end count as its unit. So an extra column
  `delivered (by whom)` or `cleaning (done by)` rejects a pepper sheet.
- `#` doesn't begin a comment in a sheet, so `#N/A` is unreadable and not empty.
- Lots' names are compared after their spaces are dropped, and are case-sensitive. `statement` takes
  NAME exactly as `batch` lists it, without the quotes.
- A sheet's problems are reported in stages too: the contract, the quoting, the rows' lengths, the
  headings, a lack of lots, and repeated headings. A lot's reasons are any fault in its name, and
  then its unreadable cells and missing weight or, if there are none, what `settle` would say.
