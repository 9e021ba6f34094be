# Notes

## Open questions about the spec
- **Does one rejected deduction reject the whole lot?** Taken as yes. A payable weight that left a
  deduction out would treat it as zero, so no statement is printed until all of them can be settled.
- **Is a basis needed when the clause's threshold isn't crossed?** Taken as yes. A clause needs its
  basis and every lab result that it names, whether or not it deducts anything from this lot.
- **May a clause add weight, as a premium for a dry lot would?** Taken as no, since the spec speaks
  only of deductions. A negative rate is rejected.
- **What if a deduction exceeds its basis, or together they exceed the delivered weight?** The lot is
  rejected. Capping them would settle it on terms that the contract doesn't state.
- **Must a rate be written as a percentage?** Taken as no, so a plain number is a share of the basis.
  `0.5 of delivered` deducts half the lot, and so does `stones of delivered` when stones is 0.5 kg or
  0.5 g/100g. A forgotten `%` also passes in `(moisture - 12%) / 88`, and beside a ratio, as in
  `min((moisture - 12%) / 88%, 3)`. Asking for a `%` in every rate and cap would catch most of these,
  but would refuse `1 / 3`.
- **May a lot give a weight that the contract works out?** Taken as yes, and it's ignored like any
  undeclared result. With `cleaned = 12300 kg` in the lot, deductions still use the contract's
  `cleaned`. The lot could be rejected instead.
- **May a lab result be above 100%?** Taken as yes. `135%`, mistyped for `13.5%`, is settled unless it
  takes a deduction too far. It could be rejected instead.
- **Should a contract mark its end?** Taken as no. A file that's cut short at the end of a line is
  settled without the clauses that it lost. A required last line would catch that.

## Rules that must always hold
1. The printed deductions add up to exactly the delivered weight less the payable weight.
2. Every deduction is taken on the basis that it names, which is the delivered weight or a weight
   defined above it. No other weight ever stands in.
3. A missing lab result never counts as zero: nothing that depends on it gets a figure.
4. A deduction is its exact rate times its basis, rounded once, in the way that the contract states.
5. A lot that's within a clause's threshold loses nothing by that clause.
6. No deduction is negative or more than its basis, and the payable weight is never below zero.
7. A lot is only settled in the contract's units.
8. A contract and a lot with no fault are always settled.

## Other rules
- A number is digits with an optional point between them. A sign, an exponent, a comma or a value
  such as `<0.1` is refused, and so is `min(1,5)`: put a space after its comma.
- A name is ASCII letters, digits and `_`, begins with a letter, and is case-sensitive. It has one
  meaning. `delivered`, `payable`, `round`, `result`, `deduct`, `weight`, `of`, `when`, `and`, `min`
  and `max` can't be defined.
- A unit is `%`, or a word of letters, digits and `/` that begins with a letter. Units have to be
  spelled alike, and are never converted.
- A lot may give results that the contract doesn't declare, and may lack those that no clause names.
  It can't give a name twice.
- A rate can't name a weight or a deduction, so there are no flat deductions and no second basis.
- A rate that adds, subtracts or takes the `min` or `max` of a percentage and a plain number, as
  `100 - moisture` does, is rejected as a forgotten `%`. A ratio may meet either. A product is a
  percentage if either factor is, and plain if both are. A percentage divided by a plain number is
  a percentage, and any other quotient is a ratio. A sum takes the kind of its part that isn't a
  ratio, so `min(1 - oil / 2.0, 3%)` is rejected, and has to be written with `100%`.
- A rate is only evaluated if its clause applies. The lot is then rejected if it divides by zero or
  is above 100%.
- A weight that would subtract the same deduction twice, even through an earlier weight, is rejected.
- Weights are printed with as many places as the delivered weight or the rounding step has,
  whichever is more. A rate is shown to four places of a percent, after "about" if that's inexact.
- A line ends with LF or CR LF. A comment that goes on after any other line break, such as a lone
  CR, is rejected, since it could hide a clause.
- Parentheses nest at most 200 deep.
- Problems are reported in stages: the contract's syntax, its names, the lot's syntax, what the lot
  lacks, and the arithmetic. Only the first stage that finds any is reported, and the last stops at
  its first.
