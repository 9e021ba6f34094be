# Notes

## Open questions about the spec
- **Does one rejected deduction reject the whole lot?** Taken as yes. A payable weight that left a
  deduction out would treat it as zero, so no statement is printed until all of them can be settled.
- **Is a basis needed when the clause's threshold isn't crossed?** Taken as yes. A clause needs its
  basis and every lab result that it names, whether or not it deducts anything from this lot.
- **May a clause add weight, as a premium for a dry lot would?** Taken as no, since the spec speaks
  only of deductions. A negative rate is rejected.
- **What if a deduction exceeds its basis, or together they exceed the delivered weight?** The lot is
  rejected. Capping them would settle it on terms that the contract doesn't state.

## Rules that must always hold
1. The printed deductions add up to exactly the delivered weight less the payable weight.
2. Every deduction is taken on the basis that it names, which is the delivered weight or a weight
   defined above it. No other weight ever stands in.
3. A missing lab result never counts as zero: nothing that depends on it gets a figure.
4. A deduction is its exact rate times its basis, rounded once, in the way that the contract states.
5. A lot that's within a clause's threshold loses nothing by that clause.
6. No deduction is negative or more than its basis, and the payable weight is never below zero.
