# allowance

Works out the payable weight of a lot of spice, from a contract's deduction clauses and the lot's
lab results. Every deduction has to name the weight that it's taken on, and that weight has to be
available. If it isn't, the lot is rejected, and nothing is assumed in its place.

    stet build -o tmp/allowance
    tmp/allowance check examples/pepper.contract
    tmp/allowance settle examples/pepper.contract examples/pepper.lot

`check` looks at a contract alone. `settle` prints a statement:

```
                deducted kg  weight kg
delivered                     12500.00
cleaning             137.50             1.1% of delivered, as foreign_matter 2.1% is above 1%
cleaned                       12362.50  delivered - cleaning
drying               210.72             about 1.7045% of cleaned, as moisture 13.5% is above 12%
dried                         12151.78  cleaned - drying
low_oil                0.00             none of dried, as volatile_oil 2.4 ml/100g is not below 2.0 ml/100g
total deducted       348.22
payable                       12151.78

Each deduction is rounded to a multiple of 0.01 kg, to the nearest, with halves going up.
```

The exit code is 1 if the contract or the lot is rejected, 2 for a wrong command line or a file that
can't be read, and 3 if the output couldn't be written, or 141 if that's because a pipe was closed.
A rejection prints no figures, only lines like

    pepper.contract:14: the basis 'dried' depends on the missing lab result 'moisture'

## A lot
Give the delivered weight and each lab result on a line of its own, with its unit. Leave out a
result that you don't have. A lot is rejected if it gives a figure that the contract works out, such
as `cleaned` or `payable`, or if a result that the contract declares in `%` is above 100%. In both
kinds of file, `#` begins a comment.

```
delivered = 12500 kg
foreign_matter = 2.1%
moisture = 13.5%
volatile_oil = 2.4 ml/100g
```

## A contract
```
round to 0.01 kg half_up

result foreign_matter in %
result moisture in %
result volatile_oil in ml/100g

deduct cleaning = foreign_matter - 1% of delivered when foreign_matter > 1%
weight cleaned = delivered - cleaning

deduct drying = (moisture - 12%) / (100% - 12%) of cleaned when moisture > 12%
weight dried = cleaned - drying

deduct low_oil = min((2.0 - volatile_oil) * 5%, 3%) of dried when volatile_oil < 2.0 ml/100g
```

Each statement takes one line, and a name has to be defined above the lines that use it.

| Statement | Meaning |
|-|-|
| `round to STEP UNIT MODE` | Required. Each deduction is rounded to a multiple of STEP. MODE is `half_up`, `half_down`, `half_even`, `up` or `down`. |
| `result NAME in UNIT` | Declares a lab result. The lot and the thresholds have to use this unit. |
| `deduct NAME = RATE of BASIS when CONDITION` | Deducts RATE times BASIS if the condition holds. BASIS is `delivered` or a named weight. |
| `weight NAME = WEIGHT - DEDUCTION - …` | Names an intermediate weight. |

- A **rate** is all that stands between `=` and `of`. It's made of numbers, lab results, `+ - * /`,
  parentheses, `min(a, b)` and `max(a, b)`. `12%` is 0.12, whether in a formula or in a lab result.
  Any other number counts as it's written.
- A **forgotten `%`** is caught if the rate is a plain number, as `0.5` is, or mixes one with a
  percentage, as `moisture - 12` does. For a result in g/100g, write `stones * 1%` or `stones / 100`.
  Nothing in a contract shows that `(moisture - 12%) / 88` is a slip for `/ 88%`, so it passes, and
  deducts a hundredth of what was meant. The `3` in `min(oil / 2, 3) * 50%` isn't questioned either.
- A **condition** compares a result with a threshold, by `>`, `>=`, `<` or `<=`. Join several with
  `and` to make a band, as in `moisture > 12% and moisture <= 14%`.
- **Arithmetic** is exact, with any number of digits. Only a finished deduction is rounded, and
  later weights use that rounded figure. The payable weight is the delivered weight less every
  deduction.

NOTES.md has the finer rules.

## What's proved, and what's tested
The proofs begin with a contract and a lot that have been read, and end with the cells of the
statement's table. They rely on the claims of Stet's own libraries.

**Proved of `check`** (src/soundness.stet has the rules)
- In a contract that passes, no name has two meanings. Every basis is the delivered weight or a
  weight defined above it, and every other name is defined above its use, as the right kind of
  thing. Each threshold is in its result's unit, and no deduction comes off a weight twice.
- No rate in it is a plain number, or mixes one with a percentage, by the sorting in NOTES.md.
  Every rate has a division in it, or something that is in `%`.
- A contract that meets those rules, and doesn't define `delivered` or `payable`, is never rejected.

**Proved of every lot that's settled** (`is_settlement_of` in src/settlement.stet has the rules)
- The lot gives every lab result that any clause names. Its weight and its declared results are in
  the contract's units.
- No result that the contract declares in `%` is above 100%.
- The lot doesn't give `payable`, or the name of any of the contract's weights or deductions.
- A clause whose conditions don't all hold deducts nothing. Otherwise its rate is the exact value of
  its formula, and is from 0 to 100%. It deducts that rate times the weight that it names, rounded
  once, to the contract's step and in its mode.
- No deduction is negative or more than its basis.
- Each named weight is the weight that it starts from, less the deductions that it lists. It lies
  between the payable weight and the delivered one, so a basis is never negative.
- The deductions add up to the delivered weight less the payable weight, which is never below zero.

**Proved of which lots are settled**, under a contract that has passed `check`
- A lot is rejected only if no figures would meet the rules above, and only one set of figures can.
- A lot that meets the first three of those rules, and to which no clause applies, is paid in full.
- Working out the figures always ends in a settlement or a rejection. It can't crash, short of
  running out of memory or stack, or meeting a percentage with about 2^56 decimal places.

**Proved of what's printed**
- The table has a row for each deduction and named weight, in the contract's order and under its own
  name. The digits in those rows, and in the delivered and payable ones, are the settled figures.
- Apart from the delivered weight, it shows no weight or deduction that the lot also gave.
- Read as decimals, the deductions in the table add up to its total, and that's its delivered weight
  less its payable weight.
- When `settle` succeeds, its standard output is just the statement for the contract and lot that it
  read. A rejection prints nothing there.

**Only tested**
- Reading the files. That includes rejecting a deduction that states no basis, and the precedence of
  a formula's operators. Two parts are proved: a string of digits is read as the number that it
  spells, and every operator in a formula has its operands.
- Laying the cells out in columns, the heading, the note on rounding, and the explanation beside
  each figure, including the rate that it shows.
- What a rejection says, including which bases depend on a missing result, and the exit codes.
- That reading, checking and printing never crash.

The tests are examples, damaged files, a plain model and Python's fractions on 3,000 clauses. The
model is compared on thousands of drawn contracts and lots that use all of the language. It checks
every word of a statement, and the line and reason of a rejection's first problem.
