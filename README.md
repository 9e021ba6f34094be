# allowance

Works out the payable weight of a lot of spice, from a contract's deduction clauses and the lot's
lab results. Every deduction has to name the weight that it's taken on, and that weight has to be
available. If it isn't, the lot is rejected, and nothing is assumed in its place.

    stet build -o tmp/allowance
    tmp/allowance check examples/pepper.contract
    tmp/allowance settle examples/pepper.contract examples/pepper.lot

`check` looks at a contract alone. `settle` prints a statement:

```
                deducted kg  weight kg
delivered                     12500.00
cleaning             137.50             1.1% of delivered, as foreign_matter 2.1% is above 1%
cleaned                       12362.50  delivered - cleaning
drying               210.72             about 1.7045% of cleaned, as moisture 13.5% is above 12%
dried                         12151.78  cleaned - drying
low_oil                0.00             none of dried, as volatile_oil 2.4 ml/100g is not below 2.0 ml/100g
total deducted       348.22
payable                       12151.78

Each deduction is rounded to a multiple of 0.01 kg, to the nearest, with halves going up.
```

The exit code is 1 if the contract or the lot is rejected, 2 for a wrong command line or a file that
can't be read, and 3 if the output couldn't be written. A rejection prints no figures, only lines like

    pepper.contract:14: the basis 'dried' depends on the missing lab result 'moisture'

## A lot
Give the delivered weight and each lab result on a line of its own, with its unit. Leave out a
result that you don't have. In both kinds of file, `#` begins a comment.

```
delivered = 12500 kg
foreign_matter = 2.1%
moisture = 13.5%
volatile_oil = 2.4 ml/100g
```

## A contract
```
round to 0.01 kg half_up

result foreign_matter in %
result moisture in %
result volatile_oil in ml/100g

deduct cleaning = foreign_matter - 1% of delivered when foreign_matter > 1%
weight cleaned = delivered - cleaning

deduct drying = (moisture - 12%) / (100% - 12%) of cleaned when moisture > 12%
weight dried = cleaned - drying

deduct low_oil = min((2.0 - volatile_oil) * 5%, 3%) of dried when volatile_oil < 2.0 ml/100g
```

Each statement takes one line, and a name has to be defined above the lines that use it.

| Statement | Meaning |
|-|-|
| `round to STEP UNIT MODE` | Required. Each deduction is rounded to a multiple of STEP. MODE is `half_up`, `half_down`, `half_even`, `up` or `down`. |
| `result NAME in UNIT` | Declares a lab result. The lot and the thresholds have to use this unit. |
| `deduct NAME = RATE of BASIS when CONDITION` | Deducts RATE times BASIS if the condition holds. BASIS is `delivered` or a named weight. |
| `weight NAME = WEIGHT - DEDUCTION - …` | Names an intermediate weight. |

- A **rate** is all that stands between `=` and `of`. It's made of numbers, lab results, `+ - * /`,
  parentheses, `min(a, b)` and `max(a, b)`. `12%` is 0.12, whether in a formula or in a lab result.
- A **condition** compares a result with a threshold, by `>`, `>=`, `<` or `<=`. Join several with
  `and` to make a band, as in `moisture > 12% and moisture <= 14%`.
- **Arithmetic** is exact, with any number of digits. Only a finished deduction is rounded, and
  later weights use that rounded figure. The payable weight is the delivered weight less every
  deduction.

NOTES.md has the finer rules.

## What's proved, and what's tested
Proved, for every contract and lot that's settled, once they've been read:
- The deductions add up to the delivered weight less the payable weight, which is never below zero.
- Each deduction is taken on the weight that it names: the delivered weight, or one defined above it.
  A contract with any other basis doesn't pass `check`.
- Each named weight is the weight that it starts from, less the deductions that it lists.
- The lot gives every lab result that any clause names.
- A clause whose conditions don't all hold deducts nothing. Otherwise it deducts its rate times its
  basis, rounded once to the contract's step, and that's neither negative nor more than the basis.

Only tested, by examples, against a plain model, and against Python's fractions on 3,000 clauses:
- Reading the files, which includes rejecting a deduction that states no basis, and taking each
  rounding mode's name for the right mode.
- Working out a rate from its formula, and printing the figures.
- That sound contracts and lots are accepted, and the other reasons for rejecting one.

Checked at run time: a basis is never negative.
