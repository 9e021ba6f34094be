# allowance

A spice buyer pays for less than the delivered weight when the lab finds a lot too wet, too dirty or
too low in oil. `allowance` works out how much less. You write the contract's clauses in a small
formula language, and it prints each deduction and the payable weight.

Every deduction has to name its basis, which is the weight that it's taken on. If that weight can't
be worked out, the lot is rejected, and nothing is assumed in its place.

## Settling a lot
This contract is in examples/pepper.contract:

```
# Black pepper. These thresholds and rates are only an illustration.
round to 0.01 kg half_up

result foreign_matter in %
result moisture in %
result volatile_oil in ml/100g

deduct cleaning = foreign_matter - 1% of delivered when foreign_matter > 1%
weight cleaned = delivered - cleaning

deduct drying = (moisture - 12%) / (100% - 12%) of cleaned when moisture > 12%
weight dried = cleaned - drying

deduct low_oil = min((2.0 - volatile_oil) * 5%, 3%) of dried when volatile_oil < 2.0 ml/100g
```

This lot is in examples/pepper.lot:

```
# Lot 27-014
delivered = 12500 kg
foreign_matter = 2.1%
moisture = 13.5%
volatile_oil = 2.4 ml/100g
```

Build the program, and settle the lot under the contract:

    stet build -o tmp/allowance
    tmp/allowance settle examples/pepper.contract examples/pepper.lot

It prints this statement:

```
                deducted kg  weight kg
delivered                     12500.00
cleaning             137.50             1.1% of delivered, as foreign_matter 2.1% is above 1%
cleaned                       12362.50  delivered - cleaning
drying               210.72             about 1.7045% of cleaned, as moisture 13.5% is above 12%
dried                         12151.78  cleaned - drying
low_oil                0.00             none of dried, as volatile_oil 2.4 ml/100g is not below 2.0 ml/100g
total deducted       348.22
payable                       12151.78

Each deduction is rounded to a multiple of 0.01 kg, to the nearest, with halves going up.
```

Weights are printed with as many places as the delivered weight or the rounding step has, whichever
is more. So if this lot weighed `12500.125 kg`, its cleaning would be shown as `137.500`, though
it's still rounded to 0.01 kg. A rate is shown to four places of a percent, without trailing zeros,
and after "about" if that's inexact. The deduction always uses the exact rate.

If you take `moisture` out of the lot, it prints no figures, and gives its reasons on standard
error:

```
examples/pepper.contract:11: deduction 'drying' needs the lab result 'moisture', which the lot doesn't give
examples/pepper.contract:14: the basis 'dried' depends on the missing lab result 'moisture'
```

There are three other commands. `check` looks at a contract alone, `batch` settles a sheet of lots,
and `statement` prints the statement for one lot of a sheet.

    tmp/allowance check examples/pepper.contract
    tmp/allowance batch examples/pepper.contract examples/pepper.csv
    tmp/allowance statement examples/pepper.contract examples/pepper.csv K-1

## Writing a contract
A contract has four kinds of line, and none can run on to a second line. A name has to be defined
above the lines that use it.

| Line | Meaning |
|-|-|
| `round to STEP UNIT MODE` | Each deduction is rounded to a multiple of STEP. MODE is `half_up`, `half_down`, `half_even`, `up` or `down`. Every contract needs this line. |
| `result NAME in UNIT` | This declares a lab result. The lot and the thresholds have to use its unit. |
| `deduct NAME = RATE of BASIS when CONDITION` | This clause deducts RATE times BASIS if the condition holds. BASIS is `delivered` or a named weight. |
| `weight NAME = WEIGHT - DEDUCTION - …` | This names an intermediate weight. |

- A **rate** is all that stands between `=` and `of`. It's made of numbers, lab results, `+ - * /`,
  parentheses, `min(a, b)` and `max(a, b)`. `12%` is 0.12, whether in a formula or in a lab result.
  Any other number counts as it's written.
- A **forgotten `%`** is caught if the rate is a plain number, as `0.5` is, or mixes one with a
  percentage, as `moisture - 12` does. For a result in g/100g, write `stones * 1%` or
  `stones / 100`. Don't copy those for a result in `%`, where they pass and deduct a hundredth of
  what was meant. Nothing in a contract shows that `(moisture - 12%) / 88` is a slip for `/ 88%`, so
  it passes, and deducts a hundredth of what was meant. The `3` in `min(oil / 2, 3) * 50%` isn't
  questioned either.
- A **condition** compares a result with a threshold, by `>`, `>=`, `<` or `<=`. Join several with
  `and` to make a band, as in `moisture > 12% and moisture <= 14%`. Clauses that overlap both
  deduct.
- A **clause that can never apply** rejects the contract. A result can be any number from zero up,
  or from 0 to 100% if it's declared in `%`. So `< 0%`, `> 100%` and `> 12% and <= 12%` are
  rejected, while `<= 0%`, `>= 100%`, `<= 120%` and `>= 12% and <= 12%` pass.
- **Arithmetic** is exact, with any number of digits. Only a finished deduction is rounded, and
  later weights use that rounded figure. The payable weight is the delivered weight less every
  deduction.

## Writing a lot
Give the delivered weight and each lab result on a line of its own, with its unit. Leave out a
result that you don't have. A result that the contract doesn't declare is ignored, but it still
needs a number and a unit, so `ph = 5.5` rejects the lot. A lot is also rejected if it gives a
figure that the contract works out, such as `cleaned` or `payable`, or if a result that the contract
declares in `%` is above 100%.

In a contract or a lot, `#` begins a comment. A no-break space (U+00A0 or U+202F) counts as an
ordinary one there, and in a sheet's weights and results. No kind of space may come inside a number,
as in `1 000`.

### A result below the lab's limit
Write it as the certificate does, as in `foreign_matter = <0.1%` or `aflatoxin = < 2 ppb`, and the
statement keeps the `<`. The result may be in any unit, and spaces may follow the `<`. The number
can't be zero, and the delivered weight can't have a `<`.

Such a result may be anything from zero up to its limit, and no one value stands in for it. So the
lot is rejected if that leaves it open whether a clause applies, or at what rate. The pepper
contract gives these outcomes:

| Result | Outcome |
|-|-|
| `foreign_matter = <1%` | No cleaning is deducted. |
| `foreign_matter = <2%` | The lot is rejected, as the result may or may not be above 1%. |
| `volatile_oil = <0.5 ml/100g` | 3% is deducted, as every such value reaches the cap. |
| `volatile_oil = <1.5 ml/100g` | The lot is rejected, as the rate may be anything from 2.5% to 3%. |

## Settling a sheet of lots
`batch CONTRACT SHEET` settles every lot of a comma-separated sheet, as a spreadsheet saves it in
UTF-8. Spaces around a cell's text are ignored, and so are empty rows. This is examples/pepper.csv:

```
lot,supplier,delivered (kg),foreign_matter (%),moisture (%),volatile_oil (ml/100g)
K-1,"Hill Estate, Block 2",12500,2.1,13.5,2.4
K-2,Lake Farm,8000,0.8,,2.2
K-3,Lake Farm,4000.5,1.5,12.4%,1.9
```

Under the pepper contract, `batch` prints this table:

```
lot,status,delivered (kg),cleaning (kg),cleaned (kg),drying (kg),dried (kg),low_oil (kg),total deducted (kg),payable (kg)
K-1,settled,12500.00,137.50,12362.50,210.72,12151.78,0.00,348.22,12151.78
K-2,rejected,,,,,,,,
K-3,settled,4000.50,20.00,3980.50,18.09,3962.41,19.81,57.90,3942.60
total,2 of 3 settled,16500.50,157.50,16343.00,228.81,16114.19,19.81,406.12,16094.38
```

The last row sums the settled lots, without rounding. Names are printed as given, even one that a
spreadsheet would run as a formula. Standard error gives each rejected lot's line, name and reasons.

`statement CONTRACT SHEET NAME` prints the line `Lot NAME`, an empty line, and then what `settle`
would print for that lot. It gives no figures if `batch` would reject that lot or the whole sheet.
Put `--` before a name that's `-h`, `--help` or `--`.

### Headings and cells
The headings may be in any order. `lot` holds the names, `delivered` and the declared results each
have the contract's unit, and any other column is ignored. Headings are case-sensitive, so
`Moisture (%)` isn't the column for `moisture`. A number may repeat its heading's unit, and a result
may be below a limit, as `<0.1` or `<0.1%`. An empty cell is something that the lot doesn't give.

Any words in parentheses at a heading's end count as its unit. So an extra column
`delivered (by whom)` or `cleaning (done by)` isn't ignored, and rejects a pepper sheet.

### What's rejected
- **A lot is rejected** if `settle` would reject it, if its weight or a declared result is
  unreadable, or if its name is empty or is another row's too. Every other lot is settled, unless
  it's taken for a sum row or the whole sheet is rejected.
- **A sum row is rejected** if its name has `total` anywhere in it, in any letter case, as
  `Subtotal` and `Hill Estate Total` do. So is a real lot with such a name. A sum row under another
  name, such as `Sum`, is taken for a lot, and is paid.
- **The whole sheet is rejected,** with no figures, if:
  - the contract is rejected;
  - it has no lots, its quoting is broken, or a row has more or fewer cells than the headings;
  - a later row has both a cell `lot` and a cell `delivered`, the latter with or without a unit in
    parentheses, as when two sheets are joined end to end;
  - it has no column for `lot`, `delivered` or a result that a clause names;
  - `lot`, `delivered` or a declared result has two columns;
  - the heading of `delivered` or a declared result lacks the contract's unit;
  - a heading names `payable`, or one of the contract's weights or deductions.
- **Ditto marks are broken quoting.** A lone `"` on two rows would make one cell of all between
  them. So the sheet is rejected if a quoted cell holds both a line break and a comma, and each of
  its two quotes stands alone: it has a comma, or a line's start or end, on each side, ignoring
  spaces and tabs. That rejects a real cell too, if it has both and begins and ends with either.
  Every other quoted cell is read as one, such as an address on two lines. So marks with other text
  beside them, as in `" same`, can still hide a lot.

## Mistakes that aren't caught
Each of these gives no warning, and exits with 0.

- **A sheet that's cut short inside its last number** is settled on what's left. A moisture of
  `13.5` that's cut to `1` loses its drying deduction.
- **A percentage that's saved as a fraction** is taken as written. `0.135` under `moisture (%)` is
  0.135%, and deducts nothing.
- **A point is always a decimal point.** `12.500` is twelve and a half, and never thousands.
- **A lot's quoted name may have line breaks,** which add lines to the top of its statement.

## Exit codes
| Code | Meaning |
|-|-|
| 0 | Nothing was rejected. |
| 1 | The contract, the lot or the whole sheet was rejected, or no lot has the name that was asked for. |
| 2 | The command line was wrong, or a file couldn't be read. |
| 3 | The output couldn't be written. |
| 4 | `batch` printed its table, but rejected at least one lot. |
| 141 | The output went to a pipe that was closed. |

## What's proved, and what's only tested
These rules are proved for every contract and lot, as they were read. The proofs rely on the claims
of Stet's own libraries.

- **A contract passes if, and only if, it's sound.** Each name has one meaning, and each basis is
  the delivered weight or a weight defined above it. Every other name is defined above its use, as
  the right kind of thing. Each threshold is in its result's unit, each clause can apply, and no
  deduction comes off a weight twice. No rate is a plain number, or mixes one with a percentage, so
  each has a division or something in `%`. src/soundness.stet has the full rules.
- **The figures are right.** A clause that applies deducts its exact rate times its basis, rounded
  once as the contract says, and any other deducts nothing. No deduction is negative or more than
  its basis. The deductions add up to the delivered weight less the payable one, which is never
  negative. Each named weight is the weight that it starts from, less the deductions that it lists.
  It lies between the payable weight and the delivered one, so a basis is never negative.
- **Nothing is assumed.** A settled lot gives every result that a clause names, in the contract's
  units. It has no declared result above 100%, and no figure that the contract works out. If a
  result has a `<`, any true value below that limit would give the same deductions.
- **A good lot is always settled.** `settle` rejects a lot only if no figures meet the rules in
  src/settlement/rules.stet. Those refuse a few results with `<` whose figures are in fact certain,
  as NOTES.md says. Only one set of figures can meet them. A lot with no other fault is paid in full
  if each clause has a condition that fails, for every value below any `<`. Working out the figures
  can't crash, short of running out of memory or stack, or meeting a percentage with about 2^56
  decimal places.
- **A sheet's lots stand alone.** Each has just the numbers in its cells, and a result is a limit
  if, and only if, its cell begins with `<`. Each lot is listed once, in order and under its own
  name, with the figures that it would get alone or with none. No name is paid twice, and nor is one
  that's empty or has `total` in it. The totals are exact, and add up across as well as down.
- **The tables' cells hold the settled figures.** Each deduction and named weight has a row under
  its own name in a statement, and a column in `batch`'s table, both in the contract's order.
- **Nothing joins them on standard output.** `settle` prints just the statement there, `statement`
  just the lot's name and statement, and `batch` just its table. A command that's rejected as a
  whole prints nothing there.

The rest is only tested.

- **Most of reading a contract or a lot** is only tested. That includes rejecting a deduction that
  states no basis, the precedence of operators, and reading a `<` as a sheet does. Two parts are
  proved: digits are read as the number that they spell, and every operator has its operands.
- So are **splitting a sheet into cells and finding its columns,** accepting every good cell, and
  every reason for rejecting a whole sheet. The proofs take each column to be in the contract's
  unit, and don't show that no lot is lost or changed between being read and being settled.
- So is **turning the tables into text,** with their rows, quotes, headings and count of settled
  lots. That includes the note on rounding, and the explanation beside each figure, with its rate
  and any `<`.
- So are **the messages and the exit codes,** and that reading, checking and printing never crash.

The tests use examples and damaged files, and compare the program with a plain model on thousands of
drawn contracts, lots and sheets. Python checks every figure for a contract of 3,000 clauses, and
for a sheet of 100,000 lots. `stet prove` runs the proofs, and `stet test --scripts` runs the tests.

NOTES.md has the finer rules.
