# allowance

Works out the payable weight of a lot of spice, from a contract's deduction clauses and the lot's
lab results. Every deduction has to name the weight that it's taken on, and that weight has to be
available. If it isn't, the lot is rejected, and nothing is assumed in its place.

    stet build -o tmp/allowance
    tmp/allowance check examples/pepper.contract
    tmp/allowance settle examples/pepper.contract examples/pepper.lot
    tmp/allowance batch examples/pepper.contract examples/pepper.csv
    tmp/allowance statement examples/pepper.contract examples/pepper.csv K-1

`check` looks at a contract alone, and `batch` and `statement` take a sheet of lots. `settle`
prints a statement:

```
                deducted kg  weight kg
delivered                     12500.00
cleaning             137.50             1.1% of delivered, as foreign_matter 2.1% is above 1%
cleaned                       12362.50  delivered - cleaning
drying               210.72             about 1.7045% of cleaned, as moisture 13.5% is above 12%
dried                         12151.78  cleaned - drying
low_oil                0.00             none of dried, as volatile_oil 2.4 ml/100g is not below 2.0 ml/100g
total deducted       348.22
payable                       12151.78

Each deduction is rounded to a multiple of 0.01 kg, to the nearest, with halves going up.
```

The exit code is 1 if the contract or the lot is rejected, 2 for a wrong command line or a file that
can't be read, and 3 if the output couldn't be written, or 141 if that's because a pipe was closed.
A rejection prints no figures, only lines like

    pepper.contract:14: the basis 'dried' depends on the missing lab result 'moisture'

## A lot
Give the delivered weight and each lab result on a line of its own, with its unit. Leave out a
result that you don't have. A lot is rejected if it gives a figure that the contract works out, such
as `cleaned` or `payable`, or if a result that the contract declares in `%` is above 100%. In both
kinds of file, `#` begins a comment, and a no-break space (U+00A0 or U+202F) is an ordinary one. So it
is in a sheet's weights and results. No kind of space may come inside a number, as in `1 000`.

```
delivered = 12500 kg
foreign_matter = 2.1%
moisture = 13.5%
volatile_oil = 2.4 ml/100g
```

### A result below the lab's limit
Write it as the certificate does, with `<` before its number, in any unit. Spaces may follow the `<`.
The number can't be zero, and the delivered weight can't have a `<`.

```
foreign_matter = <0.1%
aflatoxin = <2 ppb
```

The statement keeps the sign:

    none of delivered, as foreign_matter <0.1% is not above 1%

Such a result may be anything from zero up to its limit, and no one value stands in for it. So the
lot is rejected if that leaves it open whether a clause applies, or at what rate. Under the contract
below:

| Result | Outcome |
|-|-|
| `foreign_matter = <1%` | No cleaning is deducted. |
| `foreign_matter = <2%` | Rejected, as it may or may not be above 1%. |
| `volatile_oil = <0.5 ml/100g` | 3% is deducted, as every such value reaches the cap. |
| `volatile_oil = <1.5 ml/100g` | Rejected, as the rate may be anything from 2.5% to 3%. |

## A sheet of lots
`batch CONTRACT SHEET` settles every lot of a comma-separated sheet, as a spreadsheet saves it in
UTF-8. Spaces around a cell's text are ignored, and so are empty rows.

```
lot,supplier,delivered (kg),foreign_matter (%),moisture (%),volatile_oil (ml/100g)
K-1,"Hill Estate, Block 2",12500,2.1,13.5,2.4
K-2,Lake Farm,8000,0.8,,2.2
K-3,Lake Farm,4000.5,1.5,12.4%,1.9
```

The headings may be in any order. `lot` holds the names, `delivered` and the declared results each
have the contract's unit, and any other column is ignored. Headings are case-sensitive, so
`Moisture (%)` isn't the column for `moisture`. A number may repeat its heading's unit, and a result
may be below a limit, as `<0.1` or `<0.1%`. An empty cell is something that the lot doesn't give.

```
lot,status,delivered (kg),cleaning (kg),cleaned (kg),drying (kg),dried (kg),low_oil (kg),total deducted (kg),payable (kg)
K-1,settled,12500.00,137.50,12362.50,210.72,12151.78,0.00,348.22,12151.78
K-2,rejected,,,,,,,,
K-3,settled,4000.50,20.00,3980.50,18.09,3962.41,19.81,57.90,3942.60
total,2 of 3 settled,16500.50,157.50,16343.00,228.81,16114.19,19.81,406.12,16094.38
```

The last row sums the settled lots, without rounding. Names are printed as given, even one that a
spreadsheet would run as a formula. The exit code is 4 if any lot is rejected, and standard error
gives each one's line, name and reasons.

- **A lot is rejected** if `settle` would reject it, if its weight or a declared result is
  unreadable, or if its name is empty or is another row's too.
- **A sum row is rejected** if its name has `total` anywhere in it, in any letter case, as `Subtotal`
  and `Hill Estate Total` do. So is a real lot with such a name. A sum row under another name, such as
  `Sum`, is taken for a lot, and is paid.
- **The whole sheet is rejected,** with exit code 1 and no figures, if:
  - the contract is rejected;
  - it has no lots, its quoting is broken, or a row has more or fewer cells than the headings;
  - a later row has both a cell `lot` and a cell `delivered`, the latter with or without a unit in
    parentheses, as when two sheets are joined end to end;
  - it has no column for `lot`, `delivered` or a result that a clause names;
  - `lot`, `delivered` or a declared result has two columns;
  - the heading of `delivered` or a declared result lacks the contract's unit;
  - a heading names `payable`, or one of the contract's weights or deductions.
- **Ditto marks are broken quoting.** A lone `"` on two rows would make one cell of all between them.
  So the sheet is rejected if a quoted cell holds both a line break and a comma, and each of its two
  quotes stands alone: it has a comma, or a line's start or end, on each side, ignoring spaces and
  tabs. That rejects a real cell too, if it has both and begins and ends with either. Every other
  quoted cell is read as one, such as an address on two lines. So marks with other text beside them,
  as in `" same`, can still hide a lot.

`statement CONTRACT SHEET NAME` prints the line `Lot NAME`, an empty line, and then what `settle`
would print for that lot. It exits with 1 if `batch` would reject that lot or the whole sheet, or if
no lot has the name. Put `--` before a name that's `-h` or `--help`.

## A contract
```
round to 0.01 kg half_up

result foreign_matter in %
result moisture in %
result volatile_oil in ml/100g

deduct cleaning = foreign_matter - 1% of delivered when foreign_matter > 1%
weight cleaned = delivered - cleaning

deduct drying = (moisture - 12%) / (100% - 12%) of cleaned when moisture > 12%
weight dried = cleaned - drying

deduct low_oil = min((2.0 - volatile_oil) * 5%, 3%) of dried when volatile_oil < 2.0 ml/100g
```

Each statement takes one line, and a name has to be defined above the lines that use it.

| Statement | Meaning |
|-|-|
| `round to STEP UNIT MODE` | Required. Each deduction is rounded to a multiple of STEP. MODE is `half_up`, `half_down`, `half_even`, `up` or `down`. |
| `result NAME in UNIT` | Declares a lab result. The lot and the thresholds have to use this unit. |
| `deduct NAME = RATE of BASIS when CONDITION` | Deducts RATE times BASIS if the condition holds. BASIS is `delivered` or a named weight. |
| `weight NAME = WEIGHT - DEDUCTION - …` | Names an intermediate weight. |

- A **rate** is all that stands between `=` and `of`. It's made of numbers, lab results, `+ - * /`,
  parentheses, `min(a, b)` and `max(a, b)`. `12%` is 0.12, whether in a formula or in a lab result.
  Any other number counts as it's written.
- A **forgotten `%`** is caught if the rate is a plain number, as `0.5` is, or mixes one with a
  percentage, as `moisture - 12` does. For a result in g/100g, write `stones * 1%` or `stones / 100`.
  Don't copy those for a result in `%`, where they pass and deduct a hundredth of what was meant.
  Nothing in a contract shows that `(moisture - 12%) / 88` is a slip for `/ 88%`, so it passes, and
  deducts a hundredth of what was meant. The `3` in `min(oil / 2, 3) * 50%` isn't questioned either.
- A **condition** compares a result with a threshold, by `>`, `>=`, `<` or `<=`. Join several with
  `and` to make a band, as in `moisture > 12% and moisture <= 14%`. Clauses that overlap both deduct.
- A **clause that can never apply** rejects the contract. A result can be any number from zero up, or
  from 0 to 100% if it's declared in `%`. So `< 0%`, `> 100%` and `> 12% and <= 12%` are rejected,
  while `<= 0%`, `>= 100%`, `<= 120%` and `>= 12% and <= 12%` pass.
- **Arithmetic** is exact, with any number of digits. Only a finished deduction is rounded, and
  later weights use that rounded figure. The payable weight is the delivered weight less every
  deduction.

NOTES.md has the finer rules.

## What's proved, and what's tested
The proofs cover checking a contract, working out the figures and putting them in a table's cells.
Turning those cells into text is only tested, and so is most of reading the files. So each rule below
is about the contract and the lots as they were read. The proofs rely on the claims of Stet's own
libraries.

**Proved of `check`** (src/soundness.stet has the rules)
- In a contract that passes, no name has two meanings. Every basis is the delivered weight or a
  weight defined above it, and every other name is defined above its use, as the right kind of
  thing. Each threshold is in its result's unit, and no deduction comes off a weight twice.
- No rate in it is a plain number, or mixes one with a percentage, as NOTES.md defines those.
  Every rate has a division in it, or something that is in `%`.
- Each clause can apply: every result that its conditions name has a value that meets all of those on
  it. That value is from zero up, and is at most 100% if the result is in `%`.
- A contract that meets those rules, and doesn't define `delivered` or `payable`, is never rejected.

**Proved of every lot that's settled** (`is_settlement_of` in src/settlement.stet has the rules)
- The lot gives every lab result that any clause names. Its weight and its declared results are in
  the contract's units.
- No result that the contract declares in `%` is above 100%.
- The lot doesn't give `payable`, or the name of any of the contract's weights or deductions.
- A clause whose conditions don't all hold deducts nothing. Otherwise its rate is the exact value of
  its formula, and is from 0 to 100%. It deducts that rate times the weight that it names, rounded
  once, to the contract's step and in its mode.
- If a result is given with `<`, each clause would deduct the same for any true value from zero up to
  that limit.
- No deduction is negative or more than its basis.
- Each named weight is the weight that it starts from, less the deductions that it lists. It lies
  between the payable weight and the delivered one, so a basis is never negative.
- The deductions add up to the delivered weight less the payable weight, which is never below zero.

**Proved of which lots are settled**, under a contract that has passed `check`
- Only one set of figures can meet the rules above. A lot is rejected only if none does, or if a
  result with `<` leaves a clause open. NOTES.md says when it does, which includes a few cases where
  every true value would give the same figure.
- A lot that meets the first three of those rules is paid in full if each clause has a condition that
  fails. For a result with `<`, the condition has to fail for every value below the limit.
- Working out the figures always ends in a settlement or a rejection. It can't crash, short of
  running out of memory or stack, or meeting a percentage with about 2^56 decimal places.

**Proved of what's printed**
- The table has a row for each deduction and named weight, in the contract's order and under its own
  name. The digits in those rows, and in the delivered and payable ones, are the settled figures.
- Apart from the delivered weight, it shows no weight or deduction that the lot also gave.
- Read as decimals, the deductions in the table add up to its total, and that's its delivered weight
  less its payable weight.
- When `settle` succeeds, its standard output is just the statement for the contract and lot that it
  read. A rejection prints nothing there.

**Proved of a sheet**
- Each row after the headings is read as one lot. Each lot is listed once, in order and under its own
  name.
- A lot has just the numbers that are written in its cells. A result is a limit if, and only if, its
  cell begins with `<`. An empty cell gives nothing. A lot is never settled if its weight has a `<`,
  or if its weight or a declared result is unreadable.
- A lot whose cells were readable is settled if, and only if, it could be settled alone and its name
  isn't empty or exactly another row's, and doesn't have `total` in it, in any letter case. So no name
  is paid twice. A settled lot has the figures that it would get alone, in `batch` and in `statement`.
- A settled lot's row shows its figures, with a column for each deduction and named weight in the
  contract's order. A rejected lot's row shows none.
- Each total is the exact sum of its column over the settled lots. The deductions' totals add up to
  the total deducted, and that's the delivered total less the payable one.
- `batch` prints nothing but its table on standard output, and `statement` nothing but the name and
  that lot's statement. If the whole sheet or the named lot is rejected, they print nothing there.

**Only tested**
- Reading the files. That includes rejecting a deduction that states no basis, and the precedence of
  a formula's operators. Two parts are proved: a string of digits is read as the number that it
  spells, and every operator in a formula has its operands.
- That no lot is lost or changed between being read and being settled.
- Splitting a sheet into rows and cells, finding its columns, and that no good cell is taken for an
  unreadable one.
- Every reason for rejecting a whole sheet. That includes repeated headings, ditto marks, a heading in
  the wrong unit, such as `delivered (lb)`, and one that the contract works out, such as
  `cleaned (kg)`. The proofs take each column to be in the contract's unit.
- That a result with `<` is read alike from a lot's file and from a sheet, and that every statement
  and rejection shows it with its `<`.
- Writing `batch`'s table as comma-separated text, with every row and the right quotes. Its headings
  and its count of settled lots are only tested too.
- Laying the statement's cells out in columns, the heading, the note on rounding, and the
  explanation beside each figure, including the rate that it shows.
- What a rejection says, including which bases depend on a missing result, and the exit codes.
- That reading, checking and printing never crash.

The tests are examples, damaged files, a plain model and Python's fractions on 3,000 clauses. The
model is compared on thousands of drawn contracts and lots that use all of the language. It checks
every word of a statement, and the line and reason of a rejection's first problem. It's also
compared on drawn sheets, and Python's decimals check every cell for a sheet of 100,000 lots.
