# Reviews

## 2027-01-06, after results below a lab's limit (53c2ca8)
**No bug found.**

### What was tried, on the built program
- 24,000 drawn lots under 600 drawn contracts, against a separate model in exact fractions. Each of
  the 7,093 settled lots that had a `<` got the same figures at eight drawn true values, which
  included zero and just under the limit. Every total was its column's sum. For 1,200 of the lots,
  `settle` and `statement` were compared, and agreed.
- 31 good and bad spellings of a limit, in a file and in a sheet, and limits at a threshold, at a cap
  and at 100%. The two always agreed, and no `<` was lost.
- 5,000 damaged contracts, lots and sheets, with no crash. Also byte order marks, odd names and
  headings, a lot given twice, `batch`'s output as a sheet, a link, a pipe and a full disk.
- 100,000 lots with limits, 16,000 columns, a rate of 3,000 terms and numbers of 100,000 digits. The
  slowest took 1.2 s.

### For the owner to decide
Each was seen, and none is counted as a bug. They use examples/pepper.contract unless they give a
clause, and a row is `lot,delivered,foreign_matter,moisture,volatile_oil`.

**A figure that could be paid on by mistake**
1. **A sum row is paid unless it's named just `total`.** After two lots of 1000 kg, the row
   `Grand Total,2000,2,13,2` is settled, with exit code 0, and doubles the totals. So is `Total:`.
2. **Two sheets joined end to end are both read by the first one's headings.** If the second has
   moisture before foreign matter, its lot with 13% moisture and 2% foreign matter is paid 880.00 kg
   of 1000, and not 978.75. `batch` only rejects the second row of headings, as a lot named `lot`, and
   `statement` gives no warning. Should repeated headings reject the sheet?
3. **Ditto marks swallow a lot.** In a sheet typed by hand, a lone `"` as the supplier on two adjacent
   rows makes one quoted cell. The second lot isn't listed, and the exit code is 0. A spreadsheet
   wouldn't save it that way.
4. **A file that's cut short can still be settled.** A sheet that ends `…,13,1` for `…,13,1.9` pays
   949.39 kg of 1000, and not 973.86. A contract that's cut at a line's end loses its later clauses,
   as NOTES.md says: without the last two, pepper.lot is paid 12362.50 kg, and not 12151.78.
5. **Percentages that are saved as fractions pass.** `K-1,12500,0.021,0.135,2.4` is paid in full.
6. **Names that look alike are both paid,** such as `K-1`, `k-1`, and `K-1` with a zero-width space.
7. **`(moisture - 12%) / 88` passes,** as README.md warns. At 13.5% it takes 2.13 kg of 12500, and
   not 213.07.

**A good lot that goes unpaid, with a reason given**

8. **A contract with no tolerance still rejects the cleanest lots.** `foreign_matter of delivered when
   foreign_matter > 0%` rejects `<0.1%`, so buyers will still type `0`. This is NOTES.md's open question.
9. **Some limits are rejected though the figure is certain,** as NOTES.md says. With `<0.1%`,
   `max(foreign_matter - 1%, 0%) of delivered when foreign_matter > 0%` can only deduct nothing. It's
   rejected, but is settled with `>= 0%`.
10. **A no-break space after `<` is refused,** in a file and in a sheet. It can come with text pasted
    from a certificate, and the message then seems to refuse a good `< 0.1%`.
11. **Any words in parentheses count as a heading's unit.** An extra column `delivered (by whom)`,
    `cleaning (done by)` or `moisture (%) (retest)` rejects the whole sheet. By NOTES.md those aren't
    units, and the columns would be ignored. Rejecting is the safer way, so NOTES.md could say that.

### What's called proved
In a scratch copy, three slips together left all 117 claims proved: dropping a lot just after the sheet
is read, leaving rows out while the summary is written as text, and accepting a heading in the wrong
unit. README.md now says that those jobs are only tested.

## 2027-01-06, a second look at the same program (d59dff1)
**No bug found.**

### What was tried, on the built program
- 50,000 sheets against a separate reader: every string of up to five quotes, spaces, commas, CRs,
  LFs and letters as a name, and drawn sheets with padding, empty rows and damage. The names, the
  exit codes and the messages' line numbers all agreed.
- 100,000 lots against exact fractions, in all five rounding modes, with exact ties, odd steps and
  numbers at the edges of 32 and 64 bits. Every figure and total agreed.
- Every Unicode character but NUL in a lot's name, and names that look like options.
- Output to a stalled or non-blocking pipe, which lost none of 20,000 rows or reasons. Also closed
  output, input that pauses, files given twice or swapped, and a sheet with its own summary appended.
- Slips in rates and bands, units in other scripts, and parentheses 200, 201 and 100,000 deep.
- A full spreadsheet of 1,048,575 lots, which took 8 s and 2.5 GB, and 20,000 lots under 100 clauses,
  which took 3 s. A chain of 20,000 weights took 12 s.

### For the owner to decide
These go on from the list above, in the same form. Each was seen, and none is counted as a bug.

**A figure that could be paid on by mistake, with exit code 0**

12. **A clause that can never apply passes `check`.** `when moisture > 14% and moisture <= 12%`, with
    its ends swapped, deducts nothing from any lot. Nor does `when moisture > 120%`. `batch` shows
    only 0.00. Should `check` reject a clause that no result could meet?
13. **Bands that share an edge both deduct.** With 1% for `moisture >= 12% and moisture <= 13.5%` and
    2% for `moisture >= 13.5%`, a lot at 13.5% loses 375.00 kg of 12500.
14. **More forgotten or doubled `%` signs pass than README.md shows.** NOTES.md's sorting allows each
    of these. For pepper.lot:
    - `(moisture - 12%) / 1% * 0.5`, meant as half a percent a point, takes 9375.00 kg, and not 93.75.
    - `(moisture - 12%) * 1%`, meant as one percent a point, takes 1.88 kg, and not 187.50.
    - `foreign_matter / 100` takes 2.63 kg, and not 262.50. README.md advises those last two forms
      for a result in g/100g, so they could be copied for one in `%`.
15. **A decimal comma can shift a row that's typed by hand.** If the sheet has a last column `notes`,
    and the row leaves it off, `K,12500,2,1,13.5,2.4` has the right number of cells. It's paid
    12375.00 kg, and not 12151.78. A spreadsheet wouldn't save it that way.
16. **A point between thousands is a decimal point.** `12.500`, meant as 12500 kg, is paid 12.150 kg.
17. **A sheet may give its own `total deducted (kg)`.** That's `batch`'s own heading, but unlike
    `payable (kg)` it's ignored. A row that gives 200 gets a statement that shows 348.22. That follows
    the rules for headings, but is close to what NOTES.md's rule 9 forbids.
18. **A name can add lines to a statement.** Names are printed as given, so a quoted one with line
    breaks can put `payable   99999.00` above the real table. Terminal escapes pass too. That matters
    if sellers supply the names.

**Good input that's refused, with a reason given**

19. **An undeclared result can reject a lot's file.** `ph = 5.5`, `salmonella = absent` and
    `ash = 5 % w/w` each do, though no clause needs them. A sheet ignores undeclared columns.
20. **Some words can't be units.** `distillation = 240 min` is refused, though NOTES.md reserves `min`
    only as a name. So is a unit with a vowel sign, such as `किलो` or `கிலோ`, while `кг` and `公斤` pass.
21. **`statement` can't find a name that has U+10FE80,** a private-use character, though `batch` lists
    it. No real name is likely to have one. The name `--` needs another `--` before it, as `-h` does.
