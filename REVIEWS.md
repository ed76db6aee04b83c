# Reviews

## 2027-01-07, at c965e05: no bug found

### What I tried
- 4,000 random towns against a separate model in exact arithmetic, with amounts up to a trillion,
  districts, limited exemptions, ceilings, estimates, `--adopt` and `--add`. Every line of the
  report, bill row, warning and exit code agreed.
- About 150 odd inputs: spellings of amounts, nulls and repeated keys, names that look like formulas,
  other encodings, and files that are empty, doubled, cut short, linked or piped.
- Large rolls. With five funds and ten amendments, `rates` takes 1 s on 100,000 parcels and 11 s on
  a million. All 49,924 warnings of one run arrived through a slow pipe. It took 79 s on 50,000
  parcels with 50 amendments that each change 40 funds, which is far beyond a small town.

### For the owner to decide
None of these breaks NOTES.md or is plainly wrong, but each could hurt a user. The worst is first.

1. **An overpayment leaves no trace in the bills.** This is the open question in NOTES.md. With a
   bill of $1,000 and an estimate of $1,500, the row has `1000.00,0.00,0.00`, though the ticket says
   that the first installment is the estimate. The $500 is only on standard error. The exit code is
   0, even if that warning can't be written (`2>/dev/full`), and `rates` doesn't mention it. So a
   program that imports the bills never learns of the refund.
2. **A parcel can be billed twice if its name differs inside.** `1 Main St` is accepted again with
   two spaces, a no-break space or a zero-width space in the middle. Each copy is billed, and the
   rate is set as if they were all real. Only what's around a name is ignored.
3. **Some damaged rolls are still valid CSV,** and are billed with exit code 0 and no warning:
   - A file that's cut inside its last cell turns an estimate of `300` into 3.00.
   - Under `parcel,class,exemptions,value,estimate`, the hand-typed row `a,Home,,250,000` is a $250
     parcel with no estimate.
   - A hand-typed ditto mark (`"`) that ends two rows in a row, in an ignored column, makes the
     second row part of a cell. That parcel gets no bill.
4. **A slip of scale isn't questioned.** `"needs": 52.400` is $52.40, though the roll refuses that
   spelling. A need of $1,000 on one $500 parcel bills it twice its value.
5. **The Total row can show a surplus while a fund is short.** General at $0.99 and Library at
   -$0.50 give $0.49. The next line names the shortfall, and the exit code is 1.
6. **A fund that needs nothing can stop the run.** If its district has no taxable parcel, both
   commands refuse, and the clerk has to take the fund out of the budget.
7. **A pasted direction mark changes a parcel's name in the bills.** U+200E before `12 Main` is
   ignored when names are matched, but printed as U+FFFD, so an import may not find that parcel.
