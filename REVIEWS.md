# Reviews

## 2027-01-07, at c965e05: no bug found

### What I tried
- 4,000 random towns against a separate model in exact arithmetic, with amounts up to a trillion,
  districts, limited exemptions, ceilings, estimates, `--adopt` and `--add`. Every line of the
  report, bill row, warning and exit code agreed.
- About 150 odd inputs: spellings of amounts, nulls and repeated keys, names that look like formulas,
  other encodings, and files that are empty, doubled, cut short, linked or piped.
- Large rolls. With five funds and ten amendments, `rates` takes 1 s on 100,000 parcels and 11 s on
  a million. All 49,924 warnings of one run arrived through a slow pipe. It took 79 s on 50,000
  parcels with 50 amendments that each change 40 funds, which is far beyond a small town.

### For the owner to decide
None of these breaks NOTES.md or is plainly wrong, but each could hurt a user. The worst is first.

1. **An overpayment leaves no trace in the bills.** This is the open question in NOTES.md. With a
   bill of $1,000 and an estimate of $1,500, the row has `1000.00,0.00,0.00`, though the ticket says
   that the first installment is the estimate. The $500 is only on standard error. The exit code is
   0, even if that warning can't be written (`2>/dev/full`), and `rates` doesn't mention it. So a
   program that imports the bills never learns of the refund.
2. **A parcel can be billed twice if its name differs inside.** `1 Main St` is accepted again with
   two spaces, a no-break space or a zero-width space in the middle. Each copy is billed, and the
   rate is set as if they were all real. Only what's around a name is ignored.
3. **Some damaged rolls are still valid CSV,** and are billed with exit code 0 and no warning:
   - A file that's cut inside its last cell turns an estimate of `300` into 3.00.
   - Under `parcel,class,exemptions,value,estimate`, the hand-typed row `a,Home,,250,000` is a $250
     parcel with no estimate.
   - A hand-typed ditto mark (`"`) that ends two rows in a row, in an ignored column, makes the
     second row part of a cell. That parcel gets no bill.
4. **A slip of scale isn't questioned.** `"needs": 52.400` is $52.40, though the roll refuses that
   spelling. A need of $1,000 on one $500 parcel bills it twice its value.
5. **The Total row can show a surplus while a fund is short.** General at $0.99 and Library at
   -$0.50 give $0.49. The next line names the shortfall, and the exit code is 1.
6. **A fund that needs nothing can stop the run.** If its district has no taxable parcel, both
   commands refuse, and the clerk has to take the fund out of the budget.
7. **A pasted direction mark changes a parcel's name in the bills.** U+200E before `12 Main` is
   ignored when names are matched, but printed as U+FFFD, so an import may not find that parcel.

## 2027-01-07, at a069629: one small bug, and no wrong figure

### Bug: the bills put an apostrophe inside some parcels' names
Run `bills` on these two files:

    {"town": "T", "rate_decimals": 2, "classes": [{"name": "Home"}],
     "funds": [{"name": "General", "needs": 1000}]}

    parcel,class,value,exemptions
    "Lots 4-1,-2,-3",Home,100000,

- **The right answer** has `Lots 4-1,-2,-3` in the Parcel cell, as `rates` prints it. The owner
  decided that the bills have "each parcel's name as it is, for other programs to import". The only
  changes that NOTES.md allows are U+FFFD for a control character, and a `'` *before* a name that
  would run as a formula.
- **The program** prints `Lots 4-1,'-2,-3`, with exit code 0 and no warning. An import won't find
  that parcel, even if it drops a leading `'`. The amounts are right.
- The same happens to `Lots 4-A;-B`, `12 Elm St,-Rear`, `Rte 9,@Mill Rd` and `Lot 7,+garage`.
  `Lots 4-1,-2` and `Lots 4-A, -B` come through as they are.

### What I tried
I left out the random towns, since the last review covered the arithmetic.
- About 45 names with punctuation, from the roll to the bills, and 50 spellings of options and of
  JSON numbers.
- 25 rolls as spreadsheets and old programs export them, with titles, totals, accounting formats
  and other line endings. Apart from item 3 below, each was read rightly or refused.
- 1,500 rolls with one bad estimate among blank rows and cells of several lines. Each message gave
  the right line.
- 20,000 damaged budgets and rolls, through the plain and the release build. None panicked, printed
  an escape character, or printed an answer along with a refusal. The bills that came out had every
  row's value and estimate, and they added up.
- A closed or full standard output, which gives exit code 3.
- Large inputs of other shapes: sorted or equal values, 365 installments, 16,000 columns, 5,000
  amendments, 20,000 exemptions and names of a megabyte. The slowest took 12 s, on 100,000 parcels
  scattered over 30 districts.

### For the owner to decide
These are in addition to the seven above. None breaks NOTES.md. The worst is first.

1. **A forgotten setting gives wrong bills without warning,** as the tickets ask. If the roll has
   estimates but the budget lacks `"estimates": true`, a $1,000 bill with an estimate of $300 is
   333.34, 333.33 and 333.33. Someone who paid the estimate and then the other two is $33.34 short.
   Likewise, if the budget lists no districts, a filled `districts` column is ignored, and everyone
   pays for the village's lights.
2. **A percentage that's written as a fraction is taken as it stands.** `"assessed_percent": 0.6`,
   meant as 60%, taxes a $100,000 farm on $600, and the others make up the difference. The report
   never prints the percentages, and with districts it doesn't show a typical parcel's taxable value.
3. **A subtotal row is billed if it has a class.** `Home Total,Home,100000,` counts as a parcel, so
   the rate is too low to raise the need from the real ones. A total with no class is refused.
4. **Rounding to the dollar can put a small fund on a few parcels, or overshoot it.** With six
   decimals and a need of $100, 1,000 parcels worth $100,000 each pay $1,000 in all. If their values
   run from $100,000 to $100,999, 112 pay a dollar, and the typical one pays nothing.
5. **Some invisible characters stay in a parcel's name in the bills,** such as a no-break space after
   it or a byte-order mark before it, though ordinary spaces there are dropped. A line break inside
   a name becomes U+FFFD. As in item 7 above, an import may not find the parcel.
