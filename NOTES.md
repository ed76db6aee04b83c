# Notes

## Open questions about the spec
The spec is a short brief, and local law differs on each of these. This is what was decided.
- **Is there one rate, or one for each fund?** One for each fund, and the town's rate is their sum.
  Each fund's line on a bill is rounded by itself, so every cent of a bill belongs to one fund.
- **What does a property class change?** The percentage of a parcel's value that's assessed. All
  classes then pay the same printed rates.
- **What does a ceiling limit?** One fund's rate. There's no ceiling on the town's rate, since the
  spec doesn't say which fund would give way.
- **What's a typical property?** The parcel with the median bill in each class.
- **Is it acceptable that an exemption can raise its own parcel's bill?** It shrinks the base, which
  can push a rate up a step. If $1,000 is needed from one $100,000 parcel, $1 off its value takes
  the rate from 10.00 to 10.01, and its bill to $1,000.99. Rules 1 and 2 force that, so rule 6
  compares bills at the same rates. The alternative is to cap such a bill, which then isn't the
  printed rate.
- **Should an `--add` that passes be adoptable?** It's only shown. To bill for it, the clerk writes
  it into the budget as an amendment. The alternative is for `bills` to take `--add` too.
- **Should the bills be written for Excel?** They're plain UTF-8 with each parcel's name as it is,
  so that another program can import them. A spreadsheet may take a name such as 007 or 3-4 for a
  number or a date, and Excel may garble accents. The alternative is a `'` before such names, which
  Excel shows, and a byte-order mark.
- **May one amendment depend on another?** No. If a cut is only possible after another amendment has
  passed, the budget is refused, even with that one adopted. The alternative is to accept it, and
  report it as impossible until then.

## Rules that must always hold
1. A fund's rate raises what the fund needs, unless its ceiling prevents that.
2. Nobody pays a higher rate than the budget needs: no lower printable rate would raise enough.
3. No rate is above its ceiling, and a fund that's held back by one is reported as short.
4. The revenue that's reported is exactly what the bills add up to.
5. A bill's installments add up to that bill.
6. At the same rates, an exemption never raises a bill. It never takes one below zero.
7. What the hearing is told about an amendment is what happens if it's adopted.

## Other rules
- A half always rounds up: in a charge, and to the cent in an assessed value or a percent exemption.
- The class's percentage applies first. Every percent exemption is of that assessed value, and all
  of a parcel's exemptions are added together. They apply to every fund.
- The earliest installments take the odd cents, even if the bill is in whole dollars.
- A ceiling may have up to 6 decimals. With more than a rate may have, it allows the highest
  printable rate below it.
- A fund that's held back gets its ceiling's rate. No other fund's surplus makes up for it, though
  the Total row nets them. `bills` still prints the bills, and warns on standard error.
- A shortfall under an amendment that's only proposed doesn't change the exit code.
- Of two middle parcels, the typical one has the lower bill. Fully exempt parcels count, and a class
  with no parcels is left out.
- Each amendment is shown against the budget with the adopted ones in it. If there are several,
  they're also shown all together. All of a run's `--add` options make one more amendment.
- An amendment, an `--add` or a set of `--adopt`s that would take a fund's need below zero is
  refused. If it's only impossible along with other amendments, the report says so and goes on.
  An `--add` is judged with the adopted amendments in the budget.
- Names match whatever their case, and whatever spaces or invisible marks are around them. A blank,
  repeated or unknown name is refused, and so is an unknown key in the budget. Adopting an amendment
  twice adopts it once, and two `--add`s for one fund are added together.
- In the roll or an `--add`, an amount whose point or comma may mean the other is refused, such as
  `250.000`, `12,50` or `0,125`. Spare zeros are fine otherwise, as in `250000.0000`. In the
  budget a point is always decimal, so `52.400` is $52.40.
- A roll with no taxable value is refused. Blank rows in it are skipped, even above the header.
  Every other row needs as many cells as the header, and each of the four columns may be there once.
- There's no ceiling but a stated one, so a rate may take more than the whole taxable value.
- Control characters in a name are printed as U+FFFD. In the bills, a name that a spreadsheet would
  run as a formula gets a `'` before it.
