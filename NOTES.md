# Notes

## Rules that must always hold
1. A fund's rate raises what the fund needs from those who pay it, unless its ceiling prevents that.
2. Nobody pays a higher rate than the budget needs: no lower printable rate would raise enough.
3. No rate is above its ceiling, and a fund that's held back by one is reported as short.
4. The revenue that's reported is exactly what the bills add up to.
5. A bill's installments add up to that bill, and none is negative.
6. At the same rates, an exemption never raises a bill. It never takes one below zero.
7. What the hearing is told about an amendment is what happens if it's adopted.
8. Nobody pays toward a district that they aren't in, and an amendment to only a district's funds
   changes no bill outside it.
9. An exemption changes neither the rate nor any charge of a fund that it doesn't count for.
10. An estimate changes no rate, no charge and no bill's total.
11. A parcel's installments after the first are never more than a cent apart.
12. A ditto mark that stands alone in its cell never takes a parcel out of the bills.
13. Two names that match are never both billed. Names and headings match whatever their case and the
    spaces around them. Invisible marks count for nothing, and any run of spaces, of whatever kind,
    counts as one, so `1 Main St` and `1Main St` still differ. Case is by Unicode's default rules,
    which don't pair Turkish ı with I.
14. A name read back from the bills is the roll's, apart from what was around it, U+FFFD for a
    control character, and a leading `'`. That goes only before a name that a spreadsheet would run
    as a formula, so not before a signed number such as `-5`. A name such as `'=A1` gets a second
    one, to tell it from `=A1`.

## Other rules
These are the ones that neither SPEC.md nor README.md gives.

### Rates and bills
- A half always rounds up: in a charge, and to the cent in an assessed value or a percent exemption.
- Every percent exemption is of the whole assessed value, before any other exemption comes off.
- A ceiling may have up to 6 decimals, even if a rate has fewer.
- There's no ceiling but a stated one, so a rate may take more than the whole taxable value.
- No fund's surplus makes up for another's shortfall, though the Total row nets them. `bills` still
  prints the bills.

### Amendments
- Each amendment is shown against the budget with the adopted ones in it. If there are several,
  they're also shown all together. Adopting one twice adopts it once.
- All of a run's `--add`s make one amendment, which is judged with the adopted ones in the budget.
  Two for one fund are added together.
- A set of `--adopt`s that would take a fund's need below zero is refused. If amendments that are
  only proposed are impossible together, the report says so and goes on.

### What's printed
- A budget is printed by area if it lists a district, even an unused one, and its Total rows then
  have no rate. `"districts": []` lists none.
- An area is named after its districts in the budget's order, as in "Village + North Fire", or is
  "Town only". Its count of parcels is written with commas, as in 1,200.
- Fully exempt parcels count when a typical one is chosen. Of two in the middle, it's the first.
- Every amendment shows the run's typical parcels. Once it's adopted they get the bills that were
  shown, but others may then be typical.
- Control characters in a name are printed as U+FFFD. So are direction marks, except that the
  report's tables leave out U+200E, U+200F and U+061C.
- Warnings come once the output has been written, so a run that's refused or whose output is lost
  has none.

### What's read
- A blank, repeated or unknown name is refused, and so is an unknown key in the budget.
- The name of an exemption or a district can't contain a semicolon. An exemption's `funds` can't be
  an empty list.
- In the roll or an `--add`, an amount whose point or comma may mean the other is refused, such as
  `250.000`, `12,50` or `0,125`. Spare zeros are fine otherwise, as in `250000.0000`. In the
  budget a point is always decimal, so `52.400` is $52.40.
- A fund with nothing to tax is refused even if it needs nothing. The message names the first one.
- Blank rows in the roll are skipped, even above the header. Every other row needs as many cells as
  the header, and each column that's read may be there once.
- A row or an estimate is blank if it has only spaces and zero-width characters. For the warning of
  an ignored column, any other invisible mark is blank too, and a 0 isn't.
- The refusal of ditto marks covers the header and blank rows too. Invisible marks count as spaces
  there, and a line break is an LF or a CR. A mark that has no partner is refused as invalid CSV.

### Decided by the owner
- All classes pay the same printed rates, and there's no ceiling on the sum of the rates.
- An exemption may raise its own parcel's bill, since a smaller base can push a rate up a step. If
  $1,000 is needed from one $100,000 parcel, $1 off its value takes the rate from 10.00 to 10.01,
  and its bill to $1,000.99. That's why rule 6 compares bills at the same rates.
- An `--add` is only shown. To bill for it, the clerk writes it into the budget as an amendment.
- No amendment may depend on another. If a cut is only possible after another amendment has passed,
  the budget is refused, even with that one adopted.
- The bills are plain UTF-8, for other programs to import. They aren't adapted to Excel, which may
  take 007 or 3-4 for a number or a date, and garble accents.
- An exemption whose `funds` lists every fund counts as limited, so the output is by area.
- A district may be named like an area, as in "Town", "Town only" or "A + B", though two rows may
  then have the same label.
