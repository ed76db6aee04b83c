# Notes

## Rules that must always hold
1. A fund's rate raises what the fund needs from those who pay it, unless its ceiling prevents that.
2. Nobody pays a higher rate than the budget needs: no lower printable rate would raise enough.
3. No rate is above its ceiling, and a fund that's held back by one is reported as short.
4. The revenue that's reported is exactly what the bills add up to.
5. A bill's installments add up to that bill, and none is negative.
6. At the same rates, an exemption never raises a bill. It never takes one below zero.
7. What the hearing is told about an amendment is what happens if it's adopted.
8. Nobody pays toward a district that they aren't in, and an amendment to only a district's funds
   changes no bill outside it.
9. An exemption changes neither the rate nor any charge of a fund that it doesn't count for.
10. An estimate changes no rate, no charge and no bill's total.
11. A parcel's installments after the first are never more than a cent apart.
12. A ditto mark that stands alone in its cell never takes a parcel out of the bills.
13. Names that differ only in case, invisible marks, or the kind or length of a gap are never both
    billed.
14. A name read back from the bills is the roll's, apart from what was around it, U+FFFD for a
    control character, and a leading `'`.

## Other rules
- A half always rounds up: in a charge, and to the cent in an assessed value or a percent exemption.
- The class's percentage applies first. Every percent exemption is of that assessed value, and all
  of a parcel's exemptions that count for a fund are added together. Outside a fund's district, a
  parcel's taxable value for that fund is zero.
- The earliest installments take the odd cents, even if the bill is in whole dollars. With
  `estimates`, the first is the parcel's estimate, to the cent, and the others split the rest.
- A blank estimate is 0.00, so that parcel's first installment is 0.00 too.
- The warning of an estimate that's above its bill is a line for each such parcel, after any
  shortfalls. It doesn't change the exit code, and `rates` doesn't print it.
- A ceiling may have up to 6 decimals. With more than a rate may have, it allows the highest
  printable rate below it.
- A fund that's held back gets its ceiling's rate. No other fund's surplus makes up for it, though
  the Total row nets them. `bills` still prints the bills, and warns on standard error.
- A shortfall under an amendment that's only proposed doesn't change the exit code.
- Parcels in exactly the same districts make up an area. It's named after them in the budget's
  order, as in "Village + North Fire", or "Town only". Areas with fewer districts come first, and
  then they go by the budget's order. An area's rate is the sum of the rates of the funds it pays.
  Its count of parcels is written with commas, as in 1,200.
- A class has a typical parcel in each area where it has any, and fully exempt parcels count. The
  parcels are ranked by bill at the run's rates, then by taxable values summed over the funds, then
  by place in the roll. The typical one is the middle one, or the first of two.
- Every amendment shows the run's typical parcels. Once it's adopted they get the bills that were
  shown, but others may then be typical.
- A budget that lists a district, even an unused one, or gives an exemption `funds` is printed by
  area, with a taxable value for each fund. Its Total rows have no rate. Any other budget, even with
  `"districts": []`, is printed with one taxable value and the town's rate.
- Each amendment is shown against the budget with the adopted ones in it. If there are several,
  they're also shown all together. All of a run's `--add` options make one more amendment.
- An amendment, an `--add` or a set of `--adopt`s that would take a fund's need below zero is
  refused. If it's only impossible along with other amendments, the report says so and goes on.
  An `--add` is judged with the adopted amendments in the budget.
- Names and headings match whatever their case, and whatever spaces are around them. Invisible marks
  count for nothing, and any run of spaces, of whatever kind, counts as one, so `1 Main St` and
  `1Main St` still differ. Case is by Unicode's default rules, which don't pair Turkish ı with I.
- A blank, repeated or unknown name is refused, and so is an unknown key in the budget. Adopting an
  amendment twice adopts it once, and two `--add`s for one fund are added together.
- The name of an exemption or a district can't contain a semicolon. An exemption's `funds` can't be
  an empty list.
- In the roll or an `--add`, an amount whose point or comma may mean the other is refused, such as
  `250.000`, `12,50` or `0,125`. Spare zeros are fine otherwise, as in `250000.0000`. In the
  budget a point is always decimal, so `52.400` is $52.40.
- A roll is refused if no parcel has taxable value for some fund, even one that needs nothing. The
  message names the first such fund, whether or not the budget has districts.
- Blank rows in the roll are skipped, even above the header. Every other row needs as many cells as
  the header, and each column that's read may be there once. `districts` is required if the budget
  lists any district, and `estimate` if it sets `estimates`. Each is otherwise ignored.
- The warning of an ignored column comes once the output has been written, so a run whose output is
  lost has none. A cell of only spaces or invisible marks is blank for it, and a 0 isn't.
- The rule against ditto marks covers the header and blank rows too. Invisible marks count as spaces
  there, and a line break is an LF or a CR. A mark that has no partner is refused as invalid CSV.
- Both commands refuse `estimates` with only one installment, or an estimate that couldn't be a value.
- There's no ceiling but a stated one, so a rate may take more than the whole taxable value.
- Control characters in a name are printed as U+FFFD. So are direction marks, except that the
  report's tables leave out U+200E, U+200F and U+061C.
- In the bills, a name that a spreadsheet would run as a formula gets a `'` before it. A signed
  number such as `-5` doesn't. A name such as `'=A1` gets a second one, to tell it from `=A1`.

### Decided by the owner
- Each fund has its own rate. Its line on a bill is rounded by itself, so every cent of a bill
  belongs to one fund.
- A class changes the percentage of a parcel's value that's assessed. All classes pay the same
  printed rates.
- A ceiling limits one fund's rate. There's none on the sum of the rates.
- A typical property is the parcel with the median bill in its class and area.
- An exemption may raise its own parcel's bill, since a smaller base can push a rate up a step. If
  $1,000 is needed from one $100,000 parcel, $1 off its value takes the rate from 10.00 to 10.01,
  and its bill to $1,000.99. That's why rule 6 compares bills at the same rates.
- An `--add` is only shown. To bill for it, the clerk writes it into the budget as an amendment.
- The bills are plain UTF-8 with each parcel's name as it is, for other programs to import. They
  aren't adapted to Excel, which may take 007 or 3-4 for a number or a date, and garble accents.
- No amendment may depend on another. If a cut is only possible after another amendment has passed,
  the budget is refused, even with that one adopted.
- An exemption whose `funds` lists every fund counts as limited, so the output is by area.
- A district may be named like an area, as in "Town", "Town only" or "A + B", though two rows may
  then have the same label.
- An estimate that's above its bill is cut down to the bill, and `bills` warns of the excess. There's
  no credit and no refusal, so any refund is left to the clerk.
