# Notes

## Open questions about the spec
The spec is a short brief, and local law differs on each of these. This is what was decided.
- **Is there one rate, or one for each fund?** One for each fund, and the town's rate is their sum.
  Each fund's line on a bill is rounded by itself, so every cent of a bill belongs to one fund.
- **What does a property class change?** The percentage of a parcel's value that's assessed. All
  classes then pay the same printed rates.
- **What does a ceiling limit?** One fund's rate. There's no ceiling on the town's rate, since the
  spec doesn't say which fund would give way.
- **What's a typical property?** The parcel with the median bill in each class.

## Rules that must always hold
1. A fund's rate raises what the fund needs, unless its ceiling prevents that.
2. Nobody pays a higher rate than the budget needs: no lower printable rate would raise enough.
3. No rate is above its ceiling, and a fund that's held back by one is reported as short.
4. The revenue that's reported is exactly what the bills add up to.
5. A bill's installments add up to that bill.
6. An exemption never raises a bill, and never takes one below zero.
7. What the hearing is told about an amendment is what happens if it's adopted.
