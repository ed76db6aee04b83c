# Town Tax Rate Setter

`taxrate` finds the lowest printable property tax rate that pays for each fund in a town's budget.
It works out every parcel's rounded bill for each rate that it tries, so the revenue that it reports
is what the bills really add up to. It also shows what each proposed amendment would do.

    stet release -o out/taxrate

    # The rates, the surplus, typical bills, and each amendment's effect
    out/taxrate rates example/budget.json example/parcels.csv

    # A question from the floor: what would $2,500 more for the highways do?
    out/taxrate rates example/budget.json example/parcels.csv --add Highway=2500

    # Every bill and its installments as CSV, after an amendment has passed
    out/taxrate bills example/budget.json example/parcels.csv --adopt "Another snowplow"

Part of what the first one prints:

    Fund      Rate       Needs      Raises  Surplus
    General   8.69  $52,400.00  $52,447.32   $47.32
    Highway   5.27  $31,750.00  $31,806.37   $56.37
    Library   0.70   $4,200.00   $4,224.77   $24.77
    Total    14.66  $88,350.00  $88,478.46  $128.46

    == Amendment: Another snowplow ==
    Fund          Needs  New rate  Change      Raises  Surplus
    Highway  +$6,500.00      6.34   +1.07  $38,264.21   $14.21
    Total    +$6,500.00     15.73   +1.07  $94,936.30   $86.30

    Typical property   New bill    Change
    Residential       $3,745.31  +$254.76

Both commands take `--adopt`. It can be repeated, and so can `--add`, where `Library=-500` is a cut.
The exit code is 0 if every fund is paid for, 1 if a ceiling leaves one short, 2 for a mistake in
the input, and 3 if the output couldn't be written.

## The two files
The budget is JSON, as in [example/budget.json](example/budget.json). Amounts are dollars, up to a
trillion each.

| Key | Meaning |
|-|-|
| `town` | The report's title |
| `rate_per` | Rates are dollars per `1000` (the default) or per `100` of taxable value |
| `rate_decimals` | How many decimals a rate may have, from 0 to 6 |
| `round_to` | Each fund's charge on a bill is rounded to the `"cent"` (the default) or `"dollar"` |
| `installments` | How many payments a bill is split into, from 1 (the default) to 365 |
| `classes` | Each has a `name`, and may have an `assessed_percent` of value, which is otherwise 100 |
| `exemptions` | Optional. Each has a `name`, and an `amount` or a `percent` off the assessed value |
| `funds` | Each has a `name` and what it `needs`, and may have a `ceiling` on its rate |
| `amendments` | Optional. Each has a `name`, and `changes` to what the named funds need |

The parcels are UTF-8 CSV, as in [example/parcels.csv](example/parcels.csv), with the columns
`parcel`, `class`, `value` and `exemptions`. Other columns are ignored. A value may be written as
`250000` or `"$250,000.00"`, and semicolons separate a parcel's exemptions.

## What's proved, and what's tested
These are proved for every calculation that returns an answer:
- A fund's rate raises what it needs or else is at its ceiling, it's never above that ceiling, and
  no lower printable rate would raise enough.
- Each charge is the tax rounded to the nearest cent or dollar, and is never negative.
- A fund's revenue is the sum of its charges, and the town's is the sum of every parcel's bill.
- A bill's installments add up to it. None is negative, and no two are more than a cent apart.
- A taxable value is never above the parcel's value, and an exemption never raises a charge at a
  given rate.
- A fund with the same need and ceiling gets the same rate and revenue, whether it's shown under
  an amendment or adopted.

Reading the files and options, choosing the amendments and typical properties, printing the figures
and shortfalls, and the exit codes are only tested. Tests compare the bills and the report's totals
with a model that tries every rate. That the search ends and nothing overflows is tested on the
largest amounts, and overflow is also checked at run time. With five funds and ten amendments,
100,000 parcels take about a second.
