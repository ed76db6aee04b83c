# Town Tax Rate Setter

`taxrate` finds the lowest printable property tax rate that pays for each fund in a town's budget.
It works out every parcel's rounded bill for each rate that it tries, so the revenue that it reports
is what the bills really add up to. It also shows what each proposed amendment would do.

    stet release -o out/taxrate

    # The rates, the surplus, typical bills, and each amendment's effect
    out/taxrate rates example/budget.json example/parcels.csv

    # A question from the floor: what would $2,500 more for the highways do?
    out/taxrate rates example/budget.json example/parcels.csv --add Highway=2500

    # Every bill and its installments as CSV, after an amendment has passed
    out/taxrate bills example/budget.json example/parcels.csv --adopt "Another snowplow"

Part of what the first one prints:

    Fund      Rate       Needs      Raises  Surplus
    General   8.69  $52,400.00  $52,447.32   $47.32
    Highway   5.27  $31,750.00  $31,806.37   $56.37
    Library   0.70   $4,200.00   $4,224.77   $24.77
    Total    14.66  $88,350.00  $88,478.46  $128.46

    == Amendment: Another snowplow ==
    Fund          Needs  New rate  Change      Raises  Surplus
    Highway  +$6,500.00      6.34   +1.07  $38,264.21   $14.21
    Total    +$6,500.00     15.73   +1.07  $94,936.30   $86.30

    Typical property   New bill    Change
    Residential       $3,745.31  +$254.76

Both commands take `--adopt`. It can be repeated, and so can `--add`, where `Library=-500` is a cut.
The exit code is 0 if every fund is paid for, 1 if a ceiling leaves one short, 2 for a mistake in
the input, and 3 if the output couldn't be written. A pipe that's closed early gives 141.

A spreadsheet must open the bills as comma-separated. A name that starts like a formula gets a `'`
in front, but nothing is put inside a name, so splitting at a semicolon or another sign could make a
formula of part of one. Only a cell that needs quotes has them.

## Districts, and exemptions for only some funds
In [example/districts.json](example/districts.json), only the village pays for its streetlights, and
a veteran's exemption counts for the town but not the school. These are parts of it:

    "districts": [{ "name": "Village" }, { "name": "North Fire" }, { "name": "South Fire" }]
    { "name": "Veteran", "percent": 15, "funds": ["General", "Streetlights"] }
    { "name": "Streetlights", "needs": 450, "district": "Village" }

Its roll, [example/districts.csv](example/districts.csv), says which districts each parcel is in:

    parcel,class,value,exemptions,districts
    1 Main St,Residential,200000,Homestead;Veteran,Village;North Fire
    7 Far Ln,Farm,120500,,

Part of what `out/taxrate rates example/districts.json example/districts.csv` prints:

    Fund          Paid by           Taxable   Rate       Needs      Raises  Surplus
    General       Town        $1,220,400.00   4.92   $6,000.00   $6,004.38    $4.38
    School        Town        $1,150,400.00  12.17  $14,000.00  $14,000.37    $0.37
    Streetlights  Village       $451,800.00   1.00     $450.00     $451.80    $1.80
    North engine  North Fire    $791,800.00   1.14     $900.00     $902.65    $2.65
    South engine  South Fire    $431,300.00   1.16     $500.00     $500.31    $0.31
    Total                                           $21,850.00  $21,859.51    $9.51

    Area                  Parcels   Rate
    Town only                   1  17.09
    North Fire                  1  18.23
    South Fire                  2  18.25
    Village + North Fire        3  19.23

Parcels in exactly the same districts make up an area, which has its own rate and typical
properties. The bills give each parcel's area, and its taxable value for each fund. A budget with no
districts and no `funds` on any exemption prints as in the first example.

## When the first installment was an estimate
If the town sent the first installment before the rates were set, put `"estimates": true` in the
budget, and what each parcel was asked for in an `estimate` column of the roll. It's written as a
value is, and a blank cell counts as 0.00.

The first installment is then the estimate, to the cent, even if charges are rounded to the dollar.
The others split the rest evenly, and the earliest of them take the odd cents. The rates, the
charges, the report and the bills' columns stay the same. With three installments:

| Bill | Estimate | Installment 1 | Installment 2 | Installment 3 |
|-:|-:|-:|-:|-:|
| 1000.01 | 300 | 300.00 | 350.01 | 350.00 |
| 1000.01 | | 0.00 | 500.01 | 500.00 |
| 250.00 | 300 | 250.00 | 0.00 | 0.00 |

No installment is ever negative, so an estimate that's above its bill is cut down to the bill, as in
the last row. `bills` names each such parcel on standard error, in case a refund is due. That doesn't
change the exit code.

    The estimate for 2 Main St is $50.00 above its bill, so its first installment is $250.00.

With `estimates`, both commands refuse a budget that has only one installment, a roll whose
`estimate` column is missing or there twice, and an estimate that isn't from 0 to a trillion.

## The two files
The budget is JSON, as in [example/budget.json](example/budget.json). Amounts are dollars, up to a
trillion each.

| Key | Meaning |
|-|-|
| `town` | The report's title |
| `rate_per` | Rates are dollars per `1000` (the default) or per `100` of taxable value |
| `rate_decimals` | How many decimals a rate may have, from 0 to 6 |
| `round_to` | Each fund's charge on a bill is rounded to the `"cent"` (the default) or `"dollar"` |
| `installments` | How many payments a bill is split into, from 1 (the default) to 365 |
| `estimates` | `true` if the first installment is each parcel's `estimate` in the roll, or `false` (the default) |
| `classes` | Each has a `name`, and may have an `assessed_percent` of value, which is otherwise 100 |
| `districts` | Optional. Each has a `name` |
| `exemptions` | Optional. Each has a `name`, and an `amount` or a `percent` off the assessed value. It counts for the `funds` that it lists, or without that key for all |
| `funds` | Each has a `name` and what it `needs`, and may have a `ceiling` on its rate. If it names a `district`, only parcels there pay it |
| `amendments` | Optional. Each has a `name`, and `changes` to what the named funds need |

The parcels are UTF-8 CSV, as in [example/parcels.csv](example/parcels.csv), with the columns
`parcel`, `class`, `value` and `exemptions`, `districts` if the budget lists any, and `estimate` if
`estimates` is true. Other columns are ignored. A value may be written as `250000` or
`"$250,000.00"`, and semicolons separate a parcel's exemptions or districts. A run is refused if
some fund has no taxable value at all.

Names match whatever their case, their invisible marks, or the kind or length of their gaps, and a
parcel that's listed twice is refused. A parcel's name is printed without the spaces and invisible
marks around it.

If the budget leaves out `districts` or `estimates`, but that column of the roll has a cell that
isn't blank, both commands say so on standard error, before any other warning. The output and the
exit code are the same. If the column is meant to be ignored, write `"districts": []` or
`"estimates": false`. A run that's refused has no such warning.

    The roll's districts column is ignored, since the budget has no "districts".
    The roll's estimate column is ignored, since the budget has no "estimates".

Don't type a ditto mark (`"`) in the roll, since CSV takes all that's between two of them for one
cell. Both commands refuse a cell, in any column, that holds a line break and begins, spaces aside,
with a comma or a line break. Other cells of several lines, such as mailing addresses, are fine.

### Mistakes that aren't caught
- A subtotal row that has a class is billed as a parcel, which makes the rates too low.
- A roll that's cut short may go unnoticed, so check the report's count of parcels and their worth.
- A ditto mark with words after it, as in `" Jr`, may pass for the start of a cell of several lines.
  The rows down to the next mark then get no bills.
- A percentage of `0.6` means 0.6%. For 60%, write `60`.

## What's proved, and what's tested
The proofs cover the step from the input, once it has been read, to the rates and bills. Most of the
reading and all of the printing are only tested, as listed below. A proved rule holds for every run
that gives an answer, provided that Stet's own libraries do what they claim.

**Rates**
- A fund's rate is the lowest printable one that raises what it needs from those who pay it. If
  that's above its ceiling, the fund gets the highest printable rate within the ceiling.
- The budget has each fund that its file lists, with the need, the ceiling and the district that are
  stated there. Each exemption counts for just the funds that are stated there.
- A run counts as short if some fund can't raise enough within its ceiling, and only then. Otherwise
  the bills pay for the whole budget. The rate that's worked out for a short fund to be paid in full
  is the lowest that would do.
- An area's rate is the sum of the rates of the funds that it pays, and the town's is the sum of all
  the funds' rates.
- If a parcel has the same taxable value for every fund that it pays, its bill is its area's rate on
  that value. Rounding moves that by at most half a cent, or half a dollar, per fund in the budget.
- The search for the rates always ends, and never overflows.

**Bills**
- Each charge is the tax rounded to the nearest cent or dollar, and is never negative.
- A fund's revenue is the sum of its charges, and the town's is the sum of every parcel's bill.
- A bill's installments add up to it. None is negative, and apart from an estimate, no two are more
  than a cent apart.
- A parcel's taxable value for a fund is its class's percentage of its value, less each of its
  exemptions that counts for that fund, taken once. Outside the fund's district it's zero. It's
  never above the parcel's value, and never below zero.
- With no districts and no limited exemptions, a parcel has the same taxable value for every fund.
- At the same rates, an exemption never raises a bill. It can raise the rates, as NOTES.md explains.

**Districts and limited exemptions**
- A parcel is in just the districts that its row names, and pays nothing toward any other.
- An amendment that only changes the funds of districts that a parcel isn't in changes none of its
  charges.
- Granting or removing an exemption changes no rate or charge of a fund that it doesn't count for.
- Each parcel is in one area, along with just those that are in the same districts. The areas are in
  order: fewer districts first, and then by the budget's order.
- Each class that has parcels in an area gets one typical parcel there, the one with the median
  bill. Ties go by taxable values summed over the funds, and then by place in the roll.

**Estimates**
- An estimate changes no rate, no charge and no bill's total, and nor does setting `estimates`.
- The first installment is the estimate, or the whole bill if that's less. The installments after
  the first are never more than a cent apart. That each printed bill uses its own parcel's estimate
  is only tested.
- If the budget sets `estimates`, it has more than one installment, and each parcel has the estimate
  in its row, or zero for a blank. Otherwise no parcel has one.

**Amendments**
- Adopting amendments adds each one's changes once, and leaves the others proposed.
- The rates and revenue that are worked out for a proposed amendment are those that adopting it
  brings on the same roll, whatever has been adopted already. The same goes for all of the file's
  amendments together. An `--add` can't be adopted, but its rates follow the rules above.
- Each amount in an amendment or an `--add` goes in full to the fund that it names.
- An amendment is refused if by itself it would take a fund's need below zero or above a trillion.
  So are a run's `--add`s, taken together.
- If no fund needs more than before, no rate or bill is higher.

**Only tested**
- Reading the files and options: that valid ones are accepted, that each row becomes one parcel,
  which column a cell comes from, what a written amount or list means, and which names are the same.
- That ditto marks are refused, and that each name is in the bills as it was given.
- That what was read reaches the calculation unchanged, such as the budget's settings, its classes'
  percentages, what its exemptions are worth, and the `--adopt`s.
- That a fund is only said to have nothing to tax if that's so, and which fund is named.
- That the report asks for each area's typical parcels at the run's rates, and keeps them for every
  amendment.
- That the earliest installments take the odd cents.
- That `bills` prints exactly one row for each parcel.
- The warnings: which columns are named as ignored, which funds as short, which estimates as too
  high, and by how much.
- The totals of value and taxable value, the Change and Surplus columns, and the changes in needs.
- The rest of the printing: which layout is used, which figure goes in which cell, which amendment
  goes under which heading, the areas' names, and the exit code that stands for each outcome.

For those, tests compare all that both commands print, and their exit codes, with a model that tries
every rate. Its towns are tiny, with three funds, up to three districts, two exemptions that may be
limited, estimates or none, up to three amendments, any of them adopted, and up to three `--add`s.
Other tests draw amounts of any size, names with punctuation, gaps and invisible marks, rolls in the
ways that programs export them, and rolls with ditto marks. A script checks the built program on
100,000 parcels, with and without districts or estimates, and on the largest amounts. With five
funds and ten amendments, those parcels take about a second.

**Checked at run time**
- Outside the search for the rates, an overflow or a bad index stops the program, and never gives a
  wrong figure.
