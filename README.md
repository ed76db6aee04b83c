# Town Tax Rate Setter

`taxrate` is for the clerk of a small town at a budget hearing. It finds the lowest printable
property tax rate that pays for each fund in the budget, and shows what each proposed amendment
would do to the rates and to a typical bill. It works out every parcel's rounded bill for each rate
that it tries, so the revenue that it reports is what the bills really add up to.

## A first example
The program reads two files. The *budget* says what the town has to raise. This one is
[example/small.json](example/small.json):

    {
      "town": "Cedar",
      "rate_decimals": 2,
      "installments": 2,
      "classes": [{ "name": "Home" }],
      "exemptions": [{ "name": "Homestead", "amount": 25000 }],
      "funds": [
        { "name": "General", "needs": 3000 },
        { "name": "Highway", "needs": 1000 }
      ],
      "amendments": [{ "name": "Another snowplow", "changes": { "Highway": 400 } }]
    }

The *roll* lists the parcels that are taxed. This one is [example/small.csv](example/small.csv):

    parcel,class,value,exemptions
    1 Oak St,Home,150000,Homestead
    2 Oak St,Home,98500,
    3 Oak St,Home,240000,Homestead

From the top of the project, build the program and ask it for the rates:

    stet release -o out/taxrate
    out/taxrate rates example/small.json example/small.csv

It prints this report for the hearing:

    Cedar
    3 parcels worth $488,500.00, of which $438,500.00 is taxable.
    Rates are per $1,000 of taxable value, and charges are rounded to the cent.

    Fund     Rate      Needs     Raises  Surplus
    General  6.85  $3,000.00  $3,003.73    $3.73
    Highway  2.29  $1,000.00  $1,004.17    $4.17
    Total    9.14  $4,000.00  $4,007.90    $7.90

    Typical property  Parcel          Value      Taxable       Bill
    Home              1 Oak St  $150,000.00  $125,000.00  $1,142.50

    == Amendment: Another snowplow ==
    Fund        Needs  New rate  Change     Raises  Surplus
    Highway  +$400.00      3.20   +0.91  $1,403.20    $3.20
    Total    +$400.00     10.05   +0.91  $4,406.93    $6.93

    Typical property   New bill    Change
    Home              $1,256.25  +$113.75

Each fund has its own rate, and its charge on a bill is rounded by itself. The surplus is there
because the next lower rate would fall short. The typical property is the one with the median bill
in its class.

To get every bill as CSV, run the other command:

    out/taxrate bills example/small.json example/small.csv

It prints a row for each parcel:

    Parcel,Class,Value,Taxable,General tax,Highway tax,Bill,Installment 1,Installment 2
    1 Oak St,Home,150000.00,125000.00,856.25,286.25,1142.50,571.25,571.25
    2 Oak St,Home,98500.00,98500.00,674.73,225.57,900.30,450.15,450.15
    3 Oak St,Home,240000.00,215000.00,1472.75,492.35,1965.10,982.55,982.55

A bill is split evenly into its installments, and the earliest ones take the odd cents, even if its
charges are in whole dollars.

## Amendments
To answer a question from the floor, give `rates` an `--add`, which it shows as one more amendment.
The option can be repeated, and `--add General=-500` asks about a cut.

    out/taxrate rates example/small.json example/small.csv --add Highway=250

Once an amendment in the budget has passed, name it with `--adopt`. Both commands take that option,
and it can be repeated too.

    out/taxrate bills example/small.json example/small.csv --adopt "Another snowplow"

## The budget
The budget is JSON, and its amounts are dollars, up to a trillion each.
[example/budget.json](example/budget.json) is a fuller one, with several classes and ceilings, and
its roll is [example/parcels.csv](example/parcels.csv).

| Key | Meaning |
|-|-|
| `town` | The report's title |
| `rate_per` | Rates are dollars per `1000` (the default) or per `100` of taxable value |
| `rate_decimals` | How many decimals a rate may have, from 0 to 6 |
| `round_to` | Each fund's charge on a bill is rounded to the `"cent"` (the default) or `"dollar"` |
| `installments` | How many payments a bill is split into, from 1 (the default) to 365 |
| `estimates` | `true` if the first installment is each parcel's `estimate` in the roll, or `false` (the default) |
| `classes` | Each has a `name`, and may have an `assessed_percent` of value, which is otherwise 100 |
| `districts` | Optional. Each has a `name` |
| `exemptions` | Optional. Each has a `name`, and an `amount` or a `percent` off the assessed value. It counts for the `funds` that it lists, or without that key for all |
| `funds` | Each has a `name` and what it `needs`, and may have a `ceiling` on its rate. If it names a `district`, only parcels there pay it |
| `amendments` | Optional. Each has a `name`, and `changes` to what the named funds need |

## The roll
The roll is UTF-8 CSV. It needs the columns `parcel`, `class`, `value` and `exemptions`. It also
needs `districts` if the budget lists any, and `estimate` if `estimates` is true. Other columns are
ignored. A value may be written as `250000` or `"$250,000.00"`, and semicolons separate a parcel's
exemptions or districts. A run is refused if some fund has no taxable value at all.

Names match whatever their case, their invisible marks, or the kind or length of their gaps, and a
parcel that's listed twice is refused. A parcel's name is printed without the spaces and invisible
marks around it.

Don't type a ditto mark (`"`) in the roll, since CSV takes all that's between two of them for one
cell. Both commands refuse a cell, in any column, that holds a line break and begins, spaces aside,
with a comma or a line break. Other cells of several lines, such as mailing addresses, are fine.

### Mistakes that aren't caught
- A subtotal row that has a class is billed as a parcel, which makes the rates too low.
- A roll that's cut short may go unnoticed, so check the report's count of parcels and their worth.
- A ditto mark with words after it, as in `" Jr`, may pass for the start of a cell of several lines.
  The rows down to the next mark then get no bills.
- A percentage of `0.6` means 0.6%. For 60%, write `60`.

## Districts, and exemptions for only some funds
A fund can be paid by just one district, and an exemption can count for just some funds. In
[example/districts.json](example/districts.json), only the village pays for its streetlights, and a
veteran's exemption counts for the town but not the school. These are the entries that say so:

    "districts": [{ "name": "Village" }, { "name": "North Fire" }, { "name": "South Fire" }]
    { "name": "Veteran", "percent": 15, "funds": ["General", "Streetlights"] }
    { "name": "Streetlights", "needs": 450, "district": "Village" }

Its roll, [example/districts.csv](example/districts.csv), says which districts each parcel is in, as
in this row:

    parcel,class,value,exemptions,districts
    1 Main St,Residential,200000,Homestead;Veteran,Village;North Fire

Parcels in exactly the same districts make up an *area*, which has its own rate and typical
properties. With districts or limited exemptions, the report is printed by area. These are the first
two tables from `out/taxrate rates example/districts.json example/districts.csv`:

    Fund          Paid by           Taxable   Rate       Needs      Raises  Surplus
    General       Town        $1,220,400.00   4.92   $6,000.00   $6,004.38    $4.38
    School        Town        $1,150,400.00  12.17  $14,000.00  $14,000.37    $0.37
    Streetlights  Village       $451,800.00   1.00     $450.00     $451.80    $1.80
    North engine  North Fire    $791,800.00   1.14     $900.00     $902.65    $2.65
    South engine  South Fire    $431,300.00   1.16     $500.00     $500.31    $0.31
    Total                                           $21,850.00  $21,859.51    $9.51

    Area                  Parcels   Rate
    Town only                   1  17.09
    North Fire                  1  18.23
    South Fire                  2  18.25
    Village + North Fire        3  19.23

The bills then give each parcel's area, and its taxable value for each fund.

## When the first installment was an estimate
If the town sent the first installment before the rates were set, put `"estimates": true` in the
budget, and what each parcel was asked for in an `estimate` column of the roll. It's written as a
value is, and a blank cell counts as 0.00.

The first installment is then the estimate, to the cent, even if charges are rounded to the dollar.
The others split the rest evenly, and the earliest of them take the odd cents. The rates, the
charges, the report and the bills' columns stay the same. With three installments:

| Bill | Estimate | Installment 1 | Installment 2 | Installment 3 |
|-:|-:|-:|-:|-:|
| 1000.01 | 300 | 300.00 | 350.01 | 350.00 |
| 1000.01 | | 0.00 | 500.01 | 500.00 |
| 250.00 | 300 | 250.00 | 0.00 | 0.00 |

No installment is ever negative, so an estimate that's above its bill is cut down to the bill, as in
the last row. There's no credit, but `bills` warns of it, in case a refund is due.

With `estimates`, both commands refuse a budget that has only one installment, a roll whose
`estimate` column is missing or there twice, and an estimate that isn't from 0 to a trillion.

## Opening the bills
A spreadsheet must open the bills as comma-separated. A name that starts like a formula gets a `'`
in front, but nothing is put inside a name, so splitting at a semicolon or another sign could make a
formula of part of one. Only a cell that needs quotes has them.

## Exit codes and warnings
The exit code is 0 if every fund is paid for, 1 if a ceiling leaves one short, 2 for a mistake in
the input, and 3 if the output couldn't be written. A pipe that's closed early gives 141. A
shortfall under an amendment that's only proposed doesn't change the code.

Warnings go to standard error, and only a shortfall changes the exit code. There are three kinds,
which come in this order:

1. Both commands warn if the budget leaves out `districts` or `estimates`, but that column of the
   roll has a cell that isn't blank. If the column is meant to be ignored, write `"districts": []`
   or `"estimates": false`.
2. `bills` names each fund that its ceiling leaves short. `rates` says that in its report.
3. `bills` names each parcel whose estimate is above its bill.

They look like this:

    The roll's districts column is ignored, since the budget has no "districts".
    General is $2.00 short: it needs a rate of 5.00, and its ceiling allows 4.99.
    The estimate for 2 Main St is $50.00 above its bill, so its first installment is $250.00.

## What's proved, and what's tested
The proofs cover the step from the input, once it has been read, to the rates and bills. Most of the
reading and all of the printing are only tested, as listed below. A proved rule holds for every run
that gives an answer, provided that Stet's own libraries do what they claim.

**Rates**
- A fund's rate is the lowest printable one that raises what it needs from those who pay it. If
  that's above its ceiling, the fund gets the highest printable rate within the ceiling.
- The budget has each fund that its file lists, with the need, the ceiling and the district that are
  stated there. Each exemption counts for just the funds that are stated there.
- A run counts as short if some fund can't raise enough within its ceiling, and only then. Otherwise
  the bills pay for the whole budget. The rate that's worked out for a short fund to be paid in full
  is the lowest that would do.
- An area's rate is the sum of the rates of the funds that it pays, and the town's is the sum of all
  the funds' rates.
- If a parcel has the same taxable value for every fund that it pays, its bill is its area's rate on
  that value. Rounding moves that by at most half a cent, or half a dollar, per fund in the budget.
- The search for the rates always ends, and never overflows.

**Bills**
- Each charge is the tax rounded to the nearest cent or dollar, and is never negative.
- A fund's revenue is the sum of its charges, and the town's is the sum of every parcel's bill.
- A bill's installments add up to it. None is negative, and apart from an estimate, no two are more
  than a cent apart.
- A parcel's taxable value for a fund is its class's percentage of its value, less each of its
  exemptions that counts for that fund, taken once. Outside the fund's district it's zero. It's
  never above the parcel's value, and never below zero.
- With no districts and no limited exemptions, a parcel has the same taxable value for every fund.
- At the same rates, an exemption never raises a bill. It can raise the rates, as NOTES.md explains.

**Districts and limited exemptions**
- A parcel is in just the districts that its row names, and pays nothing toward any other.
- An amendment that only changes the funds of districts that a parcel isn't in changes none of its
  charges.
- Granting or removing an exemption changes no rate or charge of a fund that it doesn't count for.
- Each parcel is in one area, along with just those that are in the same districts. The areas are in
  order: fewer districts first, and then by the budget's order.
- Each class that has parcels in an area gets one typical parcel there, the one with the median
  bill. Ties go by taxable values summed over the funds, and then by place in the roll.

**Estimates**
- An estimate changes no rate, no charge and no bill's total, and nor does setting `estimates`.
- The first installment is the estimate, or the whole bill if that's less. The installments after
  the first are never more than a cent apart. That each printed bill uses its own parcel's estimate
  is only tested.
- If the budget sets `estimates`, it has more than one installment, and each parcel has the estimate
  in its row, or zero for a blank. Otherwise no parcel has one.

**Amendments**
- Adopting amendments adds each one's changes once, and leaves the others proposed.
- The rates and revenue that are worked out for a proposed amendment are those that adopting it
  brings on the same roll, whatever has been adopted already. The same goes for all of the file's
  amendments together. An `--add` can't be adopted, but its rates follow the rules above.
- Each amount in an amendment or an `--add` goes in full to the fund that it names.
- An amendment is refused if by itself it would take a fund's need below zero or above a trillion.
  So are a run's `--add`s, taken together.
- If no fund needs more than before, no rate or bill is higher.

**Only tested**
- Reading the files and options is only tested. The tests check that valid ones are accepted, that
  each row becomes one parcel, which column a cell comes from, what a written amount or list means,
  and which names are the same.
- They check that ditto marks are refused, and that each name is in the bills as it was given.
- They check that what was read reaches the calculation unchanged, such as the budget's settings,
  its classes' percentages, what its exemptions are worth, and the `--adopt`s.
- They check that a fund is only said to have nothing to tax if that's so, and which fund is named.
- They check that the report asks for each area's typical parcels at the run's rates, and keeps them
  for every amendment.
- They check that the earliest installments take the odd cents, and that `bills` prints exactly one
  row for each parcel.
- The warnings are only tested: which columns are named as ignored, which funds as short, which
  estimates as too high, and by how much.
- So are the totals of value and taxable value, the Change and Surplus columns, and the changes in
  needs.
- So is the rest of the printing: which layout is used, which figure goes in which cell, which
  amendment goes under which heading, the areas' names, and the exit code for each outcome.

For those, tests compare all that both commands print, and their exit codes, with a model that tries
every rate. Its towns are tiny, with three funds, up to three districts, two exemptions that may be
limited, estimates or none, up to three amendments, any of them adopted, and up to three `--add`s.
Other tests draw amounts of any size, names with punctuation, gaps and invisible marks, rolls in the
ways that programs export them, and rolls with ditto marks. A script checks the built program on
100,000 parcels, with and without districts or estimates, and on the largest amounts. With five
funds and ten amendments, those parcels take about a second.

**Checked at run time**
- Outside the search for the rates, an overflow or a bad index stops the program, and never gives a
  wrong figure.

## Working on the code
`stet prove --thorough` proves the claims, and `stet test --thorough --scripts` runs the tests.
[NOTES.md](NOTES.md) has the rules that must always hold, and the finer ones that aren't given here.

In src/, a run starts at main.stet. It reads the budget with budget_file.stet and the roll with
roll_file.stet. Then roll.stet works out the taxable values, and plan.stet the rates and the bills.
layout.stet chooses between uniform_layout.stet and area_layout.stet, each of which has every table
and column that it prints.
