// These tests run the real main on rolls that have a column which the budget has no setting for.
import server/scenarios { CommandResult }
import ./alder { alder, alder_with }
import ./harness { refused, run_on }

const districts_warning =
  "The roll's districts column is ignored, since the budget has no \"districts\".\n"

const estimate_warning =
  "The roll's estimate column is ignored, since the budget has no \"estimates\".\n"

test "an estimate that the budget doesn't ask for is warned of" with scenarios {
  parcels = "parcel,class,value,exemptions,estimate\n1 Main St,Home,100000,,300\n"
  stdout = """
    Parcel,Class,Value,Taxable,General tax,Bill,Installment 1,Installment 2,Installment 3
    1 Main St,Home,100000.00,100000.00,1000.00,1000.00,333.34,333.33,333.33

    """
  expect run_on("bills", alder_with(`"installments": 3`), parcels)
    == CommandResult { stdout, stderr: estimate_warning }
}

test "so is a district" with scenarios {
  parcels = """
    parcel,class,value,exemptions,districts
    1 Main St,Home,150000,,Village
    7 Far Ln,Home,50000,,
    """
  stdout = """
    Alder
    2 parcels worth $200,000.00, of which $200,000.00 is taxable.
    Rates are per $1,000 of taxable value, and charges are rounded to the cent.

    Fund     Rate      Needs     Raises  Surplus
    General  5.00  $1,000.00  $1,000.00    $0.00
    Total    5.00  $1,000.00  $1,000.00    $0.00

    Typical property  Parcel         Value     Taxable     Bill
    Home              7 Far Ln  $50,000.00  $50,000.00  $250.00

    """
  expect run_on("rates", alder, parcels) == CommandResult { stdout, stderr: districts_warning }
}

test "each warning comes once, for any cell under any such heading that isn't blank"
    with scenarios {
  header = "parcel,class,value,exemptions, ESTIMATE,Districts,estimate,districts\n"
  (cells, stderr) = each<(Str, Text)>(
    (" ,\u{a0},\u{200e},\"\"", ""),
    (",,0,", estimate_warning),
    (",,,Village", districts_warning),
    ("not sent,A,2,B", districts_warning + estimate_warning),
  )
  parcels = "{header}a,Home,1,,,,,\nb,Home,1,,{cells}\nc,Home,1,,{cells}\nd,Home,1,,,,,"
  run = run_on(each("rates", "bills"), alder, parcels)
  expect run.exit_code == 0 and run.stderr == stderr
}

test "the warning comes before those of a shortfall and of an estimate" with scenarios {
  budget =
    alder_with(`"installments": 2, "estimates": true`).replace("1000", `1000, "ceiling": 4.999`)
  parcels = """
    parcel,class,value,exemptions,estimate,districts
    1 Oak,Home,150000,,400,Village
    2 Oak,Home,50000,,250,
    """
  stdout = """
    Parcel,Class,Value,Taxable,General tax,Bill,Installment 1,Installment 2
    1 Oak,Home,150000.00,150000.00,748.50,748.50,400.00,348.50
    2 Oak,Home,50000.00,50000.00,249.50,249.50,249.50,0.00

    """
  stderr = districts_warning
    + "General is $2.00 short: it needs a rate of 5.00, and its ceiling allows 4.99.\n"
    + "The estimate for 2 Oak is $0.50 above its bill, so its first installment is $249.50.\n"
  expect run_on("bills", budget, parcels) == CommandResult { exit_code: 1, stdout, stderr }
}

test "a run that's refused has no warning" with scenarios {
  parcels = "parcel,class,value,exemptions,districts,estimate\na,Home,0,,Village,300\n"
  expect run_on(each("rates", "bills"), alder, parcels)
    == refused(`parcels: no parcel has any taxable value for fund "General"`)
}
