// To CSV, a hand-typed ditto mark opens a quoted cell, and the next one closes it.
import server/scenarios { CommandResult }
import ./alder { alder, alder_with, refused, run_on }

fn refused_at(line: Int) -> CommandResult {
  refused("line {line}: a cell seems to be a ditto mark (\"), which would hide the rows below it")
}

test "ditto marks for an owner are refused" with scenarios {
  parcels = """
    parcel,owner,class,value,exemptions
    1 Main St,Smith,Home,100000,
    2 Main St,",Home,100000,
    3 Main St,",Home,300000,

    """
  expect run_on(each("rates", "bills"), alder, parcels) == refused_at(3)
}

test "so are ditto marks in the last column" with scenarios {
  parcels = """
    parcel,class,value,exemptions,street
    1 Main St,Home,100000,,Main
    4 Elm St,Home,100000,,Elm
    6 Elm St,Home,100000,,"
    8 Elm St,Home,100000,,"

    """
  expect run_on(each("rates", "bills"), alder, parcels) == refused_at(4)
}

test "an address of several lines is accepted, and so is a ditto mark that's quoted"
    with scenarios {
  parcels = "parcel,class,value,exemptions,estimate,mail\n"
    + "1 Main St,Home,150000,,300,\"PO Box 4,\nAlder, VT\"\n"
    + "2 Main St,Home,50000,,300,\"\"\"\"\n"
  stdout = """
    Parcel,Class,Value,Taxable,General tax,Bill,Installment 1,Installment 2,Installment 3
    1 Main St,Home,150000.00,150000.00,750.00,750.00,300.00,225.00,225.00
    2 Main St,Home,50000.00,50000.00,250.00,250.00,250.00,0.00,0.00

    """
  stderr =
    "The estimate for 2 Main St is $50.00 above its bill, so its first installment is $250.00.\n"
  budget = alder_with(`"installments": 3, "estimates": true`)
  expect run_on("bills", budget, parcels) == CommandResult { stdout, stderr }
}
