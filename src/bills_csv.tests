// These tests run the real main, to see what becomes of a name between the roll and the bills.
import server/scenarios { CommandResult }
import ./alder { alder, refused, run_on }

const header = "parcel,class,value,exemptions\n"

test "a parcel isn't billed again for another gap or an invisible mark in its name" with scenarios {
  again = each("1  Main St", "1\u{a0}Main St", "1 Ma\u{200b}in St", "1 \u{a0}Ma\u{200b}in St")
  expect run_on("bills", alder, "{header}1 Main St,Home,100000,\n{again},Home,100000,\n")
    == refused("line 3: parcel \"{again}\" is listed twice")
}

test "a name with a gap still differs from one without" with scenarios {
  run = run_on("bills", alder, "{header}1 Main St,Home,100000,\n1Main St,Home,100000,\n")
  expect run.exit_code == 0 and run.stdout.lines().size == 3
}

test "nothing is put inside a name, and only the cells that need quotes get them" with scenarios {
  parcels = """
    parcel,class,value,exemptions
    "Lots 4-1,-2,-3",Home,100000,
    "Rte 9,@Mill Rd",Home,60000,
    2 Main St,Home,40000,
    Lots 4-A;-B,Home,0,
    """
  stdout = """
    Parcel,Class,Value,Taxable,"Fire,+EMS tax",Bill,Installment 1
    "Lots 4-1,-2,-3",Home,100000.00,100000.00,500.00,500.00,500.00
    "Rte 9,@Mill Rd",Home,60000.00,60000.00,300.00,300.00,300.00
    2 Main St,Home,40000.00,40000.00,200.00,200.00,200.00
    Lots 4-A;-B,Home,0.00,0.00,0.00,0.00,0.00

    """
  expect run_on("bills", alder.replace("General", "Fire,+EMS"), parcels) == CommandResult { stdout }
}
