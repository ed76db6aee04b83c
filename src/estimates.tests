// These tests run the real main on towns whose first installment was sent as an estimate.
import server/scenarios { CommandResult }
import ./harness { refused, run_on }

const cold_spring = """
  \{
    "town": "Cold Spring", "rate_decimals": 2, "installments": 2, "estimates": true,
    "classes": [\{"name": "Residential"}, \{"name": "Farm", "assessed_percent": 60}],
    "exemptions": [\{"name": "Homestead", "amount": 25000}, \{"name": "Charitable", "percent": 100}],
    "funds": [\{"name": "General", "needs": 5000}, \{"name": "Highway", "needs": 2100}],
    "amendments": [\{"name": "Another snowplow", "changes": \{"Highway": 650}}]
  }
  """

const cold_spring_parcels = """
  parcel,class,value,exemptions,estimate
  1 Main St,Residential,200000,Homestead,"$1,150.00"
  2 Main St,Residential,156300,,1021.37
  4 Ridge Rd,Farm,310000,,2000
  """

fn in_installments(count: Int) -> Text {
  cold_spring.replace(`"installments": 2`, "\"installments\": {count}")
}

test "the first installment is the estimate, and the second is the balance" with scenarios {
  stdout = """
    Parcel,Class,Value,Taxable,General tax,Highway tax,Bill,Installment 1,Installment 2
    1 Main St,Residential,200000.00,175000.00,1692.25,710.50,2402.75,1150.00,1252.75
    2 Main St,Residential,156300.00,156300.00,1511.42,634.58,2146.00,1021.37,1124.63
    4 Ridge Rd,Farm,310000.00,186000.00,1798.62,755.16,2553.78,2000.00,553.78

    """
  expect run_on("bills", cold_spring, cold_spring_parcels) == CommandResult { stdout }
}

test "the balance is split evenly, and a blank estimate is zero" with scenarios {
  parcels = """
    parcel,estimate,class,value,exemptions
    1 Main St,575.01,Residential,200000,Homestead
    2 Main St,,Residential,156300,
    3 Main St, 0 ,Residential,98700,Homestead
    4 Ridge Rd, 610.50 ,Farm,310000,
    Chapel,,Residential,400000,Charitable
    """
  stdout = """
    Parcel,Class,Value,Taxable,General tax,Highway tax,Bill,Installment 1,Installment 2,Installment 3,Installment 4
    1 Main St,Residential,200000.00,175000.00,1482.25,623.00,2105.25,575.01,510.08,510.08,510.08
    2 Main St,Residential,156300.00,156300.00,1323.86,556.43,1880.29,0.00,626.77,626.76,626.76
    3 Main St,Residential,98700.00,73700.00,624.24,262.37,886.61,0.00,295.54,295.54,295.53
    4 Ridge Rd,Farm,310000.00,186000.00,1575.42,662.16,2237.58,610.50,542.36,542.36,542.36
    Chapel,Residential,400000.00,0.00,0.00,0.00,0.00,0.00,0.00,0.00,0.00

    """
  expect run_on("bills", in_installments(4), parcels) == CommandResult { stdout }
}

test "an estimate keeps its cents in a bill with districts and whole dollars" with scenarios {
  budget = in_installments(3)
    .replace(`"classes"`, `"round_to": "dollar", "districts": [{"name": "Village"}], "classes"`)
    .replace(`2100}`, `2100}, {"name": "Streetlights", "needs": 300, "district": "Village"}`)
  parcels = """
    parcel,class,value,exemptions,districts,estimate
    1 Main St,Residential,200000,Homestead,Village,801.25
    2 Main St,Residential,156300,,Village,799.99
    4 Ridge Rd,Farm,310000,,,0.01
    """
  stdout = """
    Parcel,Class,Area,Value,General taxable,General tax,Highway taxable,Highway tax,Streetlights taxable,Streetlights tax,Bill,Installment 1,Installment 2,Installment 3
    1 Main St,Residential,Village,200000.00,175000.00,1692.00,175000.00,931.00,175000.00,159.00,2782.00,801.25,990.38,990.37
    2 Main St,Residential,Village,156300.00,156300.00,1511.00,156300.00,832.00,156300.00,142.00,2485.00,799.99,842.51,842.50
    4 Ridge Rd,Farm,Town only,310000.00,186000.00,1799.00,186000.00,990.00,0.00,0.00,2789.00,0.01,1394.50,1394.49

    """
  expect run_on("bills --adopt 'Another snowplow'", budget, parcels) == CommandResult { stdout }
}

test "the report says nothing of estimates" with scenarios {
  stdout = """
    Cold Spring
    3 parcels worth $666,300.00, of which $517,300.00 is taxable.
    Rates are per $1,000 of taxable value, and charges are rounded to the cent.

    Fund      Rate      Needs     Raises  Surplus
    General   9.67  $5,000.00  $5,002.29    $2.29
    Highway   4.06  $2,100.00  $2,100.24    $0.24
    Total    13.73  $7,100.00  $7,102.53    $2.53

    Typical property  Parcel            Value      Taxable       Bill
    Residential       2 Main St   $156,300.00  $156,300.00  $2,146.00
    Farm              4 Ridge Rd  $310,000.00  $186,000.00  $2,553.78

    == Amendment: Another snowplow ==
    Fund        Needs  New rate  Change     Raises  Surplus
    Highway  +$650.00      5.32   +1.26  $2,752.04    $2.04
    Total    +$650.00     14.99   +1.26  $7,754.33    $4.33

    Typical property   New bill    Change
    Residential       $2,342.94  +$196.94
    Farm              $2,788.14  +$234.36

    """
  expect run_on("rates", cold_spring, cold_spring_parcels) == CommandResult { stdout }
}

test "if estimates is false, the column is ignored" with scenarios {
  budget = cold_spring.replace("true", "false")
  parcels = cold_spring_parcels.replace("1021.37", "not sent")
  stdout = """
    Parcel,Class,Value,Taxable,General tax,Highway tax,Bill,Installment 1,Installment 2
    1 Main St,Residential,200000.00,175000.00,1692.25,710.50,2402.75,1201.38,1201.37
    2 Main St,Residential,156300.00,156300.00,1511.42,634.58,2146.00,1073.00,1073.00
    4 Ridge Rd,Farm,310000.00,186000.00,1798.62,755.16,2553.78,1276.89,1276.89

    """
  expect run_on("bills", budget, parcels) == CommandResult { stdout }
}

test "an estimate above its bill makes no installment negative, and is warned of" with scenarios {
  parcels = """
    parcel,class,value,exemptions,estimate
    1 Main St,Residential,200000,Homestead,2402.75
    2 Main St,Residential,156300,,2146.01
    4 Ridge Rd,Farm,310000,,2553.77
    Chapel\u{1b},Residential,400000,Charitable,1800
    """
  stdout = """
    Parcel,Class,Value,Taxable,General tax,Highway tax,Bill,Installment 1,Installment 2,Installment 3
    1 Main St,Residential,200000.00,175000.00,1692.25,710.50,2402.75,2402.75,0.00,0.00
    2 Main St,Residential,156300.00,156300.00,1511.42,634.58,2146.00,2146.00,0.00,0.00
    4 Ridge Rd,Farm,310000.00,186000.00,1798.62,755.16,2553.78,2553.77,0.01,0.00
    Chapel\u{fffd},Residential,400000.00,0.00,0.00,0.00,0.00,0.00,0.00,0.00

    """
  stderr = """
    The estimate for 2 Main St is $0.01 above its bill, so its first installment is $2,146.00.
    The estimate for Chapel\u{fffd} is $1,800.00 above its bill, so its first installment is $0.00.

    """
  expect run_on("bills", in_installments(3), parcels) == CommandResult { stdout, stderr }
}

test "both commands refuse estimates with only one installment" with scenarios {
  budget = cold_spring.replace(`"installments": 2, `, "")
  message = `budget: "estimates" is true, but the budget has only one installment`
  expect run_on(each("rates", "bills"), budget, cold_spring_parcels) == refused(message)
}

test "both commands refuse a roll without the column" with scenarios {
  parcels = "parcel,class,value,exemptions\n1 Main St,Residential,200000,Homestead\n"
  expect run_on(each("rates", "bills"), cold_spring, parcels)
    == refused(`parcels: line 1: there's no column named "estimate"`)
}

test "both commands refuse an estimate that isn't an amount" with scenarios {
  message = `parcels: line 3: the estimate "-5" isn't dollars and cents from 0 to a trillion`
  expect run_on(each("rates", "bills"), cold_spring, cold_spring_parcels.replace("1021.37", "-5"))
    == refused(message)
}
