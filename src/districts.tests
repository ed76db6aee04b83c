// These tests run the real main on towns with districts, or with exemptions for only some funds.
import csv
import server/scenarios { CommandResult, run_command }
import ./harness { in_town, refused, run_on }

const birch_falls = """
  \{
    "town": "Birch Falls", "rate_decimals": 2, "installments": 2,
    "classes": [\{"name": "Residential"}, \{"name": "Farm", "assessed_percent": 60}],
    "districts": [\{"name": "Village"}, \{"name": "North Fire"}, \{"name": "South Fire"}],
    "exemptions": [
      \{"name": "Homestead", "amount": 25000},
      \{"name": "Veteran", "percent": 15, "funds": ["General", "Streetlights"]},
      \{"name": "Senior", "amount": 80000, "funds": ["school"]}
    ],
    "funds": [
      \{"name": "General", "needs": 6000},
      \{"name": "School", "needs": 14000},
      \{"name": "Streetlights", "needs": 450, "district": "Village"},
      \{"name": "North engine", "needs": 900, "district": "north fire"},
      \{"name": "South engine", "needs": 500, "district": "South Fire"}
    ],
    "amendments": [\{"name": "New hose", "changes": \{"North engine": 250}}]
  }
  """

const birch_falls_parcels = """
  parcel,class,value,exemptions,districts
  1 Main St,Residential,200000,Homestead;Veteran,North Fire;Village
  2 Main St,Residential,90000,Homestead;Senior, village ; north fire
  3 Main St,Residential,241800,,Village;North Fire
  4 Ridge Rd,Farm,500000,Veteran,South Fire
  5 Ridge Rd,Residential,156300,Homestead,South Fire
  6 Pond Rd,Residential,310000,Senior,North Fire
  7 Far Ln,Farm,120500,,
  """

const mill_brook = """
  \{
    "town": "Mill Brook", "rate_per": 100, "rate_decimals": 3, "round_to": "dollar",
    "classes": [\{"name": "Residential"}],
    "districts": [\{"name": "Water"}],
    "funds": [
      \{"name": "General", "needs": 3000},
      \{"name": "Water mains", "needs": 700, "ceiling": 0.2, "district": "Water"}
    ]
  }
  """

const mill_brook_parcels = """
  parcel,class,value,exemptions,districts
  A,Residential,100250,,Water
  B,Residential,200100,,Water
  C,Residential,300000,,
  """

test "the report gives who pays each fund, and each area's rate and typical bills" with scenarios {
  stdout = """
    Birch Falls
    7 parcels worth $1,618,600.00.
    Rates are per $1,000 of taxable value, and charges are rounded to the cent.

    Fund          Paid by           Taxable   Rate       Needs      Raises  Surplus
    General       Town        $1,220,400.00   4.92   $6,000.00   $6,004.38    $4.38
    School        Town        $1,150,400.00  12.17  $14,000.00  $14,000.37    $0.37
    Streetlights  Village       $451,800.00   1.00     $450.00     $451.80    $1.80
    North engine  North Fire    $791,800.00   1.14     $900.00     $902.65    $2.65
    South engine  South Fire    $431,300.00   1.16     $500.00     $500.31    $0.31
    Total                                           $21,850.00  $21,859.51    $9.51

    Area                  Parcels   Rate
    Town only                   1  17.09
    North Fire                  1  18.23
    South Fire                  2  18.25
    Village + North Fire        3  19.23

    Typical property  Area                  Parcel            Value       Bill
    Farm              Town only             7 Far Ln    $120,500.00  $1,235.61
    Residential       North Fire            6 Pond Rd   $310,000.00  $4,677.70
    Residential       South Fire            5 Ridge Rd  $156,300.00  $2,396.23
    Farm              South Fire            4 Ridge Rd  $500,000.00  $5,253.60
    Residential       Village + North Fire  1 Main St   $200,000.00  $3,187.65

    == Amendment: New hose ==
    Fund             Needs  New rate  Change      Raises  Surplus
    North engine  +$250.00      1.46   +0.32   $1,156.03    $6.03
    Total         +$250.00                    $22,112.89   $12.89

    Area                  New rate  Change
    Town only                17.09    0.00
    North Fire               18.55   +0.32
    South Fire               18.25    0.00
    Village + North Fire     19.55   +0.32

    Typical property  Area                   New bill   Change
    Farm              Town only             $1,235.61    $0.00
    Residential       North Fire            $4,776.90  +$99.20
    Residential       South Fire            $2,396.23    $0.00
    Farm              South Fire            $5,253.60    $0.00
    Residential       Village + North Fire  $3,243.65  +$56.00

    """
  expect run_on("rates", birch_falls, birch_falls_parcels) == CommandResult { stdout }
}

// B would be the typical parcel at the amended rates.
test "an amendment shows the same typical parcels, even if the median would move" with scenarios {
  budget = """
    \{
      "town": "Elm Corner", "rate_decimals": 2, "classes": [\{"name": "Residential"}],
      "exemptions": [\{"name": "Senior", "percent": 50, "funds": ["School"]}],
      "funds": [\{"name": "General", "needs": 1000}, \{"name": "School", "needs": 4000}],
      "amendments": [\{"name": "New town hall", "changes": \{"General": 9000}}]
    }
    """
  parcels = """
    parcel,class,value,exemptions
    A,Residential,200000,Senior
    B,Residential,160000,
    C,Residential,140000,
    """
  stdout = """
    Elm Corner
    3 parcels worth $500,000.00.
    Rates are per $1,000 of taxable value, and charges are rounded to the cent.

    Fund     Paid by      Taxable   Rate      Needs     Raises  Surplus
    General  Town     $500,000.00   2.00  $1,000.00  $1,000.00    $0.00
    School   Town     $400,000.00  10.00  $4,000.00  $4,000.00    $0.00
    Total                                 $5,000.00  $5,000.00    $0.00

    Area       Parcels   Rate
    Town only        3  12.00

    Typical property  Area       Parcel        Value       Bill
    Residential       Town only  C       $140,000.00  $1,680.00

    == Amendment: New town hall ==
    Fund          Needs  New rate  Change      Raises  Surplus
    General  +$9,000.00     20.00  +18.00  $10,000.00    $0.00
    Total    +$9,000.00                    $14,000.00    $0.00

    Area       New rate  Change
    Town only     30.00  +18.00

    Typical property  Area        New bill      Change
    Residential       Town only  $4,200.00  +$2,520.00

    """
  expect run_on("rates", budget, parcels) == CommandResult { stdout }
}

test "a district's fund can be held back by its ceiling, and cut from the floor" with scenarios {
  stdout = """
    Mill Brook
    3 parcels worth $600,350.00.
    Rates are per $100 of taxable value, and charges are rounded to the dollar.

    Fund         Paid by      Taxable   Rate      Needs     Raises  Surplus
    General      Town     $600,350.00  0.500  $3,000.00  $3,002.00    $2.00
    Water mains  Water    $300,350.00  0.200    $700.00    $601.00  -$99.00
    Total                                     $3,700.00  $3,603.00  -$97.00
    Water mains is $99.00 short: it needs a rate of 0.233, and its ceiling allows 0.200.

    Area       Parcels   Rate
    Town only        1  0.500
    Water            2  0.700

    Typical property  Area       Parcel        Value       Bill
    Residential       Town only  C       $300,000.00  $1,500.00
    Residential       Water      A       $100,250.00    $702.00

    == Amendment: Water mains -$200.00 ==
    Fund            Needs  New rate  Change     Raises  Surplus
    Water mains  -$200.00     0.167  -0.033    $501.00    $1.00
    Total        -$200.00                    $3,503.00    $3.00

    Area       New rate  Change
    Town only     0.500   0.000
    Water         0.667  -0.033

    Typical property  Area        New bill   Change
    Residential       Town only  $1,500.00    $0.00
    Residential       Water        $668.00  -$34.00

    """
  expected = CommandResult { exit_code: 1, stdout }
  expect run_on("rates --add 'Water mains=-200'", mill_brook, mill_brook_parcels) == expected
}

test "a report by area can show an adopted amendment, a proposed one and the floor's"
    with scenarios {
  budget = """
    \{
      "town": "Alder", "rate_decimals": 2, "classes": [\{"name": "Home"}],
      "districts": [\{"name": "Village"}],
      "funds": [
        \{"name": "General", "needs": 1000},
        \{"name": "Lights", "needs": 150, "district": "Village"}
      ],
      "amendments": [
        \{"name": "Clerk", "changes": \{"General": 200}},
        \{"name": "Lamps", "changes": \{"Lights": 30}}
      ]
    }
    """
  parcels = """
    parcel,class,value,exemptions,districts
    1 Oak,Home,25000,,
    2 Oak,Home,100000,,Village
    3 Oak,Home,25000,,
    4 Oak,Home,50000,,Village
    """
  stdout = """
    Alder
    4 parcels worth $200,000.00.
    Rates are per $1,000 of taxable value, and charges are rounded to the cent.
    Adopted: Clerk

    Fund     Paid by      Taxable  Rate      Needs     Raises  Surplus
    General  Town     $200,000.00  6.00  $1,200.00  $1,200.00    $0.00
    Lights   Village  $150,000.00  1.00    $150.00    $150.00    $0.00
    Total                                $1,350.00  $1,350.00    $0.00

    Area       Parcels  Rate
    Town only        2  6.00
    Village          2  7.00

    Typical property  Area       Parcel       Value     Bill
    Home              Town only  1 Oak   $25,000.00  $150.00
    Home              Village    4 Oak   $50,000.00  $350.00

    == Amendment: Lamps ==
    Fund      Needs  New rate  Change     Raises  Surplus
    Lights  +$30.00      1.20   +0.20    $180.00    $0.00
    Total   +$30.00                    $1,380.00    $0.00

    Area       New rate  Change
    Town only      6.00    0.00
    Village        7.20   +0.20

    Typical property  Area       New bill   Change
    Home              Town only   $150.00    $0.00
    Home              Village     $360.00  +$10.00

    == Amendment: General +$150.00, General -$50.00 ==
    Fund        Needs  New rate  Change     Raises  Surplus
    General  +$100.00      6.50   +0.50  $1,300.00    $0.00
    Total    +$100.00                    $1,450.00    $0.00

    Area       New rate  Change
    Town only      6.50   +0.50
    Village        7.50   +0.50

    Typical property  Area       New bill   Change
    Home              Town only   $162.50  +$12.50
    Home              Village     $375.00  +$25.00

    == All the amendments together ==
    Fund        Needs  New rate  Change     Raises  Surplus
    General  +$100.00      6.50   +0.50  $1,300.00    $0.00
    Lights    +$30.00      1.20   +0.20    $180.00    $0.00
    Total    +$130.00                    $1,480.00    $0.00

    Area       New rate  Change
    Town only      6.50   +0.50
    Village        7.70   +0.70

    Typical property  Area       New bill   Change
    Home              Town only   $162.50  +$12.50
    Home              Village     $385.00  +$35.00

    """
  expect run_on("rates --adopt clerk --add General=150 --add general=-50", budget, parcels)
    == CommandResult { stdout }
}

test "the bills give each parcel's area, and its taxable value for each fund" with scenarios {
  stdout = """
    Parcel,Class,Area,Value,General taxable,General tax,School taxable,School tax,Streetlights taxable,Streetlights tax,North engine taxable,North engine tax,South engine taxable,South engine tax,Bill,Installment 1,Installment 2
    1 Main St,Residential,Village + North Fire,200000.00,145000.00,713.40,175000.00,2129.75,145000.00,145.00,175000.00,255.50,0.00,0.00,3243.65,1621.83,1621.82
    2 Main St,Residential,Village + North Fire,90000.00,65000.00,319.80,0.00,0.00,65000.00,65.00,65000.00,94.90,0.00,0.00,479.70,239.85,239.85
    3 Main St,Residential,Village + North Fire,241800.00,241800.00,1189.66,241800.00,2942.71,241800.00,241.80,241800.00,353.03,0.00,0.00,4727.20,2363.60,2363.60
    4 Ridge Rd,Farm,South Fire,500000.00,255000.00,1254.60,300000.00,3651.00,0.00,0.00,0.00,0.00,300000.00,348.00,5253.60,2626.80,2626.80
    5 Ridge Rd,Residential,South Fire,156300.00,131300.00,646.00,131300.00,1597.92,0.00,0.00,0.00,0.00,131300.00,152.31,2396.23,1198.12,1198.11
    6 Pond Rd,Residential,North Fire,310000.00,310000.00,1525.20,230000.00,2799.10,0.00,0.00,310000.00,452.60,0.00,0.00,4776.90,2388.45,2388.45
    7 Far Ln,Farm,Town only,120500.00,72300.00,355.72,72300.00,879.89,0.00,0.00,0.00,0.00,0.00,0.00,1235.61,617.81,617.80

    """
  expect run_on("bills --adopt 'New hose'", birch_falls, birch_falls_parcels)
    == CommandResult { stdout }
}

test "a budget with no districts ignores that column, and keeps one taxable value" with scenarios {
  (districts, stderr) = each<(Str, Text)>(
    ("", "The roll's districts column is ignored, since the budget has no \"districts\".\n"),
    (`"districts": [],`, ""),
  )
  budget = """
    \{
      "town": "Mill Brook", "rate_decimals": 2, "classes": [\{"name": "Residential"}],
      {districts} "funds": [\{"name": "General", "needs": 3000}]
    }
    """
  stdout = """
    Parcel,Class,Value,Taxable,General tax,Bill,Installment 1
    A,Residential,100250.00,100250.00,501.25,501.25,501.25
    B,Residential,200100.00,200100.00,1000.50,1000.50,1000.50
    C,Residential,300000.00,300000.00,1500.00,1500.00,1500.00

    """
  expect run_on("bills", budget, mill_brook_parcels) == CommandResult { stdout, stderr }
}

test "no name runs as a formula in a row whose area has several districts" with scenarios {
  (name, column) = each(("1 Main St", 0), ("Residential", 1), ("Village", 2))
  parcels = birch_falls_parcels.replace("village", "Village").replace(name, "=A1")
  in_town(birch_falls.replace(name, "=A1"), parcels, () => {
    rows = csv.rows(run_command("bills budget parcels").stdout, ',')
    expect rows[1][column].starts_with("'=A1")
  })
}

test "a district's name can't send control codes to the terminal" with scenarios {
  parcels = birch_falls_parcels.replace("North Fire", "N\u{1b}[2J").replace("north fire", "")
  budget = birch_falls.replace("north fire", "North Fire").replace("North Fire", `N\u001b[2J`)
  in_town(budget, parcels, () => {
    run = run_command("{each("rates", "bills")} budget parcels")
    expect run.exit_code == 0 and not run.stdout.contains("\u{1b}")
  })
}

test "a fund that nobody would pay is refused by name" with scenarios {
  well = `"exemptions": [{"name": "Own well", "percent": 100, "funds": ["Water mains"]}]`
  budget = mill_brook.replace(`"funds"`, "{well}, \"funds\"").replace("700", each("700", "0"))
  parcels = """
    parcel,class,value,exemptions,districts
    A,Residential,100250,Own well,Water
    C,Residential,300000,,
    """
  expected = refused(`parcels: no parcel has any taxable value for fund "Water mains"`)
  expect run_on(each("rates", "bills"), budget, parcels) == expected
}

test "an unknown district is refused" with scenarios {
  unknown = mill_brook_parcels.replace("200100,,Water", "200100,,Water;Sewer")
  expect run_on("bills", mill_brook, unknown)
    == refused(`parcels: line 3: the budget has no district named "Sewer"`)
}

test "a roll without the districts column is refused" with scenarios {
  parcels = "parcel,class,value,exemptions\nA,Residential,100250,\n"
  expect run_on("rates", mill_brook, parcels)
    == refused(`parcels: line 1: there's no column named "districts"`)
}
