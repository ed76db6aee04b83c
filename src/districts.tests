// These tests run the real main on towns with districts, or with exemptions for only some funds.
import csv
import server/scenarios { CommandResult, run_command }
import ./main

fn in_town(budget: Str, parcels: Str, scene: fn()) {
  files: [(Str, [u8])] = [("budget", budget), ("parcels", parcels)]
  scenarios.run(main.main, autostart: false, files: files, scene)
}

fn expect_run(command: Str, budget: Str, parcels: Str, expected: CommandResult) {
  in_town(budget, parcels, () => { expect run_command("{command} budget parcels") == expected })
}

const birch_falls = """
  \{
    "town": "Birch Falls", "rate_decimals": 2, "installments": 2,
    "classes": [\{"name": "Residential"}, \{"name": "Farm", "assessed_percent": 60}],
    "districts": [\{"name": "Village"}, \{"name": "North Fire"}, \{"name": "South Fire"}],
    "exemptions": [
      \{"name": "Homestead", "amount": 25000},
      \{"name": "Veteran", "percent": 15, "funds": ["General", "Streetlights"]},
      \{"name": "Senior", "amount": 80000, "funds": ["school"]}
    ],
    "funds": [
      \{"name": "General", "needs": 6000},
      \{"name": "School", "needs": 14000},
      \{"name": "Streetlights", "needs": 450, "district": "Village"},
      \{"name": "North engine", "needs": 900, "district": "north fire"},
      \{"name": "South engine", "needs": 500, "district": "South Fire"}
    ],
    "amendments": [\{"name": "New hose", "changes": \{"North engine": 250}}]
  }
  """

const birch_falls_parcels = """
  parcel,class,value,exemptions,districts
  1 Main St,Residential,200000,Homestead;Veteran,North Fire;Village
  2 Main St,Residential,90000,Homestead;Senior, village ; north fire
  3 Main St,Residential,241800,,Village;North Fire
  4 Ridge Rd,Farm,500000,Veteran,South Fire
  5 Ridge Rd,Residential,156300,Homestead,South Fire
  6 Pond Rd,Residential,310000,Senior,North Fire
  7 Far Ln,Farm,120500,,
  """

const mill_brook = """
  \{
    "town": "Mill Brook", "rate_per": 100, "rate_decimals": 3, "round_to": "dollar",
    "classes": [\{"name": "Residential"}],
    "districts": [\{"name": "Water"}],
    "funds": [
      \{"name": "General", "needs": 3000},
      \{"name": "Water mains", "needs": 700, "ceiling": 0.2, "district": "Water"}
    ]
  }
  """

const mill_brook_parcels = """
  parcel,class,value,exemptions,districts
  A,Residential,100250,,Water
  B,Residential,200100,,Water
  C,Residential,300000,,
  """

test "the bills give each parcel's area, and its taxable value for each fund" with scenarios {
  stdout = """
    Parcel,Class,Area,Value,General taxable,General tax,School taxable,School tax,Streetlights taxable,Streetlights tax,North engine taxable,North engine tax,South engine taxable,South engine tax,Bill,Installment 1,Installment 2
    1 Main St,Residential,Village + North Fire,200000.00,145000.00,713.40,175000.00,2129.75,145000.00,145.00,175000.00,255.50,0.00,0.00,3243.65,1621.83,1621.82
    2 Main St,Residential,Village + North Fire,90000.00,65000.00,319.80,0.00,0.00,65000.00,65.00,65000.00,94.90,0.00,0.00,479.70,239.85,239.85
    3 Main St,Residential,Village + North Fire,241800.00,241800.00,1189.66,241800.00,2942.71,241800.00,241.80,241800.00,353.03,0.00,0.00,4727.20,2363.60,2363.60
    4 Ridge Rd,Farm,South Fire,500000.00,255000.00,1254.60,300000.00,3651.00,0.00,0.00,0.00,0.00,300000.00,348.00,5253.60,2626.80,2626.80
    5 Ridge Rd,Residential,South Fire,156300.00,131300.00,646.00,131300.00,1597.92,0.00,0.00,0.00,0.00,131300.00,152.31,2396.23,1198.12,1198.11
    6 Pond Rd,Residential,North Fire,310000.00,310000.00,1525.20,230000.00,2799.10,0.00,0.00,310000.00,452.60,0.00,0.00,4776.90,2388.45,2388.45
    7 Far Ln,Farm,Town only,120500.00,72300.00,355.72,72300.00,879.89,0.00,0.00,0.00,0.00,0.00,0.00,1235.61,617.81,617.80

    """
  expect_run("bills --adopt 'New hose'", birch_falls, birch_falls_parcels, CommandResult { stdout })
}

test "a budget with no districts ignores that column, and keeps one taxable value" with scenarios {
  budget = """
    \{
      "town": "Mill Brook", "rate_decimals": 2, "classes": [\{"name": "Residential"}],
      {each("", `"districts": [],`)} "funds": [\{"name": "General", "needs": 3000}]
    }
    """
  stdout = """
    Parcel,Class,Value,Taxable,General tax,Bill,Installment 1
    A,Residential,100250.00,100250.00,501.25,501.25,501.25
    B,Residential,200100.00,200100.00,1000.50,1000.50,1000.50
    C,Residential,300000.00,300000.00,1500.00,1500.00,1500.00

    """
  expect_run("bills", budget, mill_brook_parcels, CommandResult { stdout })
}

test "no name runs as a formula in a row whose area has several districts" with scenarios {
  (name, column) = each(("1 Main St", 0), ("Residential", 1), ("Village", 2))
  parcels = birch_falls_parcels.replace("village", "Village").replace(name, "=A1")
  in_town(birch_falls.replace(name, "=A1"), parcels, () => {
    rows = csv.rows(run_command("bills budget parcels").stdout, ',')
    expect rows[1][column].starts_with("'=A1")
  })
}

fn refused(message: Str) -> CommandResult {
  CommandResult { exit_code: 2, stderr: "taxrate: parcels: {message}\n" }
}

test "a fund that nobody would pay is refused by name" with scenarios {
  well = `"exemptions": [{"name": "Own well", "percent": 100, "funds": ["Water mains"]}]`
  budget = mill_brook.replace(`"funds"`, "{well}, \"funds\"").replace("700", each("700", "0"))
  parcels = """
    parcel,class,value,exemptions,districts
    A,Residential,100250,Own well,Water
    C,Residential,300000,,
    """
  expected = refused(`no parcel has any taxable value for fund "Water mains"`)
  expect_run(each("rates", "bills"), budget, parcels, expected)
}

test "an unknown district is refused" with scenarios {
  unknown = mill_brook_parcels.replace("200100,,Water", "200100,,Water;Sewer")
  expect_run(
    "bills",
    mill_brook,
    unknown,
    refused(`line 3: the budget has no district named "Sewer"`),
  )
}

test "a roll without the districts column is refused" with scenarios {
  parcels = "parcel,class,value,exemptions\nA,Residential,100250,\n"
  expect_run("rates", mill_brook, parcels, refused(`line 1: there's no column named "districts"`))
}
