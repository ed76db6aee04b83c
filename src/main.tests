// These tests run the real main. Most are set in Elm Hill, which is small enough to check by hand.
// Its taxable values are $80,000, $130,000, $0 and $40,500.
import random
import server/scenarios { CommandResult, run_command, start_command, write_file }
import ./alder { alder, alder_with }
import ./harness { header, in_town, refused, run_on }
import ./model { Account, Lot, Motion, Question, Questions, Scope, Split, Town }

const elm_hill = """
  \{
    "town": "Elm Hill", "rate_decimals": 2, "installments": 2,
    "classes": [\{"name": "Home"}, \{"name": "Farm", "assessed_percent": 50}, \{"name": "Shop"}],
    "exemptions": [\{"name": "Homestead", "amount": 20000}, \{"name": "Charity", "percent": 100}],
    "funds": [\{"name": "General", "needs": 2500}, \{"name": "Roads", "needs": 1000, "ceiling": 5}]
  }
  """

const elm_hill_parcels = """
  parcel,class,value,exemptions
  1 Elm,Home,100000,Homestead
  2 Elm,Home,130000,
  3 Elm,Home,90000,Charity
  Hill Farm,Farm,81000,
  """

test "the report gives each fund's rate and surplus, and the typical bills" with scenarios {
  in_town(elm_hill, elm_hill_parcels, () => {
    expect run_command("rates budget parcels") == CommandResult {
      stdout: """
        Elm Hill
        4 parcels worth $401,000.00, of which $250,500.00 is taxable.
        Rates are per $1,000 of taxable value, and charges are rounded to the cent.

        Fund      Rate      Needs     Raises  Surplus
        General   9.99  $2,500.00  $2,502.50    $2.50
        Roads     4.00  $1,000.00  $1,002.00    $2.00
        Total    13.99  $3,500.00  $3,504.50    $4.50

        Typical property  Parcel           Value     Taxable       Bill
        Home              1 Elm      $100,000.00  $80,000.00  $1,119.20
        Farm              Hill Farm   $81,000.00  $40,500.00    $566.60

        """,
    }
  })
}

test "a fund that's held back by its ceiling is reported, with exit code 1" with scenarios {
  in_town(elm_hill, elm_hill_parcels, () => {
    write_file("budget", elm_hill.replace(`"ceiling": 5`, `"ceiling": 3.999`))
    run = run_command("rates budget parcels")
    expect run.exit_code == 1
    expect run.stdout.contains(
      "Roads is $0.50 short: it needs a rate of 4.00, and its ceiling allows 3.99.\n"
    )
  })
}

test "the bills have a column for each fund and each installment" with scenarios {
  in_town(elm_hill, elm_hill_parcels, () => {
    expect run_command("bills budget parcels") == CommandResult {
      stdout: """
        Parcel,Class,Value,Taxable,General tax,Roads tax,Bill,Installment 1,Installment 2
        1 Elm,Home,100000.00,80000.00,799.20,320.00,1119.20,559.60,559.60
        2 Elm,Home,130000.00,130000.00,1298.70,520.00,1818.70,909.35,909.35
        3 Elm,Home,90000.00,0.00,0.00,0.00,0.00,0.00,0.00
        Hill Farm,Farm,81000.00,40500.00,404.60,162.00,566.60,283.30,283.30

        """,
    }
  })
}

test "bills that leave a fund short come with a warning" with scenarios {
  in_town(elm_hill, elm_hill_parcels, () => {
    write_file("budget", elm_hill.replace(`"ceiling": 5`, `"ceiling": 3`))
    run = run_command("bills budget parcels")
    expect run.exit_code == 1 and run.stdout.lines().size == 5
    expect run.stderr
      == "Roads is $248.50 short: it needs a rate of 4.00, and its ceiling allows 3.00.\n"
  })
}

test "a spreadsheet's export is billed, with its blank rows and its own columns" with scenarios {
  budget = """
    \{
      "town": "Alder", "rate_decimals": 2, "installments": 3,
      "classes": [\{"name": "Home"}, \{"name": "Farm", "assessed_percent": 50}],
      "exemptions": [\{"name": "Homestead", "amount": 25000}, \{"name": "Veteran", "percent": 10}],
      "funds": [\{"name": "General", "needs": 1000}]
    }
    """
  parcels = "\u{feff},,,,\r\nOwner, Value ,PARCEL,Class,Exemptions\r\n"
    + "Ann,\"$200,000\",1 Oak,home,Homestead; veteran\r\n,,,,\r\n"
    + "Bo,90000.0100, 2 Oak ,Farm,\r\nCy,20000,3 Oak,Home,Homestead\r\n"
  stdout = """
    Parcel,Class,Value,Taxable,General tax,Bill,Installment 1,Installment 2,Installment 3
    1 Oak,Home,200000.00,155000.00,775.00,775.00,258.34,258.33,258.33
    2 Oak,Farm,90000.01,45000.01,225.00,225.00,75.00,75.00,75.00
    3 Oak,Home,20000.00,0.00,0.00,0.00,0.00,0.00,0.00

    """
  expect run_on("bills", budget, parcels) == CommandResult { stdout }
}

// Dividing the need by the taxable value would give 1.10.
test "bills in whole dollars may pay for a fund at a lower rate" with scenarios {
  budget = alder_with(`"round_to": "dollar"`).replace("1000", "44")
  parcels = """
    parcel,class,value,exemptions
    1 Oak,Home,10000,
    2 Oak,Home,10000,
    3 Oak,Home,10000,
    4 Oak,Home,10000,
    """
  stdout = """
    Alder
    4 parcels worth $40,000.00, of which $40,000.00 is taxable.
    Rates are per $1,000 of taxable value, and charges are rounded to the dollar.

    Fund     Rate   Needs  Raises  Surplus
    General  1.05  $44.00  $44.00    $0.00
    Total    1.05  $44.00  $44.00    $0.00

    Typical property  Parcel       Value     Taxable    Bill
    Home              2 Oak   $10,000.00  $10,000.00  $11.00

    """
  expect run_on("rates", budget, parcels) == CommandResult { stdout }
}

// The owner has accepted this, as NOTES.md records.
test "an exemption can push the rates up a step, and with them its own parcel's bill"
    with scenarios {
  in_town(elm_hill, elm_hill_parcels, () => {
    write_file("budget", elm_hill.replace("20000", "1").replace(`, "ceiling": 5`, ""))
    write_file("parcels", "parcel,class,value,exemptions\n1,Home,100000,")
    expect run_command("bills budget parcels").stdout.contains(",2500.00,1000.00,3500.00,")
    write_file("parcels", "parcel,class,value,exemptions\n1,Home,100000,Homestead")
    expect run_command("bills budget parcels").stdout.contains(",2500.97,1000.99,3501.96,")
  })
}

test "a parcel's name can't run as a formula in a spreadsheet" with scenarios {
  in_town(elm_hill, elm_hill_parcels, () => {
    write_file("parcels", elm_hill_parcels.replace("1 Elm", "=1+1"))
    expect run_command("bills budget parcels").stdout.contains("'=1+1")
  })
}

test "a mistake is reported with its file" with scenarios {
  in_town(elm_hill, elm_hill_parcels, () => {
    expect run_command("rates budget lost") == refused("lost: no such file or folder")
    write_file("parcels", elm_hill_parcels.replace("Charity", "Church"))
    expect run_command("rates budget parcels")
      == refused(`parcels: line 4: the budget has no exemption named "Church"`)
    write_file("budget", elm_hill.replace("Roads", "General"))
    expect run_command("rates budget parcels") == refused(`budget: fund "General" is listed twice`)
  })
}

test "a value whose point may separate thousands is refused, with its line" with scenarios {
  message = `parcels: line 4: the value "250.000" isn't dollars and cents from 0 to a trillion`
  expect run_on("rates", alder, "{header}1 Oak,Home,100000,\n\n2 Oak,Home,250.000,\n")
    == refused(message)
}

test "a name can't send control codes to the terminal" with scenarios {
  in_town(elm_hill, elm_hill_parcels, () => {
    write_file("budget", elm_hill.replace("Elm Hill", `\u001b[2J`).replace("General", `\u001b[2J`))
    run = run_command("{each("rates", "bills")} budget parcels")
    expect run.exit_code == 0 and not run.stdout.contains("\u{1b}")
  })
}

test "a reader that goes away ends the tool with 141" with scenarios {
  in_town(elm_hill, elm_hill_parcels, () => {
    process = start_command("rates budget parcels")
    process.close_output()
    expect process.wait_for_exit(1m) == 141
  })
}

// Each is a name, a fund and an amount.
fn propose(amendments: [(Str, Str, Int)]) {
  entries = amendments.map(
    ((name, fund, amount)) => "\{\"name\": \"{name}\", \"changes\": \{\"{fund}\": {amount}}}"
  )
  write_file(
    "budget",
    elm_hill.replace(`"funds"`, "\"amendments\": [{entries.join(",")}], \"funds\""),
  )
}

// What the report says after its first amendment's "== ".
fn amendments_in(run: CommandResult) -> Text { run.stdout.cut_text("== ").1 else "" }

test "each amendment is shown alone, and then all of them together" with scenarios {
  in_town(elm_hill, elm_hill_parcels, () => {
    propose([("Snowplow", "Roads", 300), ("No fireworks", "General", -100)])
    run = run_command("rates budget parcels")
    expect run.exit_code == 0  // The shortfall is only in a proposal.
    expect amendments_in(run) == """
      Amendment: Snowplow ==
      Fund      Needs  New rate  Change     Raises  Surplus
      Roads  +$300.00      5.00   +1.00  $1,252.50  -$47.50
      Total  +$300.00     14.99   +1.00  $3,755.00  -$45.00
      Roads is $47.50 short: it needs a rate of 5.19, and its ceiling allows 5.00.

      Typical property   New bill   Change
      Home              $1,199.20  +$80.00
      Farm                $607.10  +$40.50

      == Amendment: No fireworks ==
      Fund        Needs  New rate  Change     Raises  Surplus
      General  -$100.00      9.59   -0.40  $2,402.30    $2.30
      Total    -$100.00     13.59   -0.40  $3,404.30    $4.30

      Typical property   New bill   Change
      Home              $1,087.20  -$32.00
      Farm                $550.40  -$16.20

      == All the amendments together ==
      Fund        Needs  New rate  Change     Raises  Surplus
      General  -$100.00      9.59   -0.40  $2,402.30    $2.30
      Roads    +$300.00      5.00   +1.00  $1,252.50  -$47.50
      Total    +$200.00     14.59   +0.60  $3,654.80  -$45.20
      Roads is $47.50 short: it needs a rate of 5.19, and its ceiling allows 5.00.

      Typical property   New bill   Change
      Home              $1,167.20  +$48.00
      Farm                $590.90  +$24.30

      """
  })
}

test "rival cuts that can't both be made are still shown one at a time" with scenarios {
  in_town(elm_hill, elm_hill_parcels, () => {
    propose([("Deep cut", "Roads", -800), ("Small cut", "Roads", -300)])
    run = run_command("rates budget parcels")
    expect run.exit_code == 0 and run.stdout.count("New rate") == 2
    expect run.stdout.ends_with(
      "together ==\nThat isn't possible: Roads would need -$100.00, which isn't from 0 to a trillion.\n"
    )
  })
}

test "a report can show a shortfall that's only proposed, and cuts that can't all be made"
    with scenarios {
  budget = """
    \{
      "town": "Alder", "rate_decimals": 2, "classes": [\{"name": "Home"}],
      "funds": [\{"name": "General", "needs": 1000}, \{"name": "Roads", "needs": 600, "ceiling": 4}],
      "amendments": [
        \{"name": "Plow", "changes": \{"Roads": 300}},
        \{"name": "Deep cut", "changes": \{"General": -800}},
        \{"name": "Small cut", "changes": \{"General": -300}}
      ]
    }
    """
  parcels = """
    parcel,class,value,exemptions
    1 Oak,Home,50000,
    2 Oak,Home,100000,
    3 Oak,Home,50000,
    """
  stdout = """
    Alder
    3 parcels worth $200,000.00, of which $200,000.00 is taxable.
    Rates are per $1,000 of taxable value, and charges are rounded to the cent.

    Fund     Rate      Needs     Raises  Surplus
    General  5.00  $1,000.00  $1,000.00    $0.00
    Roads    3.00    $600.00    $600.00    $0.00
    Total    8.00  $1,600.00  $1,600.00    $0.00

    Typical property  Parcel       Value     Taxable     Bill
    Home              3 Oak   $50,000.00  $50,000.00  $400.00

    == Amendment: Plow ==
    Fund      Needs  New rate  Change     Raises   Surplus
    Roads  +$300.00      4.00   +1.00    $800.00  -$100.00
    Total  +$300.00      9.00   +1.00  $1,800.00  -$100.00
    Roads is $100.00 short: it needs a rate of 4.50, and its ceiling allows 4.00.

    Typical property  New bill   Change
    Home               $450.00  +$50.00

    == Amendment: Deep cut ==
    Fund        Needs  New rate  Change   Raises  Surplus
    General  -$800.00      1.00   -4.00  $200.00    $0.00
    Total    -$800.00      4.00   -4.00  $800.00    $0.00

    Typical property  New bill    Change
    Home               $200.00  -$200.00

    == Amendment: Small cut ==
    Fund        Needs  New rate  Change     Raises  Surplus
    General  -$300.00      3.50   -1.50    $700.00    $0.00
    Total    -$300.00      6.50   -1.50  $1,300.00    $0.00

    Typical property  New bill   Change
    Home               $325.00  -$75.00

    == All the amendments together ==
    That isn't possible: General would need -$100.00, which isn't from 0 to a trillion.

    """
  expect run_on("rates", budget, parcels) == CommandResult { stdout }
}

test "adopting an amendment brings the rates and bills that were shown for it" with scenarios {
  in_town(elm_hill, elm_hill_parcels, () => {
    propose([("Snowplow", "Roads", 300), ("No fireworks", "General", -100)])
    run = run_command("rates budget parcels --adopt snowplow --adopt Snowplow")
    expect run.exit_code == 1
    expect run.stdout.contains("cent.\nAdopted: Snowplow\n\n")
    expect run.stdout.contains("Total    14.99  $3,800.00  $3,755.00  -$45.00\n")
    expect amendments_in(run).starts_with("Amendment: No fireworks")
      and run.stdout.count("== ") == 1

    bills = run_command("bills budget parcels --adopt Snowplow --adopt 'No fireworks'")
    expect bills.stdout.contains(
      "1 Elm,Home,100000.00,80000.00,767.20,400.00,1167.20,583.60,583.60\n"
    )
  })
}

test "what can't be adopted is refused" with scenarios {
  in_town(elm_hill, elm_hill_parcels, () => {
    propose([("A", "Roads", -800), ("B", "Roads", -300)])
    expect run_command("bills budget parcels --adopt C")
      == refused(`--adopt: the budget has no amendment named "C"`)
    expect run_command("bills budget parcels --adopt A --adopt B")
      == refused("--adopt: Roads would need -$100.00, which isn't from 0 to a trillion")
  })
}

test "a question from the floor is answered as an amendment is" with scenarios {
  in_town(elm_hill, elm_hill_parcels, () => {
    asked = run_command("rates budget parcels --add 'roads=+$1,000' --add Roads=-700")
    propose([("Roads +$1,000.00, Roads -$700.00", "Roads", 300)])
    expect asked.exit_code == 0 and asked == run_command("rates budget parcels")
  })
}

test "a question that makes no sense is refused" with scenarios {
  in_town(elm_hill, elm_hill_parcels, () => {
    word = each("Roads", "Roads=", "Roads=plow", "Roads=--5")
    expect run_command("rates budget parcels --add {word}")
      == refused("--add: \"{word}\" isn't a fund and dollars, as in Highway=85000")
    expect run_command("rates budget parcels --add Parks=5")
      == refused(`--add: the budget has no fund named "Parks"`)
    expect run_command("rates budget parcels --add Roads=-1001")
      == refused("--add: Roads would need -$1.00, which isn't from 0 to a trillion")
  })
}

fn without_padding(report: Str) -> Text {
  report.split('\n').map(line => line.words().list().join(" ")).join("\n")
}

// Compares all that both commands print, and their exit codes.
fn expect_as_modeled(town: Town, questions: [Question]) {
  in_town(town.budget_file(), town.parcels_file(), () => {
    run = run_command("rates budget parcels{town.options(questions)}")
    expect CommandResult { ..run, stdout: without_padding(run.stdout) }
      == town.rates_command(questions)
    expect run_command("bills budget parcels{town.options()}") == town.bills_command()
  })
}

test "both commands match a model that tries every rate" (town: Town, questions: Questions)
    with scenarios {
  expect_as_modeled(Town { ..town, split: Split {}, has_estimates: false }, questions)
}

test "they match it with districts and limited exemptions" (town: Town, questions: Questions)
    with scenarios {
  expect_as_modeled(Town { ..town, has_estimates: false }, questions)
}

test "they match it with estimates" (town: Town, is_plain: Bool, questions: Questions)
    with scenarios {
  split = if is_plain { Split {} } else { town.split }
  expect_as_modeled(Town { ..town, split, has_estimates: true }, questions)
}

// Generated towns seldom have several parcels in each of many areas.
test "they match it in a town with every area" (seed: u32, split: Split) with scenarios {
  var rng = random.new(seed)
  lots = List.filled_by(40, _ => Lot {
    value: rng.below(8) * 20_00,  // With so few values, there are ties.
    is_farm: rng.below(4) == 0,
    has_homestead: rng.below(2) == 0,
    is_veteran: rng.below(2) == 0,
    is_in: [rng.below(2) == 0, rng.below(2) == 0, rng.below(2) == 0],
  })

  town = Town {
    is_per_100: false,
    decimals: 0,
    rounds_to_dollar: rng.below(2) == 0,
    installments: 2,
    lots,
    accounts: [
      Account { need: 20_00, ceiling: none },
      Account { need: 3_00, ceiling: none },
      Account { need: 11_00, ceiling: 10_00 },
    ],
    motions: [Motion { needs: [1_00, 20_00, none], has_passed: rng.below(2) == 0 }],
    split: Split { ..split, district_count: 3 },
  }

  expect_as_modeled(town, [])

  // Some of these estimates are above their bills, and some below.
  estimated = lots.map(lot => Lot { ..lot, estimate: rng.below(1_50) })
  expect_as_modeled(Town { ..town, lots: estimated, installments: 4, has_estimates: true }, [])
}

// Generated towns seldom have all of this at once. F1 is held back under A0, the cuts to F0 in
// A1 and A2 can't both be made without A0, and the last questions are possible after A0 alone.
test "they match it for every outcome of a busy hearing" with scenarios {
  home = Lot { value: 210_37, is_farm: false, has_homestead: true, is_veteran: false }
  farm = Lot {
    value: 299_99,
    is_farm: true,
    has_homestead: false,
    is_veteran: true,
    is_in: [true, false, true],
  }

  town = Town {
    is_per_100: false,
    decimals: 1,
    rounds_to_dollar: each(false, true),
    installments: 4,
    lots: [home, farm, Lot { ..home, value: 20_00 }, Lot { ..farm, value: 77_01 }],
    accounts: [
      Account { need: 6_00, ceiling: none },
      Account { need: 9_13, ceiling: 25_55 },
      Account { need: 0, ceiling: none },
    ],
    motions: [
      Motion { needs: [9_00, 19_00, none], has_passed: each(false, true) },
      Motion { needs: [2_00, none, 3_50], has_passed: each(false, true) },
      Motion { needs: [1_00, 5_01, 0], has_passed: each(false, true) },
    ],
    split: each(
      Split {},
      Split {
        district_count: 3,
        paid_by: [3, 0, 1],
        veteran: Scope { has_fund: [false, true, true] },
      },
    ),
  }

  questions = each<List<Question>>(
    [],
    [Question { fund: 1, cents: 4_00 }, Question { fund: 2, cents: 1 }],
    [Question { fund: 0, cents: -5_00 }, Question { fund: 0, cents: -2_00 }],
  )
  expect_as_modeled(town, questions)
}
