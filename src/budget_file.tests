const sample = """
  \{
    "town": "Alder", "rate_per": 100, "rate_decimals": 3, "round_to": "dollar", "installments": 4,
    "classes": [\{"name": "Home"}, \{"name": "Farm", "assessed_percent": 62.5}],
    "exemptions": [\{"name": "Homestead", "amount": 25000}, \{"name": "Veteran", "percent": 15}],
    "funds": [\{"name": "General", "needs": 900.5}, \{"name": "Roads", "needs": 0, "ceiling": 1.2349}],
    "amendments": [\{"name": "Plow", "changes": \{"roads": 80, "General": -0.5}}]
  }
  """

fn budget_of(text: Str) -> Budget { read_budget(text).0 }

// The message that the sample is refused with, after one edit.
fn refusal(from: Str, to: Str) -> Text {
  _ = budget_of(sample.replace(from, to)) catch e { return e.message }
  "accepted"
}

test "every part of a budget is read" {
  expect budget_of(sample) == Budget {
    town: "Alder",
    rules: Rules { per: 100, decimals: 3, rounding: :dollar },
    installments: 4,
    classes: [Class { name: "Home", assessed_at: 100 }, Class { name: "Farm", assessed_at: 62.5 }],
    exemptions: [
      Exemption { name: "Homestead", relief: :amount(25_000_00) },
      Exemption { name: "Veteran", relief: :percent(15) },
    ],
    funds: [
      Fund { name: "General", need: 900_50, ceiling: none },
      Fund { name: "Roads", need: 0, ceiling: 1_234 },
    ],
    amendments: [
      Amendment {
        name: "Plow",
        changes: [Change { fund: 1, cents: 80_00 }, Change { fund: 0, cents: -50 }],
      },
    ],
  }

  expect read_budget(sample).1 == IgnoredColumns.new([:districts, :estimates])
}

test "by default, rates are per 1,000 and bills are to the cent and paid at once" {
  budget = budget_of(
    `{"town": "", "rate_decimals": 2, "classes": [], "funds": [{"name": "A", "needs": 1}]}`
  )
  expect budget.rules == Rules { per: 1000, decimals: 2, rounding: :cent }
  expect budget.installments == 1 and not budget.has_estimates
}

test "a budget may have estimates, if there's a later installment to collect the balance" {
  has_estimates = each(false, true)
  text = sample.replace(`"installments": 4`, "\"installments\": 2, \"estimates\": {has_estimates}")
  expect budget_of(text).has_estimates == has_estimates

  expect refusal(`"installments": 4`, `"estimates": false`) == "accepted"
  expect refusal(`"installments": 4`, each("", `"installments": 1, `) + `"estimates": true`)
    == `"estimates" is true, but the budget has only one installment`
  expect refusal(`ments": 4`, `ments": 4, "estimates": ` + each(`"true"`, "1"))
    .starts_with(`"estimates": `)
}

test "districts and estimates may be left out, but can't be null" {
  key = each("districts", "estimates")
  expect refusal(`"installments": 4`, "\"{key}\": null") == "\"{key}\": is null"
}

test "a bad number or a misspelled key is refused, with its place" {
  expect refusal(`"Farm",`, `"Farm"`).contains("line 3")
  expect refusal("900.5", "-1") == `"funds[0].needs": must be from 0 to a trillion`
  expect refusal("900.5", "900.505")
    == `"funds[0].needs": must have at most 2 digits after the point`
  expect refusal("1.2349", "-1") == `"funds[1].ceiling": can't be negative`
  expect refusal("62.5", "101") == `"classes[1].assessed_percent": must be from 0 to 100`
  expect refusal(`per": 100`, `per": 10`) == `"rate_per": must be 100 or 1000`
  expect refusal(`decimals": 3`, `decimals": 7`) == `"rate_decimals": must be 0 to 6`
  expect refusal(`ments": 4`, `ments": 0`) == `"installments": must be 1 to 365`
  expect refusal("ceiling", "cieling")
    == `"funds[1]": line 5: cieling isn't allowed here. Did you mean ceiling?`
}

test "names have to be usable, and an exemption has to be of one kind" {
  expect refusal("Roads", "general") == `fund "general" is listed twice`
  expect refusal("Farm", " ") == "every class needs a name"
  expect refusal("Veteran", "Homestead") == `exemption "Homestead" is listed twice`
  expect refusal("Veteran", "A;B").ends_with("can't contain a semicolon")
  expect refusal(`, "percent": 15`, each("", `, "percent": 15, "amount": 1`))
    == `exemption "Veteran" needs either an amount or a percent`
}

test "an amendment has to name real funds, and can't cut more than they need" {
  expect refusal("roads", "Parks") == `amendment "Plow": the budget has no fund named "Parks"`
  expect refusal("-0.5", "-900.5") == "accepted"
  expect refusal("-0.5", "-900.51")
    == `amendment "Plow": General would need -$0.01, which isn't from 0 to a trillion`
  expect refusal("roads", "General") != "accepted"
  expect refusal(`"amendments": [`, `"amendments": [{"name": "plow", "changes": {}},`)
    == `amendment "Plow" is listed twice`
}

test "an amendment can't change one fund twice by spelling it another way" {
  expect refusal(`"roads": 80`, `"roads": 80, "Roads": 80`)
    == `amendment "Plow": fund "Roads" is listed twice`
}

test "an exemption may list the funds that it counts for" {
  budget = budget_of(sample.replace(`25000`, `25000, "funds": [" roads", "GENERAL"]`))
  expect budget.exemptions[0].funds == [1, 0] and budget.exemptions[1].funds is none
}

test "an exemption has to list real funds, at least one and each only once" {
  expect refusal("25000", `1, "funds": []`) == `"exemptions[0].funds": must list at least one fund`
  expect refusal("25000", `1, "funds": ["Roads", "Parks"]`)
    == `exemption "Homestead": the budget has no fund named "Parks"`
  expect refusal("25000", `1, "funds": [""]`)
    == `exemption "Homestead": the budget has no fund named ""`
  expect refusal("25000", `1, "funds": ["Roads", "roads "]`)
    == `exemption "Homestead": fund "roads " is listed twice`
}

// The sample with these districts, and with Roads in the one that `paid_by` names.
fn with_districts(names: [Str], paid_by: Str) -> Budget {
  entries = names.map(name => "\{\"name\": \"{name}\"}").join(",")
  text = sample.replace(`"funds"`, "\"districts\": [{entries}], \"funds\"")
  budget_of(text.replace(`"needs": 0`, "\"needs\": 0, \"district\": \"{paid_by}\""))
}

test "a fund may name the district that pays it" {
  budget = with_districts(["Village", "North"], paid_by: " north")
  expect budget.districts == ["Village", "North"]
  expect budget.funds[0].district is none and budget.funds[1].district == 1
}

test "a district's name has to be usable, and a fund's district has to be listed" {
  expect with_districts(["A", "a "], "A") fails Mistake { message: `district "a " is listed twice` }
  expect with_districts(["A", " "], "A") fails Mistake { message: "every district needs a name" }
  expect with_districts(["A;B"], "A;B") fails Mistake {
    message: `"districts[0].name": can't contain a semicolon`,
  }

  expect with_districts([], "A") fails Mistake {
    message: `fund "Roads": the budget has no district named "A"`,
  }

  expect with_districts(["A"], "") fails Mistake {
    message: `fund "Roads": the budget has no district named ""`,
  }
}
