// Reads the budget's JSON file. README.md describes it.
import json { Json }
import ./assessment { Percent }
import ./billing { Decimals, Rate, Rounding, Rules }
import ./budget { Amendment, Budget, Change, Class, Exemption, Fund, amend }
import ./installments
import ./mistake { Mistake }
import ./names { Names }

type TwoPlaces = Decimal(2)
type SixPlaces = Decimal(6)
type Dollars = TwoPlaces where 0 <= it <= 1_000_000_000_000, "must be from 0 to a trillion"
type Ceiling = SixPlaces where it >= 0, "can't be negative"
type FundEntries = List<FundEntry> where it.size > 0, "must list at least one fund"

// A semicolon separates a parcel's exemptions in the roll.
type ExemptionName = Text where not it.contains(";"), "can't contain a semicolon"

data ClassEntry { name: Text, assessed_percent: Percent = 100 }
data ExemptionEntry { name: ExemptionName, amount: Dollars?, percent: Percent? }
data FundEntry { name: Text, needs: Dollars, ceiling: Ceiling? }
data AmendmentEntry { name: Text, changes: Map<Text, TwoPlaces> }

data BudgetFile is Json {
  town: Text,
  rate_per: billing.Per = 1000,
  rate_decimals: Decimals,
  round_to: Rounding = :cent,
  installments: installments.Count = 1,
  classes: List<ClassEntry>,
  exemptions: List<ExemptionEntry> = [],
  funds: FundEntries,
  amendments: List<AmendmentEntry> = [],
}

// A ceiling may be stated with more decimals than a rate can have.
fn highest_rate_within(ceiling: Ceiling, decimals: Decimals) -> Rate {
  claim result * 1_000_000 <= ceiling.units * 10.power(decimals) < (result + 1) * 1_000_000

  i128(ceiling.units) * 10.pow(decimals) / 1_000_000
}

fn ExemptionEntry.exemption(self) -> Exemption {
  match (@amount, @percent) {
    (some(amount), none) => Exemption { name: @name, relief: :amount(amount.units) }
    (none, some(percent)) => Exemption { name: @name, relief: :percent(percent) }
    else => fail Mistake { message: "exemption \"{@name}\" needs either an amount or a percent" }
  }
}

fn FundEntry.fund(self, decimals: Decimals) -> Fund {
  claim result.need == @needs.units

  // A printable rate is allowed just if it's within the ceiling as the file states it.
  claim every rate: Rate {
    (result.ceiling is some(highest) and rate > highest)
      == (@ceiling is some(stated) and rate * 1_000_000 > stated.units * 10.power(decimals))
  }

  ceiling = @ceiling.map(stated => highest_rate_within(stated, decimals))
  Fund { name: @name, need: @needs.units, ceiling }
}

fn AmendmentEntry.amendment(self, funds: [Fund], fund_names: Names) -> Amendment {
  proved require fund_names.keys.size == funds.size
  claim if succeeds { result.fits(funds) }

  var changes = List<Change>(), named = Names.of("fund", [])
  for fund, amount in @changes {
    changes.push(Change { fund: fund_names.position(fund), cents: amount.units })
    named.add(fund)  // JSON takes "roads" and "Roads" for different keys.
  }

  _ = amend(funds, changes)  // Each has to be possible by itself.
  Amendment { name: @name, changes }
}

pub fn read_budget(text: Str) -> Budget {
  claim if succeeds {
    every amendment in result.amendments { amendment.fits(result.funds) }
  }

  // Strict, since a misspelled "ceiling" that was skipped would let a rate go over it.
  file = json.decode_strict<BudgetFile>(text) catch e { fail Mistake { message: "{e}" } }
  var budget = Budget {
    town: file.town,
    rules: Rules { per: file.rate_per, decimals: file.rate_decimals, rounding: file.round_to },
    installments: file.installments,
    classes: file.classes.map(entry => Class {
      name: entry.name,
      assessed_at: entry.assessed_percent,
    }),
    exemptions: file.exemptions.map(entry => entry.exemption()),
    funds: file.funds.map(entry => entry.fund(file.rate_decimals)),
  }

  fund_names = budget.fund_names()
  for entry in file.amendments {
    amendment = entry.amendment(budget.funds, fund_names) catch e {
      fail e.at("amendment \"{entry.name}\"")
    }

    budget.amendments.push(amendment)
  }

  _ = budget.class_names()
  _ = budget.exemption_names()
  _ = budget.amendment_names()
  budget
}
