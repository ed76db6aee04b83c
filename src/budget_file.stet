// Reads the budget's JSON file. README.md describes it.
import json { Json }
import ./assessment { Percent, Relief }
import ./billing { Decimals, Rate, Rounding, Rules }
import ./budget { Amendment, Budget, Change, Class, Exemption, Fund, refuse_if_impossible }
import ./ignored_columns { IgnoredColumns, OptionalKey }
import ./installments
import ./mistake { Mistake }
import ./names { Names, key_of }

type TwoPlaces = Decimal(2)
type SixPlaces = Decimal(6)
type Dollars = TwoPlaces where 0 <= it <= 1_000_000_000_000, "must be from 0 to a trillion"
type Ceiling = SixPlaces where it >= 0, "can't be negative"
type FundEntries = List<FundEntry> where it.size > 0, "must list at least one fund"
type FundList = List<Text> where it.size > 0, "must list at least one fund"

// A semicolon separates a parcel's exemptions in the roll, and its districts.
type ListedName = Text where not it.contains(";"), "can't contain a semicolon"

data ClassEntry { name: Text, assessed_percent: Percent = 100 }
data DistrictEntry { name: ListedName }
data ExemptionEntry { name: ListedName, amount: Dollars?, percent: Percent?, funds: FundList? }
data FundEntry { name: Text, needs: Dollars, ceiling: Ceiling?, district: Text? }
data AmendmentEntry { name: Text, changes: Map<Text, TwoPlaces> }

data BudgetFile {
  town: Text,
  rate_per: billing.Per = 1000,
  rate_decimals: Decimals,
  round_to: Rounding = :cent,
  installments: installments.Count = 1,
  estimates: Bool?,
  classes: List<ClassEntry>,
  districts: List<DistrictEntry>?,
  exemptions: List<ExemptionEntry> = [],
  funds: FundEntries,
  amendments: List<AmendmentEntry> = [],
}

BudgetFile is Json { null_is_none = false }

fn BudgetFile.omits(self, key: OptionalKey) -> Bool {
  match key {
    :districts => @districts is none
    :estimates => @estimates is none
  }
}

// A ceiling may be stated with more decimals than a rate can have.
fn highest_rate_within(ceiling: Ceiling, decimals: Decimals) -> Rate {
  claim result * 1_000_000 <= ceiling.units * 10.power(decimals) < (result + 1) * 1_000_000

  i128(ceiling.units) * 10.pow(decimals) / 1_000_000
}

fn ExemptionEntry.relief(self) -> Relief {
  match (@amount, @percent) {
    (some(amount), none) => :amount(amount.units)
    (none, some(percent)) => :percent(percent)
    else => fail Mistake { message: "exemption \"{@name}\" needs either an amount or a percent" }
  }
}

// It's limited just if the file limits it, and then to just the funds that are named there.
spec fn ExemptionEntry.is_kept_by(self, exemption: Exemption, funds: [Fund]) -> Bool {
  names = @funds else return exemption.funds is none
  exemption.funds is some(listed) and listed.size == names.size and every at, fund in listed {
    fund < funds.size and key_of(funds[fund].name) == key_of(names[at])
  }
}

fn ExemptionEntry.exemption(self, funds: [Fund], fund_names: Names) -> Exemption {
  proved require fund_names.keys == funds.map(fund => key_of(fund.name))
  claim if succeeds { @is_kept_by(result, funds) }

  relief = @relief()
  names = @funds else return Exemption { name: @name, relief }
  listed = fund_names.positions_of(names.map(name => name[..])) catch e {
    fail e.at("exemption \"{@name}\"")
  }

  Exemption { name: @name, relief, funds: listed }
}

// A printable rate is allowed just if it's within the ceiling as the file states it.
spec fn FundEntry.is_kept_by(self, fund: Fund, decimals: Decimals) -> Bool {
  fund.name == @name and fund.need == @needs.units and every rate: Rate {
    (fund.ceiling is some(highest) and rate > highest)
      == (@ceiling is some(stated) and rate * 1_000_000 > stated.units * 10.power(decimals))
  }
}

// The fund has the district that the file names for it, or none if the file names none.
spec fn FundEntry.has_district_of(self, fund: Fund, districts: [Text]) -> Bool {
  name = @district else return fund.district is none
  fund.district is some(at) and at < districts.size and key_of(districts[at]) == key_of(name)
}

fn FundEntry.fund(self, decimals: Decimals, districts: [Text], district_names: Names) -> Fund {
  proved require district_names.keys == districts.map(name => key_of(name))
  claim if succeeds {
    @is_kept_by(result, decimals) and @has_district_of(result, districts)
  }

  ceiling = @ceiling.map(stated => highest_rate_within(stated, decimals))
  district = @district.map(name => district_names.position(name)) catch e {
    fail e.at("fund \"{@name}\"")
  }

  Fund { name: @name, need: @needs.units, ceiling, district }
}

// Each amount goes in full to the fund that it's written beside, and there's no other change.
spec fn AmendmentEntry.is_kept_by(self, amendment: Amendment, funds: [Fund]) -> Bool {
  amendment.name == @name
    and amendment.changes.size == @changes.size
    and every at, entry in @changes.entry_list() {
      amendment.changes[at].adds(entry.value.units, entry.key, funds)
    }
}

fn AmendmentEntry.amendment(self, funds: [Fund], fund_names: Names) -> Amendment {
  proved require fund_names.keys == funds.map(fund => key_of(fund.name))
  claim if succeeds { result.fits(funds) and @is_kept_by(result, funds) }

  var changes = List<Change>(), named = Names.of("fund", [])
  for fund, amount in @changes {
    changes.push(Change { fund: fund_names.position(fund), cents: amount.units })
    named.add(fund)  // JSON takes "roads" and "Roads" for different keys.
  }

  refuse_if_impossible(funds, changes)
  Amendment { name: @name, changes }
}

// The names of funds and districts are checked earlier, since other entries refer to those.
fn refuse_blank_or_repeated_names(
  classes: [Class],
  exemptions: [Exemption],
  amendments: [Amendment],
) {
  _ = budget.names_of_classes(classes)
  _ = budget.names_of_exemptions(exemptions)
  _ = budget.names_of_amendments(amendments)
}

fn budget_in(file: BudgetFile) -> Budget {
  // No fund is lost, and each ceiling is counted in the decimals that the rates will have.
  claim if succeeds {
    result.funds.size == file.funds.size and every at, entry in file.funds {
      entry.is_kept_by(result.funds[at], result.rules.decimals)
        and entry.has_district_of(result.funds[at], result.districts)
    }
  }

  claim if succeeds {
    result.exemptions.size == file.exemptions.size and every at, entry in file.exemptions {
      entry.is_kept_by(result.exemptions[at], result.funds)
    }
  }

  claim if succeeds {
    result.amendments.size == file.amendments.size and every at, entry in file.amendments {
      entry.is_kept_by(result.amendments[at], result.funds)
    }
  }

  claim if succeeds {
    every amendment in result.amendments { amendment.fits(result.funds) }
  }

  // It has estimates just if the file says so, and then there's an installment for the balance.
  claim if succeeds {
    result.has_estimates == (file.estimates == true)
      and (result.installments > 1 or not result.has_estimates)
  }

  has_estimates = file.estimates else false
  if has_estimates and file.installments == 1 {
    fail Mistake { message: `"estimates" is true, but the budget has only one installment` }
  }

  districts: List<Text> = (file.districts else []).map(entry => entry.name)
  district_names = budget.names_of_districts(districts)
  funds = file.funds.map(entry => entry.fund(file.rate_decimals, districts, district_names))
  fund_names = budget.names_of_funds(funds)
  exemptions = file.exemptions.map(entry => entry.exemption(funds, fund_names))
  amendments = file.amendments.map(entry => {
    entry.amendment(funds, fund_names) catch e { fail e.at("amendment \"{entry.name}\"") }
  })

  classes =
    file.classes.map(entry => Class { name: entry.name, assessed_at: entry.assessed_percent })
  refuse_blank_or_repeated_names(classes, exemptions, amendments)
  Budget {
    town: file.town,
    rules: Rules { per: file.rate_per, decimals: file.rate_decimals, rounding: file.round_to },
    installments: file.installments,
    has_estimates,
    classes,
    districts,
    exemptions,
    funds,
    amendments,
  }
}

// Also returns the roll's columns that the file leaves out the keys for.
pub fn read_budget(text: Str) -> (Budget, IgnoredColumns) {
  claim if succeeds {
    every amendment in result.0.amendments { amendment.fits(result.0.funds) }
  }

  // Strict, since a misspelled "ceiling" that was skipped would let a rate go over it.
  file = json.decode_strict<BudgetFile>(text) catch e { fail Mistake { message: "{e}" } }
  (budget_in(file), IgnoredColumns.new(OptionalKey.all.filter(key => file.omits(key))))
}
