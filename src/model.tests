// A slow, plain model of the spec, which shares no code with the program. It tries every rate from
// zero up, so its towns are tiny. All money is in cents.
import server/scenarios { CommandResult }

pub type Value = Int where 0 <= it <= 300_00
pub type Need = Int where 0 <= it <= 20_00
pub type UpToOne = Int where 0 <= it <= 1
pub type UpToTwelve = Int where 1 <= it <= 12
pub type UpToThree = Int where 0 <= it <= 3

// `is_in` has an answer for each district, which means nothing unless the budget lists that one.
pub data Lot {
  value: Value,
  is_farm: Bool,
  has_homestead: Bool,
  is_veteran: Bool,
  is_in: [Bool; 3] = [false; 3],
  estimate: Need? = none,  // Without one, its cell is blank.
}

// `ceiling` is in hundredths.
pub data Account { need: Need, ceiling: u16? }

// What each fund would need if this motion alone passed, or none for a fund that it doesn't name.
pub data Motion { needs: [Need?; 3], has_passed: Bool }
pub type Motions = List<Motion> where it.size <= 3

// One `--add`.
pub data Question { fund: Int, cents: Int } where 0 <= fund < 3 and -5_00 <= cents <= 10_00
pub type Questions = List<Question> where it.size <= 3

// Says which of the funds an exemption lists.
pub data Scope { has_fund: [Bool; 3] } where has_fund.any(has => has)

// `paid_by` is each fund's district. If the budget doesn't list that one, the whole town pays.
pub data Split {
  district_count: UpToThree = 0,
  paid_by: [UpToThree; 3] = [0; 3],
  homestead: Scope? = none,
  veteran: Scope? = none,
}

// The budget's order isn't the alphabet's.
const district_names = ["West", "East", "North"]

type PerFund = [Int; 3]

pub data Town {
  is_per_100: Bool,
  decimals: UpToOne,
  rounds_to_dollar: Bool,
  installments: UpToTwelve,
  lots: List<Lot>,
  accounts: [Account; 3],
  motions: Motions,
  split: Split = Split {},
  has_estimates: Bool = false,
  // The budget leaves each of these keys out, if it would only say `[]` or `false`.
  omits_districts: Bool = false,
  omits_estimates: Bool = false,
}

// This parcel is in every town and district, so that a rate is found soon.
const town_hall = Lot {
  value: 100_00,
  is_farm: false,
  has_homestead: false,
  is_veteran: false,
  is_in: [true; 3],
}

fn Town.all_lots(self) -> List<Lot> { @lots + [town_hall] }

fn Town.per(self) -> Int {
  if @is_per_100 { 100 } else { 1000 }
}

fn Town.steps_in_one(self) -> Int {
  if @decimals == 1 { 10 } else { 1 }
}

fn rounded(numerator: Int, denominator: Int) -> Int {
  numerator / denominator + if 2 * (numerator % denominator) >= denominator { 1 } else { 0 }
}

fn hundredths(n: Int) -> Text {
  "{if n < 0 { "-" } else { "" }}{n.abs() / 100}.{(n.abs() % 100).zero_pad(2)}"
}

fn Town.is_plain(self) -> Bool {
  @split.district_count == 0 and @split.homestead is none and @split.veteran is none
}

fn Town.district_of(self, fund: Int) -> Int? {
  if @split.paid_by[fund] < @split.district_count { @split.paid_by[fund] } else { none }
}

fn Town.pays(self, lot: Lot, fund: Int) -> Bool {
  district = @district_of(fund) else return true
  lot.is_in[district]
}

fn covers(scope: Scope?, fund: Int) -> Bool { (scope else return true).has_fund[fund] }

fn Town.taxable(self, lot: Lot, fund: Int) -> Int {
  if not @pays(lot, fund) { return 0 }
  assessed: Int = if lot.is_farm { rounded(lot.value * 625, 1000) } else { lot.value }
  var left = assessed
  if lot.has_homestead and covers(@split.homestead, fund) { left -= 25_00 }
  if lot.is_veteran and covers(@split.veteran, fund) { left -= rounded(assessed * 15, 100) }
  max(left, 0)
}

fn Town.area_of(self, lot: Lot) -> Text {
  var names = List<Text>()
  for district in 0..@split.district_count {
    if lot.is_in[district] { names.push(district_names[district]) }
  }

  if names.is_empty() { "Town only" } else { names.join(" + ") }
}

// Every area that there could be, in the report's order.
const area_names = [
  "Town only",
  "West",
  "East",
  "North",
  "West + East",
  "West + North",
  "East + North",
  "West + East + North",
]

fn Lot.class(self) -> Str {
  if @is_farm { "Farm" } else { "Home" }
}

fn Town.charge(self, lot: Lot, fund: Int, rate: Int) -> Int {
  unit = if @rounds_to_dollar { 100 } else { 1 }
  rounded(@taxable(lot, fund) * rate, @per() * @steps_in_one() * unit) * unit
}

fn Town.raised(self, fund: Int, rate: Int) -> Int {
  @all_lots().sum(lot => @charge(lot, fund, rate))
}

fn Town.rate(self, fund: Int, need: Int, ceiling: u16?) -> Int {
  var rate = 0
  while @raised(fund, rate) < need {
    if ceiling is some(limit) and (rate + 1) * 100 > Int(limit) * @steps_in_one() { break }
    rate += 1
  }

  rate
}

fn plus_each(needs: PerFund, additions: PerFund) -> PerFund {
  [needs[0] + additions[0], needs[1] + additions[1], needs[2] + additions[2]]
}

fn Town.additions(self, motion: Motion) -> PerFund {
  var additions = [0; 3]
  for at, need in motion.needs {
    if need is some(amended) { additions[at] = amended - @accounts[at].need }
  }

  additions
}

// With the motions that have passed.
fn Town.needs(self) -> PerFund {
  var needs: PerFund = [@accounts[0].need, @accounts[1].need, @accounts[2].need]
  for motion in @motions {
    if motion.has_passed { needs = plus_each(needs, @additions(motion)) }
  }

  needs
}

fn impossibility(needs: PerFund) -> Text? {
  at = try needs.find_where(need => need < 0)
  "F{at} would need {dollars(needs[at])}, which isn't from 0 to a trillion"
}

fn Town.amendment_entry(self, number: Int, motion: Motion) -> Text {
  var changes = List<Text>()
  for at, cents in @additions(motion) {
    if motion.needs[at] is not none { changes.push("\"F{at}\": {hundredths(cents)}") }
  }

  "\{\"name\": \"A{number}\", \"changes\": \{{changes.join(",")}}}"
}

fn funds_key(scope: Scope?) -> Text {
  listed = scope else return ""
  names = [2, 1, 0].filter(fund => listed.has_fund[fund]).map(fund => "\"F{fund}\"")
  ", \"funds\": [{names.join(",")}]"
}

fn Town.has_districts_key(self) -> Bool { @split.district_count > 0 or not @omits_districts }

fn Town.has_estimates_key(self) -> Bool { @has_estimates or not @omits_estimates }

pub fn Town.budget_file(self) -> Text {
  var funds = List<Text>(), amendments = List<Text>()
  for at, account in @accounts {
    ceiling = if account.ceiling is some(limit) { hundredths(limit) } else { "null" }
    var keys = "\"name\": \"F{at}\", \"needs\": {hundredths(account.need)}, \"ceiling\": {ceiling}"
    if @district_of(at) is some(district) {
      keys += ", \"district\": \"{district_names[district]}\""
    }

    funds.push("\{{keys}}")
  }

  districts = district_names[..@split.district_count].map(name => "\{\"name\": \"{name}\"}")
  for at, motion in @motions { amendments.push(@amendment_entry(at, motion)) }
  districts_key = if @has_districts_key() { "\"districts\": [{districts.join(",")}]," } else { "" }
  estimates_key = if @has_estimates_key() { "\"estimates\": {@has_estimates}," } else { "" }

  """
    \{"town": "Model", "rate_per": {@per()}, "rate_decimals": {@decimals},
    "round_to": "{if @rounds_to_dollar { "dollar" } else { "cent" }}",
    "installments": {@installments}, {estimates_key}
    "classes": [\{"name": "Home"}, \{"name": "Farm", "assessed_percent": 62.5}],
    {districts_key}
    "exemptions": [
      \{"name": "Homestead", "amount": 25{funds_key(@split.homestead)}},
      \{"name": "Veteran", "percent": 15{funds_key(@split.veteran)}}
    ],
    "funds": [{funds.join(",")}],
    "amendments": [{amendments.join(",")}]}
    """
}

// The motions are adopted in the opposite order to the budget's, which mustn't matter.
pub fn Town.options(self, questions: [Question] = []) -> Text {
  var options = ""
  for at, motion in reverse @motions {
    if motion.has_passed { options += " --adopt A{at}" }
  }

  for question in questions {
    options += " --add F{question.fund}={hundredths(question.cents)}"
  }

  options
}

pub fn Town.parcels_file(self) -> Text {
  var text = "parcel,class,value,exemptions,districts,estimate\n"
  for at, lot in @all_lots() {
    homestead = if lot.has_homestead { "Homestead" } else { "" }
    veteran = if lot.is_veteran { "Veteran" } else { "" }

    // Without districts in the budget, the roll may still name any, but for the town hall.
    count = if @split.district_count == 0 and at < @lots.size { 3 } else { @split.district_count }
    listed = [2, 0, 1].filter(district => district < count and lot.is_in[district])
    districts = listed.map(district => district_names[district]).join(";")
    estimate = if lot.estimate is some(cents) { hundredths(cents) } else { "" }
    text += "P{at},{lot.class()},{hundredths(lot.value)},{homestead};{veteran},{districts},"
    text += "{estimate}\n"
  }

  text
}

// The cents are dealt out like cards. With estimates, the first installment takes them until it's
// the estimate, and then gets no more.
fn Town.payments(self, lot: Lot, bill: Int) -> List<Int> {
  var payments = List.filled(@installments, 0)
  estimate: Int = lot.estimate else 0
  for cent in 0..bill {
    if not @has_estimates {
      payments[cent % @installments] += 1
    } else if cent < estimate {
      payments[0] += 1
    } else {
      payments[1 + (cent - estimate) % (@installments - 1)] += 1
    }
  }

  payments
}

fn Town.bills(self, funds: [Row]) -> Text {
  var rows = if @is_plain() {
    "Parcel,Class,Value,Taxable,F0 tax,F1 tax,F2 tax,Bill"
  } else {
    "Parcel,Class,Area,Value,F0 taxable,F0 tax,F1 taxable,F1 tax,F2 taxable,F2 tax,Bill"
  }

  for number in 1..=@installments { rows += ",Installment {number}" }
  rows += "\n"
  for at, lot in @all_lots() {
    charges = @charges(lot, funds)
    payments = @payments(lot, charges.sum())
    var middle = [@taxable(lot, 0)] + charges, labels = "P{at},{lot.class()}"
    if not @is_plain() {
      middle = [0, 1, 2].flat_map(fund => [@taxable(lot, fund), charges[fund]].list())
      labels += ",{@area_of(lot)}"
    }

    amounts = [Int(lot.value)] + middle + [charges.sum()] + payments
    rows.add("{labels},{amounts.map(amount => hundredths(amount)).join(",")}\n")
  }

  rows
}

fn dollars(cents: Int) -> Text {
  "{if cents < 0 { "-" } else { "" }}${hundredths(cents.abs()).with_commas()}"
}

fn plus(difference: Int) -> Str {
  if difference > 0 { "+" } else { "" }
}

fn Town.rate_text(self, rate: Int) -> Text {
  size = if @decimals == 1 { "{rate.abs() / 10}.{rate.abs() % 10}" } else { "{rate.abs()}" }
  if rate < 0 { "-{size}" } else { size }
}

// What the report says of one fund, or of the whole town.
data Row { name: Text, rate: Int, need: Int, raised: Int }

fn Town.fund_rows(self, needs: PerFund) -> List<Row> {
  var rows = List<Row>()
  for at, need in needs {
    rate = @rate(at, need, @accounts[at].ceiling)
    rows.push(Row { name: "F{at}", rate, need, raised: @raised(at, rate) })
  }

  rows
}

fn Town.charges(self, lot: Lot, funds: [Row]) -> List<Int> {
  [0, 1, 2].map(fund => @charge(lot, fund, funds[fund].rate))
}

fn Town.bill(self, lot: Lot, funds: [Row]) -> Int { @charges(lot, funds).sum() }

// The sum of the rates that this lot pays, and so its whole area.
fn Town.area_rate(self, lot: Lot, funds: [Row]) -> Int {
  [0, 1, 2].sum(fund => if @pays(lot, fund) { funds[fund].rate } else { 0 })
}

// The lots of each area that has any.
fn Town.areas(self) -> List<List<Lot>> {
  area_names
    .map(area => @all_lots().filter(lot => @area_of(lot) == area))
    .filter(lots => not lots.is_empty())
}

fn Town.total_row(self, funds: [Row]) -> Row {
  Row {
    name: "Total",
    rate: funds.sum(fund => fund.rate),
    need: funds.sum(fund => fund.need),
    raised: @all_lots().sum(lot => @bill(lot, funds)),
  }
}

fn Town.shortfalls(self, funds: [Row]) -> Text {
  var text = ""
  for at, fund in funds {
    if fund.raised >= fund.need { continue }
    needed = @rate(at, fund.need, none)
    text += "{fund.name} is {dollars(fund.need - fund.raised)} short: it needs a rate of "
    text += "{@rate_text(needed)}, and its ceiling allows {@rate_text(fund.rate)}.\n"
  }

  text
}

fn Town.ignored_columns(self) -> Text {
  var text = ""
  if not @has_districts_key() and @lots.any(lot => lot.is_in != [false; 3]) {
    text += "The roll's districts column is ignored, since the budget has no \"districts\".\n"
  }

  if not @has_estimates_key() and @lots.any(lot => lot.estimate is not none) {
    text += "The roll's estimate column is ignored, since the budget has no \"estimates\".\n"
  }

  text
}

fn Town.excesses(self, funds: [Row]) -> Text {
  var text = ""
  for at, lot in @all_lots() {
    first = @payments(lot, @bill(lot, funds))[0]
    if @has_estimates and lot.estimate is some(sent) and first != sent {
      text += "The estimate for P{at} is {dollars(sent - first)} above its bill, "
      text += "so its first installment is {dollars(first)}.\n"
    }
  }

  text
}

// A plain town's lots go by their one taxable value, as they did before there were districts.
fn Town.rank(self, at: Int, funds: [Row]) -> (Int, Int, Int) {
  lot = @all_lots()[at]
  if @is_plain() { return (0, @taxable(lot, 0), at) }
  (@bill(lot, funds), [0, 1, 2].sum(fund => @taxable(lot, fund)), at)
}

// The position of each class's middle lot in each area, found by counting those that come before.
fn Town.typical_lots(self, funds: [Row]) -> List<Int> {
  lots = @all_lots()
  var typical = List<Int>()
  for area in area_names {
    for class in ["Home", "Farm"] {
      var members = List<(Int, Int, Int)>()
      for at, lot in lots {
        if lot.class() == class and @area_of(lot) == area { members.push(@rank(at, funds)) }
      }

      for member in members {
        below = members.count(other => other < member)
        above = members.count(other => other > member)
        if above == below or above == below + 1 { typical.push(member.2) }
      }
    }
  }

  typical
}

fn Town.taxable_total(self, fund: Int) -> Text {
  dollars(@all_lots().sum(lot => @taxable(lot, fund)))
}

fn Town.heading(self) -> Text {
  lots = @all_lots()
  count = if lots.size == 1 { "1 parcel" } else { "{lots.size} parcels" }
  value = dollars(lots.sum(lot => Int(lot.value)))
  taxable = if @is_plain() { ", of which {@taxable_total(0)} is taxable" } else { "" }
  unit = if @rounds_to_dollar { "dollar" } else { "cent" }
  """
    Model
    {count} worth {value}{taxable}.
    Rates are per ${@per().with_commas()} of taxable value, and charges are rounded to the {unit}.

    """
}

fn Row.money(self) -> Text {
  "{dollars(@need)} {dollars(@raised)} {dollars(@raised - @need)}"
}

fn Town.plain_tables(self, funds: [Row]) -> Text {
  var text = "Fund Rate Needs Raises Surplus\n"
  for row in funds + [@total_row(funds)] {
    text += "{row.name} {@rate_text(row.rate)} {row.money()}\n"
  }

  text += "{@shortfalls(funds)}\nTypical property Parcel Value Taxable Bill\n"
  for at in @typical_lots(funds) {
    lot = @all_lots()[at]
    text += "{lot.class()} P{at} {dollars(lot.value)} {dollars(@taxable(lot, 0))} "
    text += "{dollars(@bill(lot, funds))}\n"
  }

  text
}

fn Town.tables_by_area(self, funds: [Row]) -> Text {
  var text = "Fund Paid by Taxable Rate Needs Raises Surplus\n"
  for at, row in funds {
    payer = if @district_of(at) is some(district) { district_names[district] } else { "Town" }
    text += "{row.name} {payer} {@taxable_total(at)} {@rate_text(row.rate)} {row.money()}\n"
  }

  text += "Total {@total_row(funds).money()}\n{@shortfalls(funds)}\nArea Parcels Rate\n"
  for lots in @areas() {
    text += "{@area_of(lots[0])} {lots.size} {@rate_text(@area_rate(lots[0], funds))}\n"
  }

  text += "\nTypical property Area Parcel Value Bill\n"
  for at in @typical_lots(funds) {
    lot = @all_lots()[at]
    text += "{lot.class()} {@area_of(lot)} P{at} {dollars(lot.value)} {dollars(@bill(lot, funds))}\n"
  }

  text
}

fn Town.new_rate(self, was: Int, now: Int) -> Text {
  "{@rate_text(now)} {plus(now - was)}{@rate_text(now - was)}"
}

fn Town.change_row(self, was: Row, now: Row, has_rate: Bool = true) -> Text {
  more = now.need - was.need
  rate = if has_rate { "{@new_rate(was.rate, now.rate)} " } else { "" }
  "{now.name} {plus(more)}{dollars(more)} {rate}{dollars(now.raised)} "
    + "{dollars(now.raised - now.need)}\n"
}

// The amended town's rates are all found afresh, as they would be for a budget of its own.
fn Town.effects(self, was: [Row], additions: PerFund) -> Text {
  needs = plus_each(@needs(), additions)
  if impossibility(needs) is some(reason) { return "That isn't possible: {reason}.\n" }
  now = @fund_rows(needs)
  var text = "Fund Needs New rate Change Raises Surplus\n"
  for at, fund in now {
    if fund != was[at] { text += @change_row(was[at], fund) }
  }

  text += @change_row(@total_row(was), @total_row(now), has_rate: @is_plain()) + @shortfalls(now)
  if not @is_plain() {
    text += "\nArea New rate Change\n"
    for lots in @areas() {
      lot = lots[0]
      text += "{@area_of(lot)} {@new_rate(@area_rate(lot, was), @area_rate(lot, now))}\n"
    }
  }

  text += "\nTypical property {if @is_plain() { "" } else { "Area " }}New bill Change\n"
  for at in @typical_lots(was) {
    lot = @all_lots()[at]
    rise = @bill(lot, now) - @bill(lot, was)
    area = if @is_plain() { "" } else { "{@area_of(lot)} " }
    text += "{lot.class()} {area}{dollars(@bill(lot, now))} {plus(rise)}{dollars(rise)}\n"
  }

  text
}

fn asked_for(questions: [Question]) -> PerFund {
  var additions = [0; 3]
  for question in questions { additions[question.fund] += question.cents }
  additions
}

fn Town.report(self, funds: [Row], questions: [Question]) -> Text {
  var text = @heading(), proposals = List<(Text, PerFund)>()
  for at, motion in @motions {
    if motion.has_passed {
      text += "Adopted: A{at}\n"
    } else {
      proposals.push(("A{at}", @additions(motion)))
    }
  }

  if not questions.is_empty() {
    parts = questions.map(asked => "F{asked.fund} {plus(asked.cents)}{dollars(asked.cents)}")
    proposals.push((parts.join(", "), asked_for(questions)))
  }

  text += "\n" + if @is_plain() { @plain_tables(funds) } else { @tables_by_area(funds) }
  var together = [0; 3]
  for (name, additions) in proposals {
    text += "\n== Amendment: {name} ==\n{@effects(funds, additions)}"
    together = plus_each(together, additions)
  }

  if proposals.size > 1 {
    text += "\n== All the amendments together ==\n{@effects(funds, together)}"
  }

  text
}

fn refusal(option: Str, needs: PerFund) -> CommandResult? {
  CommandResult { exit_code: 2, stderr: "taxrate: {option}: {try impossibility(needs)}\n" }
}

fn Town.budget_refusal(self) -> CommandResult? {
  if not @has_estimates or @installments > 1 { return refusal("--adopt", @needs()) }
  message = `"estimates" is true, but the budget has only one installment`
  CommandResult { exit_code: 2, stderr: "taxrate: budget: {message}\n" }
}

fn exit_code(funds: [Row]) -> u8 {
  if funds.any(fund => fund.raised < fund.need) { 1 } else { 0 }
}

// The report has one space between its columns.
pub fn Town.rates_command(self, questions: [Question]) -> CommandResult {
  if @budget_refusal() is some(refused) { return refused }
  if refusal("--add", plus_each(@needs(), asked_for(questions))) is some(refused) { return refused }
  funds = @fund_rows(@needs())
  CommandResult {
    exit_code: exit_code(funds),
    stdout: @report(funds, questions),
    stderr: @ignored_columns(),
  }
}

pub fn Town.bills_command(self) -> CommandResult {
  if @budget_refusal() is some(refused) { return refused }
  funds = @fund_rows(@needs())
  stderr = @ignored_columns() + @shortfalls(funds) + @excesses(funds)
  CommandResult { exit_code: exit_code(funds), stdout: @bills(funds), stderr }
}
