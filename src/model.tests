// A slow, plain model of the spec, which shares no code with the program. It tries every rate from
// zero up, so its towns are tiny. All money is in cents.
import server/scenarios { CommandResult }

pub type Value = Int where 0 <= it <= 300_00
pub type Need = Int where 0 <= it <= 20_00
pub type UpToOne = Int where 0 <= it <= 1
pub type UpToTwelve = Int where 1 <= it <= 12

pub data Lot { value: Value, is_farm: Bool, has_homestead: Bool, is_veteran: Bool }

// `ceiling` is in hundredths.
pub data Account { need: Need, ceiling: u16? }

// What each fund would need if this motion alone passed, or none for a fund that it doesn't name.
pub data Motion { needs: [Need?; 3], has_passed: Bool }
pub type Motions = List<Motion> where it.size <= 3

// One `--add`.
pub data Question { fund: Int, cents: Int } where 0 <= fund < 3 and -5_00 <= cents <= 10_00
pub type Questions = List<Question> where it.size <= 3

type PerFund = [Int; 3]

pub data Town {
  is_per_100: Bool,
  decimals: UpToOne,
  rounds_to_dollar: Bool,
  installments: UpToTwelve,
  lots: List<Lot>,
  accounts: [Account; 3],
  motions: Motions,
}

// This parcel is in every town, so that a rate is found soon.
const town_hall = Lot { value: 100_00, is_farm: false, has_homestead: false, is_veteran: false }

fn Town.all_lots(self) -> List<Lot> { @lots + [town_hall] }

fn Town.per(self) -> Int {
  if @is_per_100 { 100 } else { 1000 }
}

fn Town.steps_in_one(self) -> Int {
  if @decimals == 1 { 10 } else { 1 }
}

fn rounded(numerator: Int, denominator: Int) -> Int {
  numerator / denominator + if 2 * (numerator % denominator) >= denominator { 1 } else { 0 }
}

fn hundredths(n: Int) -> Text {
  "{if n < 0 { "-" } else { "" }}{n.abs() / 100}.{(n.abs() % 100).zero_pad(2)}"
}

fn Lot.taxable(self) -> Int {
  assessed: Int = if @is_farm { rounded(@value * 625, 1000) } else { @value }
  homestead = if @has_homestead { 25_00 } else { 0 }
  veteran = if @is_veteran { rounded(assessed * 15, 100) } else { 0 }
  max(assessed - homestead - veteran, 0)
}

fn Lot.class(self) -> Str {
  if @is_farm { "Farm" } else { "Home" }
}

fn Town.charge(self, lot: Lot, rate: Int) -> Int {
  unit = if @rounds_to_dollar { 100 } else { 1 }
  rounded(lot.taxable() * rate, @per() * @steps_in_one() * unit) * unit
}

fn Town.raised(self, rate: Int) -> Int { @all_lots().sum(lot => @charge(lot, rate)) }

fn Town.rate(self, need: Int, ceiling: u16?) -> Int {
  var rate = 0
  while @raised(rate) < need {
    if ceiling is some(limit) and (rate + 1) * 100 > Int(limit) * @steps_in_one() { break }
    rate += 1
  }

  rate
}

fn plus_each(needs: PerFund, additions: PerFund) -> PerFund {
  [needs[0] + additions[0], needs[1] + additions[1], needs[2] + additions[2]]
}

fn Town.additions(self, motion: Motion) -> PerFund {
  var additions = [0; 3]
  for at, need in motion.needs {
    if need is some(amended) { additions[at] = amended - @accounts[at].need }
  }

  additions
}

// With the motions that have passed.
fn Town.needs(self) -> PerFund {
  var needs: PerFund = [@accounts[0].need, @accounts[1].need, @accounts[2].need]
  for motion in @motions {
    if motion.has_passed { needs = plus_each(needs, @additions(motion)) }
  }

  needs
}

fn impossibility(needs: PerFund) -> Text? {
  at = try needs.find_where(need => need < 0)
  "F{at} would need {dollars(needs[at])}, which isn't from 0 to a trillion"
}

fn Town.amendment_entry(self, number: Int, motion: Motion) -> Text {
  var changes = List<Text>()
  for at, cents in @additions(motion) {
    if motion.needs[at] is not none { changes.push("\"F{at}\": {hundredths(cents)}") }
  }

  "\{\"name\": \"A{number}\", \"changes\": \{{changes.join(",")}}}"
}

pub fn Town.budget_file(self) -> Text {
  var funds = List<Text>(), amendments = List<Text>()
  for at, account in @accounts {
    ceiling = if account.ceiling is some(limit) { hundredths(limit) } else { "null" }
    funds.push(
      "\{\"name\": \"F{at}\", \"needs\": {hundredths(account.need)}, \"ceiling\": {ceiling}}"
    )
  }

  for at, motion in @motions { amendments.push(@amendment_entry(at, motion)) }

  """
    \{"town": "Model", "rate_per": {@per()}, "rate_decimals": {@decimals},
    "round_to": "{if @rounds_to_dollar { "dollar" } else { "cent" }}",
    "installments": {@installments},
    "classes": [\{"name": "Home"}, \{"name": "Farm", "assessed_percent": 62.5}],
    "exemptions": [\{"name": "Homestead", "amount": 25}, \{"name": "Veteran", "percent": 15}],
    "funds": [{funds.join(",")}],
    "amendments": [{amendments.join(",")}]}
    """
}

// The motions are adopted in the opposite order to the budget's, which mustn't matter.
pub fn Town.options(self, questions: [Question] = []) -> Text {
  var options = ""
  for at, motion in reverse @motions {
    if motion.has_passed { options += " --adopt A{at}" }
  }

  for question in questions {
    options += " --add F{question.fund}={hundredths(question.cents)}"
  }

  options
}

pub fn Town.parcels_file(self) -> Text {
  var text = "parcel,class,value,exemptions\n"
  for at, lot in @all_lots() {
    homestead = if lot.has_homestead { "Homestead" } else { "" }
    veteran = if lot.is_veteran { "Veteran" } else { "" }
    text += "P{at},{lot.class()},{hundredths(lot.value)},{homestead};{veteran}\n"
  }

  text
}

fn Town.bills(self, funds: [Row]) -> Text {
  var rows = "Parcel,Class,Value,Taxable,F0 tax,F1 tax,F2 tax,Bill"
  for number in 1..=@installments { rows += ",Installment {number}" }
  rows += "\n"
  for at, lot in @all_lots() {
    charges = funds.map(fund => @charge(lot, fund.rate))

    // The cents are dealt out like cards.
    var payments = List.filled(@installments, 0)
    for cent in 0..charges.sum() { payments[cent % @installments] += 1 }

    amounts = [Int(lot.value), lot.taxable()] + charges + [charges.sum()] + payments
    rows.add("P{at},{lot.class()},{amounts.map(amount => hundredths(amount)).join(",")}\n")
  }

  rows
}

fn dollars(cents: Int) -> Text {
  "{if cents < 0 { "-" } else { "" }}${hundredths(cents.abs()).with_commas()}"
}

fn plus(difference: Int) -> Str {
  if difference > 0 { "+" } else { "" }
}

fn Town.rate_text(self, rate: Int) -> Text {
  size = if @decimals == 1 { "{rate.abs() / 10}.{rate.abs() % 10}" } else { "{rate.abs()}" }
  if rate < 0 { "-{size}" } else { size }
}

// What the report says of one fund, or of the whole town.
data Row { name: Text, rate: Int, need: Int, raised: Int }

fn Town.fund_rows(self, needs: PerFund) -> List<Row> {
  var rows = List<Row>()
  for at, need in needs {
    rate = @rate(need, @accounts[at].ceiling)
    rows.push(Row { name: "F{at}", rate, need, raised: @raised(rate) })
  }

  rows
}

fn Town.bill(self, lot: Lot, funds: [Row]) -> Int { funds.sum(fund => @charge(lot, fund.rate)) }

fn Town.total_row(self, funds: [Row]) -> Row {
  Row {
    name: "Total",
    rate: funds.sum(fund => fund.rate),
    need: funds.sum(fund => fund.need),
    raised: @all_lots().sum(lot => @bill(lot, funds)),
  }
}

fn Town.shortfalls(self, funds: [Row]) -> Text {
  var text = ""
  for fund in funds {
    if fund.raised >= fund.need { continue }
    needed = @rate(fund.need, none)
    text += "{fund.name} is {dollars(fund.need - fund.raised)} short: it needs a rate of "
    text += "{@rate_text(needed)}, and its ceiling allows {@rate_text(fund.rate)}.\n"
  }

  text
}

// The position of each class's middle lot, found by counting the lots that come before it. Of two
// with the same taxable value, the one that's earlier in the roll comes first.
fn Town.typical_lots(self) -> List<Int> {
  lots = @all_lots()
  var typical = List<Int>()
  for class in ["Home", "Farm"] {
    var members = List<(Int, Int)>()
    for at, lot in lots {
      if lot.class() == class { members.push((lot.taxable(), at)) }
    }

    for member in members {
      below = members.count(other => other < member)
      above = members.count(other => other > member)
      if above == below or above == below + 1 { typical.push(member.1) }
    }
  }

  typical
}

fn Town.heading(self) -> Text {
  lots = @all_lots()
  count = if lots.size == 1 { "1 parcel" } else { "{lots.size} parcels" }
  value = dollars(lots.sum(lot => Int(lot.value)))
  unit = if @rounds_to_dollar { "dollar" } else { "cent" }
  """
    Model
    {count} worth {value}, of which {dollars(lots.sum(lot => lot.taxable()))} is taxable.
    Rates are per ${@per().with_commas()} of taxable value, and charges are rounded to the {unit}.

    """
}

fn Town.rates_and_typical_bills(self, funds: [Row]) -> Text {
  var text = "Fund Rate Needs Raises Surplus\n"
  for row in funds + [@total_row(funds)] {
    text += "{row.name} {@rate_text(row.rate)} {dollars(row.need)} "
    text += "{dollars(row.raised)} {dollars(row.raised - row.need)}\n"
  }

  text += "{@shortfalls(funds)}\nTypical property Parcel Value Taxable Bill\n"
  for at in @typical_lots() {
    lot = @all_lots()[at]
    text += "{lot.class()} P{at} {dollars(lot.value)} {dollars(lot.taxable())} "
    text += "{dollars(@bill(lot, funds))}\n"
  }

  text
}

fn Town.change_row(self, was: Row, now: Row) -> Text {
  (more, rise) = (now.need - was.need, now.rate - was.rate)
  "{now.name} {plus(more)}{dollars(more)} {@rate_text(now.rate)} {plus(rise)}{@rate_text(rise)} "
    + "{dollars(now.raised)} {dollars(now.raised - now.need)}\n"
}

// The amended town's rates are all found afresh, as they would be for a budget of its own.
fn Town.effects(self, was: [Row], additions: PerFund) -> Text {
  needs = plus_each(@needs(), additions)
  if impossibility(needs) is some(reason) { return "That isn't possible: {reason}.\n" }
  now = @fund_rows(needs)
  var text = "Fund Needs New rate Change Raises Surplus\n"
  for at, fund in now {
    if fund != was[at] { text += @change_row(was[at], fund) }
  }

  text += @change_row(@total_row(was), @total_row(now))
  text += "{@shortfalls(now)}\nTypical property New bill Change\n"
  for at in @typical_lots() {
    lot = @all_lots()[at]
    rise = @bill(lot, now) - @bill(lot, was)
    text += "{lot.class()} {dollars(@bill(lot, now))} {plus(rise)}{dollars(rise)}\n"
  }

  text
}

fn asked_for(questions: [Question]) -> PerFund {
  var additions = [0; 3]
  for question in questions { additions[question.fund] += question.cents }
  additions
}

fn Town.report(self, funds: [Row], questions: [Question]) -> Text {
  var text = @heading(), proposals = List<(Text, PerFund)>()
  for at, motion in @motions {
    if motion.has_passed {
      text += "Adopted: A{at}\n"
    } else {
      proposals.push(("A{at}", @additions(motion)))
    }
  }

  if not questions.is_empty() {
    parts = questions.map(asked => "F{asked.fund} {plus(asked.cents)}{dollars(asked.cents)}")
    proposals.push((parts.join(", "), asked_for(questions)))
  }

  text += "\n{@rates_and_typical_bills(funds)}"
  var together = [0; 3]
  for (name, additions) in proposals {
    text += "\n== Amendment: {name} ==\n{@effects(funds, additions)}"
    together = plus_each(together, additions)
  }

  if proposals.size > 1 {
    text += "\n== All the amendments together ==\n{@effects(funds, together)}"
  }

  text
}

fn refusal(option: Str, needs: PerFund) -> CommandResult? {
  CommandResult { exit_code: 2, stderr: "taxrate: {option}: {try impossibility(needs)}\n" }
}

fn exit_code(funds: [Row]) -> u8 {
  if funds.any(fund => fund.raised < fund.need) { 1 } else { 0 }
}

// The report has one space between its columns.
pub fn Town.rates_command(self, questions: [Question]) -> CommandResult {
  if refusal("--adopt", @needs()) is some(refused) { return refused }
  if refusal("--add", plus_each(@needs(), asked_for(questions))) is some(refused) { return refused }
  funds = @fund_rows(@needs())
  CommandResult { exit_code: exit_code(funds), stdout: @report(funds, questions) }
}

pub fn Town.bills_command(self) -> CommandResult {
  if refusal("--adopt", @needs()) is some(refused) { return refused }
  funds = @fund_rows(@needs())
  CommandResult { exit_code: exit_code(funds), stdout: @bills(funds), stderr: @shortfalls(funds) }
}
