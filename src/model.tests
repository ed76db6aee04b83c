// A slow, plain model of the spec, which shares no code with the program. It tries every rate from
// zero up, so its towns are tiny. All money is in cents.

pub type Value = Int where 0 <= it <= 300_00
pub type Need = Int where 0 <= it <= 20_00
pub type UpToOne = Int where 0 <= it <= 1
pub type UpToTwelve = Int where 1 <= it <= 12

pub data Lot { value: Value, is_farm: Bool, has_homestead: Bool, is_veteran: Bool }

// `ceiling` is in hundredths, and `amended_need` is the need under the town's one amendment.
pub data Account { need: Need, amended_need: Need, ceiling: u16? }

pub data Town {
  is_per_100: Bool,
  decimals: UpToOne,
  rounds_to_dollar: Bool,
  installments: UpToTwelve,
  lots: List<Lot>,
  accounts: [Account; 2],
}

// This parcel is in every town, so that a rate is found soon.
const town_hall = Lot { value: 100_00, is_farm: false, has_homestead: false, is_veteran: false }

fn Town.all_lots(self) -> List<Lot> { @lots + [town_hall] }

fn Town.per(self) -> Int {
  if @is_per_100 { 100 } else { 1000 }
}

fn Town.steps_in_one(self) -> Int {
  if @decimals == 1 { 10 } else { 1 }
}

fn rounded(numerator: Int, denominator: Int) -> Int {
  numerator / denominator + if 2 * (numerator % denominator) >= denominator { 1 } else { 0 }
}

fn hundredths(n: Int) -> Text {
  "{if n < 0 { "-" } else { "" }}{n.abs() / 100}.{(n.abs() % 100).zero_pad(2)}"
}

fn Lot.taxable(self) -> Int {
  assessed: Int = if @is_farm { rounded(@value * 625, 1000) } else { @value }
  homestead = if @has_homestead { 25_00 } else { 0 }
  veteran = if @is_veteran { rounded(assessed * 15, 100) } else { 0 }
  max(assessed - homestead - veteran, 0)
}

fn Lot.class(self) -> Str {
  if @is_farm { "Farm" } else { "Home" }
}

fn Town.charge(self, lot: Lot, rate: Int) -> Int {
  unit = if @rounds_to_dollar { 100 } else { 1 }
  rounded(lot.taxable() * rate, @per() * @steps_in_one() * unit) * unit
}

fn Town.raised(self, rate: Int) -> Int { @all_lots().sum(lot => @charge(lot, rate)) }

fn Town.rate(self, account: Account) -> Int {
  var rate = 0
  while @raised(rate) < account.need {
    if account.ceiling is some(ceiling) and (rate + 1) * 100 > Int(ceiling) * @steps_in_one() {
      break
    }

    rate += 1
  }

  rate
}

pub fn Town.amended(self) -> Town {
  var town = self
  for edit account in town.accounts { account.need = account.amended_need }
  town
}

pub fn Town.is_short(self) -> Bool {
  @accounts.any(account => @raised(@rate(account)) < account.need)
}

pub fn Town.budget_file(self) -> Text {
  var funds = List<Text>(), changes = List<Text>()
  for at, account in @accounts {
    ceiling = if account.ceiling is some(limit) { hundredths(limit) } else { "null" }
    funds.push(
      "\{\"name\": \"F{at}\", \"needs\": {hundredths(account.need)}, \"ceiling\": {ceiling}}"
    )
    changes.push("\"F{at}\": {hundredths(account.amended_need - account.need)}")
  }

  """
    \{"town": "Model", "rate_per": {@per()}, "rate_decimals": {@decimals},
    "round_to": "{if @rounds_to_dollar { "dollar" } else { "cent" }}",
    "installments": {@installments},
    "classes": [\{"name": "Home"}, \{"name": "Farm", "assessed_percent": 62.5}],
    "exemptions": [\{"name": "Homestead", "amount": 25}, \{"name": "Veteran", "percent": 15}],
    "funds": [{funds.join(",")}],
    "amendments": [\{"name": "A", "changes": \{{changes.join(",")}}}]}
    """
}

pub fn Town.parcels_file(self) -> Text {
  var text = "parcel,class,value,exemptions\n"
  for at, lot in @all_lots() {
    homestead = if lot.has_homestead { "Homestead" } else { "" }
    veteran = if lot.is_veteran { "Veteran" } else { "" }
    text += "P{at},{lot.class()},{hundredths(lot.value)},{homestead};{veteran}\n"
  }

  text
}

// The bills' rows, without their header.
pub fn Town.bills(self) -> Text {
  rates = @accounts.map(account => @rate(account))
  var rows = ""
  for at, lot in @all_lots() {
    charges = rates.map(rate => @charge(lot, rate))

    // The cents are dealt out like cards.
    var payments = List.filled(@installments, 0)
    for cent in 0..charges.sum() { payments[cent % @installments] += 1 }

    amounts = [Int(lot.value), lot.taxable()] + charges + [charges.sum()] + payments
    rows.add("P{at},{lot.class()},{amounts.map(amount => hundredths(amount)).join(",")}\n")
  }

  rows
}

fn dollars(cents: Int) -> Text {
  "{if cents < 0 { "-" } else { "" }}${hundredths(cents.abs()).with_commas()}"
}

fn plus(difference: Int) -> Str {
  if difference > 0 { "+" } else { "" }
}

fn Town.rate_text(self, rate: Int) -> Text {
  size = if @decimals == 1 { "{rate.abs() / 10}.{rate.abs() % 10}" } else { "{rate.abs()}" }
  if rate < 0 { "-{size}" } else { size }
}

// What the report says of one fund, or of the whole town.
data Row { name: Text, rate: Int, need: Int, raised: Int }

fn Town.fund_rows(self) -> List<Row> {
  var rows = List<Row>()
  for at, account in @accounts {
    rate = @rate(account)
    rows.push(Row { name: "F{at}", rate, need: account.need, raised: @raised(rate) })
  }

  rows
}

fn Town.bill(self, lot: Lot, funds: [Row]) -> Int { funds.sum(fund => @charge(lot, fund.rate)) }

fn Town.total_row(self, funds: [Row]) -> Row {
  Row {
    name: "Total",
    rate: funds.sum(fund => fund.rate),
    need: funds.sum(fund => fund.need),
    raised: @all_lots().sum(lot => @bill(lot, funds)),
  }
}

pub fn Town.shortfalls(self) -> Text {
  var text = ""
  for at, fund in @fund_rows() {
    if fund.raised >= fund.need { continue }
    needed = @rate(Account { ..@accounts[at], ceiling: none })
    text += "{fund.name} is {dollars(fund.need - fund.raised)} short: it needs a rate of "
    text += "{@rate_text(needed)}, and its ceiling allows {@rate_text(fund.rate)}.\n"
  }

  text
}

// The position of each class's middle lot, found by counting the lots that come before it. Of two
// with the same taxable value, the one that's earlier in the roll comes first.
fn Town.typical_lots(self) -> List<Int> {
  lots = @all_lots()
  var typical = List<Int>()
  for class in ["Home", "Farm"] {
    var members = List<(Int, Int)>()
    for at, lot in lots {
      if lot.class() == class { members.push((lot.taxable(), at)) }
    }

    for member in members {
      below = members.count(other => other < member)
      above = members.count(other => other > member)
      if above == below or above == below + 1 { typical.push(member.1) }
    }
  }

  typical
}

fn Town.heading(self) -> Text {
  lots = @all_lots()
  count = if lots.size == 1 { "1 parcel" } else { "{lots.size} parcels" }
  value = dollars(lots.sum(lot => Int(lot.value)))
  unit = if @rounds_to_dollar { "dollar" } else { "cent" }
  """
    Model
    {count} worth {value}, of which {dollars(lots.sum(lot => lot.taxable()))} is taxable.
    Rates are per ${@per().with_commas()} of taxable value, and charges are rounded to the {unit}.

    """
}

fn Town.rates_and_typical_bills(self) -> Text {
  funds = @fund_rows()
  var text = "Fund Rate Needs Raises Surplus\n"
  for row in funds + [@total_row(funds)] {
    text += "{row.name} {@rate_text(row.rate)} {dollars(row.need)} "
    text += "{dollars(row.raised)} {dollars(row.raised - row.need)}\n"
  }

  text += "{@shortfalls()}\nTypical property Parcel Value Taxable Bill\n"
  for at in @typical_lots() {
    lot = @all_lots()[at]
    text += "{lot.class()} P{at} {dollars(lot.value)} {dollars(lot.taxable())} "
    text += "{dollars(@bill(lot, funds))}\n"
  }

  text
}

fn Town.change_row(self, was: Row, now: Row) -> Text {
  (more, rise) = (now.need - was.need, now.rate - was.rate)
  "{now.name} {plus(more)}{dollars(more)} {@rate_text(now.rate)} {plus(rise)}{@rate_text(rise)} "
    + "{dollars(now.raised)} {dollars(now.raised - now.need)}\n"
}

// The amended town's rates are all found afresh, as they would be for a budget of its own.
fn Town.effects(self, amended: Town) -> Text {
  (was, now) = (@fund_rows(), amended.fund_rows())
  var text = "Fund Needs New rate Change Raises Surplus\n"
  for at, fund in now {
    if fund != was[at] { text += @change_row(was[at], fund) }
  }

  text += @change_row(@total_row(was), @total_row(now))
  text += "{amended.shortfalls()}\nTypical property New bill Change\n"
  for at in @typical_lots() {
    lot = @all_lots()[at]
    rise = @bill(lot, now) - @bill(lot, was)
    text += "{lot.class()} {dollars(@bill(lot, now))} {plus(rise)}{dollars(rise)}\n"
  }

  text
}

// The whole report, with one space between its columns.
pub fn Town.report(self) -> Text {
  "{@heading()}\n{@rates_and_typical_bills()}\n== Amendment: A ==\n{@effects(@amended())}"
}
