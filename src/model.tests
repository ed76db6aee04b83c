// A slow, plain model of the spec, which shares no code with the program. It tries every rate from
// zero up, so its towns are tiny. All money is in cents.

pub type Value = Int where 0 <= it <= 300_00
pub type Need = Int where 0 <= it <= 20_00
pub type UpToOne = Int where 0 <= it <= 1
pub type UpToTwelve = Int where 1 <= it <= 12

pub data Lot { value: Value, is_farm: Bool, has_homestead: Bool, is_veteran: Bool }

// `ceiling` is in hundredths, and `amended_need` is the need under the town's one amendment.
pub data Account { need: Need, amended_need: Need, ceiling: u16? }

pub data Town {
  is_per_100: Bool,
  decimals: UpToOne,
  rounds_to_dollar: Bool,
  installments: UpToTwelve,
  lots: List<Lot>,
  accounts: [Account; 2],
}

// This parcel is in every town, so that a rate is found soon.
const town_hall = Lot { value: 100_00, is_farm: false, has_homestead: false, is_veteran: false }

fn Town.all_lots(self) -> List<Lot> { @lots + [town_hall] }

fn Town.per(self) -> Int {
  if @is_per_100 { 100 } else { 1000 }
}

fn Town.steps_in_one(self) -> Int {
  if @decimals == 1 { 10 } else { 1 }
}

fn rounded(numerator: Int, denominator: Int) -> Int {
  numerator / denominator + if 2 * (numerator % denominator) >= denominator { 1 } else { 0 }
}

fn hundredths(n: Int) -> Text {
  "{if n < 0 { "-" } else { "" }}{n.abs() / 100}.{(n.abs() % 100).zero_pad(2)}"
}

fn Lot.taxable(self) -> Int {
  assessed: Int = if @is_farm { rounded(@value * 625, 1000) } else { @value }
  homestead = if @has_homestead { 25_00 } else { 0 }
  veteran = if @is_veteran { rounded(assessed * 15, 100) } else { 0 }
  max(assessed - homestead - veteran, 0)
}

fn Lot.class(self) -> Str {
  if @is_farm { "Farm" } else { "Home" }
}

fn Town.charge(self, lot: Lot, rate: Int) -> Int {
  unit = if @rounds_to_dollar { 100 } else { 1 }
  rounded(lot.taxable() * rate, @per() * @steps_in_one() * unit) * unit
}

fn Town.raised(self, rate: Int) -> Int { @all_lots().sum(lot => @charge(lot, rate)) }

fn Town.rate(self, account: Account) -> Int {
  var rate = 0
  while @raised(rate) < account.need {
    if account.ceiling is some(ceiling) and (rate + 1) * 100 > Int(ceiling) * @steps_in_one() {
      break
    }

    rate += 1
  }

  rate
}

pub fn Town.amended(self) -> Town {
  var town = self
  for edit account in town.accounts { account.need = account.amended_need }
  town
}

pub fn Town.is_short(self) -> Bool {
  @accounts.any(account => @raised(@rate(account)) < account.need)
}

pub fn Town.budget_file(self) -> Text {
  var funds = List<Text>(), changes = List<Text>()
  for at, account in @accounts {
    ceiling = if account.ceiling is some(limit) { hundredths(limit) } else { "null" }
    funds.push(
      "\{\"name\": \"F{at}\", \"needs\": {hundredths(account.need)}, \"ceiling\": {ceiling}}"
    )
    changes.push("\"F{at}\": {hundredths(account.amended_need - account.need)}")
  }

  """
    \{"town": "Model", "rate_per": {@per()}, "rate_decimals": {@decimals},
    "round_to": "{if @rounds_to_dollar { "dollar" } else { "cent" }}",
    "installments": {@installments},
    "classes": [\{"name": "Home"}, \{"name": "Farm", "assessed_percent": 62.5}],
    "exemptions": [\{"name": "Homestead", "amount": 25}, \{"name": "Veteran", "percent": 15}],
    "funds": [{funds.join(",")}],
    "amendments": [\{"name": "A", "changes": \{{changes.join(",")}}}]}
    """
}

pub fn Town.parcels_file(self) -> Text {
  var text = "parcel,class,value,exemptions\n"
  for at, lot in @all_lots() {
    homestead = if lot.has_homestead { "Homestead" } else { "" }
    veteran = if lot.is_veteran { "Veteran" } else { "" }
    text += "P{at},{lot.class()},{hundredths(lot.value)},{homestead};{veteran}\n"
  }

  text
}

// The bills' rows, without their header.
pub fn Town.bills(self) -> Text {
  rates = @accounts.map(account => @rate(account))
  var rows = ""
  for at, lot in @all_lots() {
    charges = rates.map(rate => @charge(lot, rate))

    // The cents are dealt out like cards.
    var payments = List.filled(@installments, 0)
    for cent in 0..charges.sum() { payments[cent % @installments] += 1 }

    amounts = [Int(lot.value), lot.taxable()] + charges + [charges.sum()] + payments
    rows.add("P{at},{lot.class()},{amounts.map(amount => hundredths(amount)).join(",")}\n")
  }

  rows
}

// The town's rate, its revenue and its surplus, as the report prints them.
pub fn Town.totals(self) -> (Text, Text, Text) {
  rates = @accounts.map(account => @rate(account))
  rate = if @decimals == 1 { "{rates.sum() / 10}.{rates.sum() % 10}" } else { "{rates.sum()}" }
  revenue = rates.sum(each_rate => @raised(each_rate))
  surplus = revenue - @accounts.sum(account => account.need)
  (rate, hundredths(revenue), hundredths(surplus))
}
