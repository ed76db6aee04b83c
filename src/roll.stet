// The town's parcels, read from a CSV file. README.md describes it.
import ./assessment { Relief, exact_taxable }
import ./budget { Budget }
import ./csv_rows { Rows }
import ./ignored_columns { IgnoredColumns }
import ./levy { Base }
import ./mistake { Mistake }
import ./money { Amount, Cents }
import ./names { Names, key_of, trimmed }

// `class`, `exemptions` and `districts` are positions in the budget's lists.
pub data Parcel {
  id: Text,
  class: Size,
  value: Amount,
  exemptions: List<Size> = [],
  districts: List<Size> = [],
  estimate: Amount? = none,  // The first installment, as it was already sent.
}

// Says that the budget has the parcel's class, exemptions and districts, and that none is there
// twice. The districts are in order, so parcels that are in the same ones have equal lists.
// It has an estimate just if the budget has estimates.
pub spec fn Parcel.fits(self, budget: Budget) -> Bool {
  @class < budget.classes.size
    and (every at in @exemptions {
      at < budget.exemptions.size and @exemptions.count_of(at) == 1
    })
    and (every at in @districts { at < budget.districts.size and @districts.count_of(at) == 1 })
    and @districts.is_sorted()
    and (@estimate is not none) == budget.has_estimates
}

// Those of these exemptions that count for the fund.
pub spec fn counted_for(fund: Size, exemptions: [Size], budget: Budget) -> [Size] {
  exemptions.filter(at => at < budget.exemptions.size and budget.exemptions[at].counts_for(fund))
}

pub spec fn Parcel.exact_reliefs(self, fund: Size, budget: Budget) -> [Relief] {
  counted_for(fund, @exemptions, budget)
    .map(at => if at < budget.exemptions.size { budget.exemptions[at].relief } else { :amount(0) })
}

// Says that this is the parcel's taxable value for the fund. It's zero outside the fund's district,
// and otherwise follows from the parcel's value, class and exemptions.
spec fn Parcel.is_taxed_on(self, taxable: Int, fund: Size, budget: Budget) -> Bool {
  if @class >= budget.classes.size or fund >= budget.funds.size { return false }
  if not budget.funds[fund].is_paid_in(@districts) { return taxable == 0 }
  taxable == exact_taxable(@value, budget.classes[@class].assessed_at, @exact_reliefs(fund, budget))
}

fn Parcel.taxable(self, fund: Size, budget: Budget) -> Amount {
  claim @is_taxed_on(result, fund, budget)

  assessed_at = budget.classes[@class].assessed_at
  if not budget.funds[fund].is_paid_in(@districts) { return 0 }
  counted = @exemptions.filter(at => budget.exemptions[at].counts_for(fund))
  reliefs = counted.map(at => budget.exemptions[at].relief)
  assessment.taxable_value(@value, assessed_at, reliefs)
}

// One more exemption never raises a parcel's taxable value, whichever funds it counts for.
pub proof fn an_exemption_never_adds_taxable_value(
  parcel: Parcel,
  exempted: Parcel,
  at: Size,
  fund: Size,
  budget: Budget,
  before: Int,
  after: Int,
) {
  require at < exempted.exemptions.size, parcel.exemptions == exempted.exemptions.without(at)
  require exempted == Parcel { ..parcel, exemptions: exempted.exemptions }
  require parcel.is_taxed_on(before, fund, budget), exempted.is_taxed_on(after, fund, budget)
  claim after <= before

  spec all = exempted.exemptions
  prove all == all[..at] + [all[at]] + all[at + 1..]
  prove parcel.exemptions == all[..at] + all[at + 1..]
  spec left = counted_for(fund, all[..at], budget)
  spec right = counted_for(fund, all[at + 1..], budget)
  prove counted_for(fund, parcel.exemptions, budget) == left + right
  prove counted_for(fund, all, budget) == left + counted_for(fund, [all[at]], budget) + right
  if counted_for(fund, [all[at]], budget).size == 0 {
    prove parcel.exact_reliefs(fund, budget) == exempted.exact_reliefs(fund, budget)
  } else {
    prove parcel.exact_reliefs(fund, budget)
      == exempted.exact_reliefs(fund, budget).without(left.size)
  }
}

// Other modules refer to a parcel by its `place`, which is its position in the roll.
pub type Roll {
  pub readonly parcels: List<Parcel>,
  pub readonly bases: List<Frozen<Base>>,  // One for each fund, in the budget's order.
}
  claim every base in @bases { base.size == @parcels.size }

// Says that each parcel's taxable value for each fund is the one that this budget gives it.
pub spec fn Roll.is_assessed_by(self, budget: Budget) -> Bool {
  @bases.size == budget.funds.size and every fund, base in @bases {
    every place, parcel in @parcels { parcel.is_taxed_on(base[place], fund, budget) }
  }
}

fn base_for(fund: Size, parcels: [Parcel], budget: Budget) -> Base {
  claim if succeeds {
    result.size == parcels.size
      and every place, parcel in parcels { parcel.is_taxed_on(result[place], fund, budget) }
  }

  Base.of(parcels.map(parcel => parcel.taxable(fund, budget))) else fail Mistake {
    message: "no parcel has any taxable value for fund \"{budget.funds[fund].name}\"",
  }
}

// The first fund that has the same district and exemptions as this one, which may be itself.
fn first_taxed_alike(fund: Size, budget: Budget) -> Size {
  require fund < budget.funds.size
  claim result <= fund and budget.funds[result].district == budget.funds[fund].district
  claim every each in budget.exemptions { each.counts_for(result) == each.counts_for(fund) }

  for other in 0..fund {
    is_alike = budget.funds[other].district == budget.funds[fund].district
      and budget.exemptions.all(each => each.counts_for(other) == each.counts_for(fund))
    if is_alike { return other }
  }

  fund
}

// Fails if some fund has nothing to tax.
pub fn Roll.new(take parcels: List<Parcel>, budget: Budget) -> Roll {
  claim if succeeds {
    result.parcels == old parcels and result.is_assessed_by(budget)
  }

  var bases = List<Frozen<Base>>()
  for fund in 0..budget.funds.size {
    invariant bases.size == fund and every done, base in bases {
      base.size == parcels.size
        and every place, parcel in parcels { parcel.is_taxed_on(base[place], done, budget) }
    }

    // Most funds tax the same values, and sharing those saves time and memory on a large roll.
    first = first_taxed_alike(fund, budget)
    prove every parcel in parcels {
      parcel.exact_reliefs(first, budget) == parcel.exact_reliefs(fund, budget)
    }

    bases.push(if first < fund { bases[first] } else { Frozen.of(base_for(fund, parcels, budget)) })
  }

  Roll { parcels, bases }
}

// A parcel's one taxable value, if the budget is uniform.
pub fn Roll.taxable(self, place: Size) -> Amount { @bases[0][place] }

pub proof fn a_uniform_budget_has_one_base(roll: Roll, budget: Budget, fund: Size) {
  require roll.is_assessed_by(budget), budget.is_uniform(), fund < budget.funds.size
  require every each in budget.funds {
    if each.district is some(at) { at < budget.districts.size }
  }

  claim roll.bases[fund] == roll.bases[0]

  prove every parcel in roll.parcels {
    parcel.exact_reliefs(fund, budget) == parcel.exact_reliefs(0, budget)
  } by {
    prove every each in budget.exemptions { each.counts_for(fund) and each.counts_for(0) }
    prove counted_for(fund, parcel.exemptions, budget) == counted_for(0, parcel.exemptions, budget)
  }
}

pub fn Roll.taxable_total(self, fund: Size) -> Cents { @bases[fund].sum(taxable => i128(taxable)) }

// The cells of one row that matter.
type Row { parcel: Str, class: Str, value: Str, exemptions: Str, districts: Str, estimate: Str? }

// Where those cells are.
type Columns {
  parcel: Size,
  class: Size,
  value: Size,
  exemptions: Size,
  districts: Size?,
  estimate: Size?,
}

// The exemptions column is required even if it's empty, so that a misspelled heading can't drop
// them. So are the districts and estimate columns, but only if the budget has those.
fn Columns.new(rows: Rows, budget: Budget) -> Columns {
  Columns {
    parcel: rows.column_named("parcel"),
    class: rows.column_named("class"),
    value: rows.column_named("value"),
    exemptions: rows.column_named("exemptions"),
    districts: if budget.districts.is_empty() { none } else { rows.column_named("districts") },
    estimate: if budget.has_estimates { rows.column_named("estimate") } else { none },
  }
}

fn Columns.current_row(self, rows: Rows) -> Row {
  Row {
    parcel: rows.cell(@parcel),
    class: rows.cell(@class),
    value: rows.cell(@value),
    exemptions: rows.cell(@exemptions),
    districts: if @districts is some(column) { rows.cell(column) } else { "" },
    estimate: if @estimate is some(column) { rows.cell(column) } else { none },
  }
}

// Turns rows into parcels, and remembers which it has seen.
type Assessor {
  budget: read Budget,
  classes: Names,
  exemptions: Names,
  districts: Names,
  seen: Names,
}
  claim @classes.keys == @budget.classes.map(class => key_of(class.name))
  claim @exemptions.keys == @budget.exemptions.map(exemption => key_of(exemption.name))
  claim @districts.keys == @budget.districts.map(name => key_of(name))

fn Assessor.new(budget: Budget) -> Assessor {
  Assessor {
    budget,
    classes: budget.class_names(),
    exemptions: budget.exemption_names(),
    districts: budget.district_names(),
    seen: Names.of("parcel", []),
  }
}

fn names_in(cell: Str) -> List<Str> {
  var names = List<Str>()
  for part in cell.split(';') {
    name = trimmed(part)
    if not name.is_empty() { names.push(name) }
  }

  names
}

// Says that these are the districts with these names, and no others.
spec fn are_named(districts: [Size], names: [Str], budget: Budget) -> Bool {
  districts.size == names.size and every name in names {
    any at in districts {
      at < budget.districts.size and key_of(budget.districts[at]) == key_of(name)
    }
  }
}

fn Assessor.find_districts(self, names: [Str]) -> List<Size> {
  claim if succeeds {
    result.is_sorted()
      and every at in result { at < @budget.districts.size and result.count_of(at) == 1 }
  }

  claim if succeeds { are_named(result, names, @budget) }

  @districts.positions_of(names).sorted()
}

fn amount_in(cell: Str, column: Str) -> Amount {
  money.parse_amount(cell) else fail Mistake {
    message: "the {column} \"{cell}\" isn't dollars and cents from 0 to a trillion",
  }
}

// A blank cell means that no estimate was sent.
fn estimate_in(cell: Str) -> Amount {
  if cell.is_blank() { 0 } else { amount_in(cell, "estimate") }
}

fn Assessor.assess(edit self, row: Row) -> Parcel {
  proved require (row.estimate is not none) == @budget.has_estimates
  claim if succeeds { result.fits(@budget) }

  // The value, the class, the exemptions and the districts are those that the row names.
  claim if succeeds {
    result.id == trimmed(row.parcel)
      and money.parse_amount(row.value) == result.value
      and key_of(@budget.classes[result.class].name) == key_of(row.class)
  }

  spec named = names_in(row.exemptions)
  claim if succeeds {
    result.exemptions.size == named.size and every at, position in result.exemptions {
      key_of(@budget.exemptions[position].name) == key_of(named[at])
    }
  }

  claim if succeeds {
    are_named(result.districts, names_in(row.districts), @budget)
  }

  // So is the estimate, which is zero if its cell is blank.
  claim if succeeds and row.estimate is some(cell) {
    if cell.is_blank() { result.estimate == 0 } else { result.estimate == money.parse_amount(cell) }
  }

  @seen.add(row.parcel)
  class = @classes.position(row.class)
  value = amount_in(row.value, "value")
  exemptions = @exemptions.positions_of(names_in(row.exemptions))
  districts = @find_districts(names_in(row.districts))
  estimate = row.estimate.map(cell => estimate_in(cell))
  Parcel { id: trimmed(row.parcel), class, value, exemptions, districts, estimate }
}

fn read_parcels(text: Str, budget: Budget, edit ignored: IgnoredColumns) -> List<Parcel> {
  claim if succeeds {
    every parcel in result { parcel.fits(budget) }
  }

  var assessor = Assessor.new(budget), parcels = List<Parcel>()
  var rows = Rows.open(text) else return parcels
  columns = Columns.new(rows, budget) catch e { fail e.at(rows.line()) }
  ignored.read_header(rows)
  while rows.next() {
    parcels.push(assessor.assess(columns.current_row(rows)) catch e { fail e.at(rows.line()) })
    ignored.read_row(rows)
  }

  parcels
}

pub fn read_roll(text: Str, budget: Budget, edit ignored: IgnoredColumns) -> Roll {
  claim if succeeds {
    result.is_assessed_by(budget) and every parcel in result.parcels { parcel.fits(budget) }
  }

  Roll.new(read_parcels(text, budget, edit ignored), budget)
}
