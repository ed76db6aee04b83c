// The report for the hearing.
import unicode { Align }
import ./areas { Area, area_name, areas_of }
import ./billing { Rules }
import ./budget { Budget, Change }
import ./levy { exact_revenue }
import ./money { Cents, dollar_change, dollars }
import ./plain_text { line_of }
import ./plan { Plan }
import ./roll { Parcel, Roll }
import ./typical

// What the report is about. `examples` are the places of the typical parcels, by area and then by
// class. They're chosen at `plan`'s rates, and every amendment shows the same ones.
type Hearing {
  budget: read Budget,
  roll: read Roll,
  plan: read Plan,
  areas: List<Area>,
  examples: List<Size>,
}

fn Hearing.new(budget: Budget, roll: Roll, plan: Plan) -> Hearing {
  areas = areas_of(roll.parcels)
  examples =
    areas.flat_map(area => typical.typical_parcels(area.places, roll, plan, budget.classes.size))
  Hearing { budget, roll, plan, areas, examples }
}

// The first `labels` columns are aligned left, and the figures after them right.
fn table_of(rows: [List<Text>], labels: Int) -> Text {
  var alignments = List.filled(labels, Align.left)
  alignments.grow_to(rows[0].size, Align.right)
  unicode.format_table(rows, alignments)
}

fn heading(budget: Budget, roll: Roll) -> Text {
  parcels = roll.parcels.size.with_noun("parcel", "parcels")
  value = dollars(roll.parcels.sum(parcel => i128(parcel.value)))
  taxable = if budget.is_uniform() {
    ", of which {dollars(roll.taxable_total(0))} is taxable"
  } else {
    ""
  }

  rules = budget.rules
  per = "${rules.per.with_commas()} of taxable value"
  var text = line_of(budget.town)
  text += "{parcels} worth {value}{taxable}.\n"
  text += "Rates are per {per}, and charges are rounded to the {rules.rounding.name}.\n"
  for name in budget.adopted { text += line_of("Adopted: {name}") }
  text
}

// One row of a table of rates, for a fund or for the whole town.
type Figures { name: Str, rate: i128, need: Cents, revenue: Cents }

// A row for each fund, and then one for their total.
fn figures_of(plan: Plan) -> List<Figures> {
  claim result.size == plan.funds.size + 1
  claim every at, line in plan.funds {
    result[at].name == line.fund.name
      and result[at].need == line.fund.need
      and result[at].rate == line.levy.rate
      and result[at].revenue == exact_revenue(plan.rules, line.base, line.levy.rate)
  }

  // The last row is the sum of the others, and its revenue is what the bills add up to.
  spec funds = result[..plan.funds.size]
  spec total = result[plan.funds.size]
  claim total.rate == funds.sum(row => row.rate) and total.need == funds.sum(row => row.need)
  claim total.revenue == funds.sum(row => row.revenue)
  claim total.revenue == plan.billed()

  var rows = List<Figures>()
  for line in plan.funds {
    rows.push(Figures {
      name: line.fund.name,
      rate: line.levy.rate,
      need: line.fund.need,
      revenue: line.levy.revenue,
    })
  }

  rows.push(Figures {
    name: "Total",
    rate: plan.rate(),
    need: plan.need(),
    revenue: plan.revenue(),
  })

  rows
}

fn Hearing.rate_table(self) -> Text {
  is_uniform = @budget.is_uniform()
  var header: List<Text> = ["Fund"]
  if not is_uniform { header += ["Paid by", "Taxable"] }
  var rows: List<List<Text>> = [header + ["Rate", "Needs", "Raises", "Surplus"]]
  for at, row in figures_of(@plan) {
    var cells: List<Text> = [row.name]
    rate = @plan.rules.rate_text(row.rate)
    if is_uniform {
      cells.push(rate)
    } else if @budget.funds.get(at) is some(fund) {
      paid_by = if fund.district is some(district) { @budget.districts[district] } else { "Town" }
      cells += [paid_by, dollars(@roll.taxable_total(at)), rate]
    } else {
      cells += ["", "", ""]  // Perhaps nobody pays the sum of all the rates.
    }

    rows.push(cells + [dollars(row.need), dollars(row.revenue), dollars(row.revenue - row.need)])
  }

  table_of(rows, labels: if is_uniform { 1 } else { 2 })
}

// A sentence for each fund that its ceiling holds back.
pub fn shortfalls(plan: Plan) -> Text {
  var text = ""
  for line in plan.funds {
    if not line.is_short() { continue }
    needed = plan.rules.rate_text(line.levy.rate_needed)
    allowed = plan.rules.rate_text(line.levy.rate)
    reason = "it needs a rate of {needed}, and its ceiling allows {allowed}"
    text += line_of("{line.fund.name} is {dollars(-line.surplus())} short: {reason}.")
  }

  text
}

fn Hearing.area_table(self) -> Text {
  var rows: List<List<Text>> = [["Area", "Parcels", "Rate"]]
  for area in @areas {
    rate = @plan.rules.rate_text(@plan.rate_in(area.districts))
    rows.push([area_name(area.districts, @budget), area.places.size.with_commas(), rate])
  }

  table_of(rows, labels: 1)
}

// The headings of the cells that `labels_of` gives.
fn Hearing.label_headings(self) -> List<Text> {
  if @budget.is_uniform() { ["Typical property"] } else { ["Typical property", "Area"] }
}

fn Hearing.labels_of(self, parcel: Parcel) -> List<Text> {
  class = @budget.classes[parcel.class].name
  if @budget.is_uniform() { [class] } else { [class, area_name(parcel.districts, @budget)] }
}

fn Hearing.typical_table(self) -> Text {
  var header = @label_headings() + ["Parcel", "Value"]
  if @budget.is_uniform() { header.push("Taxable") }
  var rows: List<List<Text>> = [header + ["Bill"]]
  for place in @examples {
    parcel = @roll.parcels[place]
    var cells = @labels_of(parcel) + [parcel.id, dollars(parcel.value)]
    if @budget.is_uniform() { cells.push(dollars(@roll.taxable(place, 0))) }
    rows.push(cells + [dollars(@plan.bill_total(place))])
  }

  table_of(rows, labels: @label_headings().size + 1)
}

// The cells under "New rate" and "Change".
fn rate_change(rules: Rules, before: i128, after: i128) -> List<Text> {
  [rules.rate_text(after), money.signed(after - before, rules.rate_text(after - before))]
}

// Leaves out the funds that the amendment doesn't change.
fn Hearing.rate_changes(self, amended: Plan) -> Text {
  var rows: List<List<Text>> = [["Fund", "Needs", "New rate", "Change", "Raises", "Surplus"]]
  before = figures_of(@plan)
  for at, row in figures_of(amended) {
    is_total = at == @plan.funds.size
    if row.need == before[at].need and not is_total { continue }
    var cells: List<Text> = [row.name, dollar_change(row.need - before[at].need)]
    if is_total and not @budget.is_uniform() {
      cells += ["", ""]
    } else {
      cells += rate_change(@plan.rules, before[at].rate, row.rate)
    }

    rows.push(cells + [dollars(row.revenue), dollars(row.revenue - row.need)])
  }

  table_of(rows, labels: 1)
}

fn Hearing.area_changes(self, amended: Plan) -> Text {
  var rows: List<List<Text>> = [["Area", "New rate", "Change"]]
  for area in @areas {
    rates = rate_change(@plan.rules, @plan.rate_in(area.districts), amended.rate_in(area.districts))
    rows.push([area_name(area.districts, @budget)] + rates)
  }

  table_of(rows, labels: 1)
}

fn Hearing.bill_changes(self, amended: Plan) -> Text {
  var rows: List<List<Text>> = [@label_headings() + ["New bill", "Change"]]
  for place in @examples {
    before = @plan.bill_total(place)
    after = amended.bill_total(place)
    rows.push(@labels_of(@roll.parcels[place]) + [dollars(after), dollar_change(after - before)])
  }

  table_of(rows, labels: @label_headings().size)
}

fn Hearing.effects(self, changes: [Change]) -> Text {
  // Cuts that are possible one at a time may not be together.
  amended = @plan.amended(changes) catch e { return line_of("That isn't possible: {e.message}.") }

  var tables: List<Text> = [@rate_changes(amended) + shortfalls(amended)]
  if not @budget.is_uniform() { tables.push(@area_changes(amended)) }
  tables.push(@bill_changes(amended))
  tables.join("\n")
}

pub fn hearing_report(budget: Budget, roll: Roll, plan: Plan) -> Text {
  proved require plan.is_for(budget, roll)

  hearing = Hearing.new(budget, roll, plan)
  var sections: List<Text> = [heading(budget, roll), hearing.rate_table() + shortfalls(plan)]
  if not budget.is_uniform() { sections.push(hearing.area_table()) }
  sections.push(hearing.typical_table())
  for amendment in budget.amendments {
    sections.push(line_of("== Amendment: {amendment.name} ==") + hearing.effects(amendment.changes))
  }

  // Each rate is rounded up to a printable one, so the separate effects needn't add up to this.
  if budget.amendments.size > 1 {
    sections.push(
      "== All the amendments together ==\n" + hearing.effects(budget.proposed_changes())
    )
  }

  sections.join("\n")
}
