// The report for the hearing.
import printf
import unicode { Align }
import ./budget { Budget, Change }
import ./levy { exact_revenue }
import ./money { Cents, dollar_change, dollars }
import ./plan { Plan }
import ./roll { Roll }
import ./typical

// The first `labels` columns are aligned left, and the figures after them right.
fn table_of(rows: [List<Text>], labels: Int) -> Text {
  var alignments = List.filled(labels, Align.left)
  alignments.grow_to(rows[0].size, Align.right)
  unicode.format_table(rows, alignments)
}

// A name from a file may have characters that a terminal would act on.
fn line_of(text: Str) -> Text { "{printf.replace_control_chars(text)}\n" }

fn heading(budget: Budget, roll: Roll) -> Text {
  parcels = roll.parcels.size.with_noun("parcel", "parcels")
  value = dollars(roll.parcels.sum(parcel => i128(parcel.value)))
  taxable = dollars(roll.bases[0].sum(each => i128(each)))
  rules = budget.rules
  per = "${rules.per.with_commas()} of taxable value"
  var text = line_of(budget.town)
  text += "{parcels} worth {value}, of which {taxable} is taxable.\n"
  text += "Rates are per {per}, and charges are rounded to the {rules.rounding.name}.\n"
  for name in budget.adopted { text += line_of("Adopted: {name}") }
  text
}

// One row of a table of rates, for a fund or for the whole town.
type Figures { name: Str, rate: i128, need: Cents, revenue: Cents }

// A row for each fund, and then one for their total.
fn figures_of(plan: Plan) -> List<Figures> {
  claim result.size == plan.funds.size + 1
  claim every at, line in plan.funds {
    result[at].name == line.fund.name
      and result[at].need == line.fund.need
      and result[at].rate == line.levy.rate
      and result[at].revenue == exact_revenue(plan.rules, line.base, line.levy.rate)
  }

  // The last row is the sum of the others, and its revenue is what the bills add up to.
  spec funds = result[..plan.funds.size]
  spec total = result[plan.funds.size]
  claim total.rate == funds.sum(row => row.rate) and total.need == funds.sum(row => row.need)
  claim total.revenue == funds.sum(row => row.revenue)
  claim total.revenue == plan.billed()

  var rows = List<Figures>()
  for line in plan.funds {
    rows.push(Figures {
      name: line.fund.name,
      rate: line.levy.rate,
      need: line.fund.need,
      revenue: line.levy.revenue,
    })
  }

  rows.push(Figures {
    name: "Total",
    rate: plan.rate(),
    need: plan.need(),
    revenue: plan.revenue(),
  })

  rows
}

fn rate_table(plan: Plan) -> Text {
  var rows: List<List<Text>> = [["Fund", "Rate", "Needs", "Raises", "Surplus"]]
  for row in figures_of(plan) {
    rows.push([
      row.name,
      plan.rules.rate_text(row.rate),
      dollars(row.need),
      dollars(row.revenue),
      dollars(row.revenue - row.need),
    ])
  }

  table_of(rows, labels: 1)
}

// A sentence for each fund that its ceiling holds back.
pub fn shortfalls(plan: Plan) -> Text {
  var text = ""
  for line in plan.funds {
    if not line.is_short() { continue }
    needed = plan.rules.rate_text(line.levy.rate_needed)
    allowed = plan.rules.rate_text(line.levy.rate)
    reason = "it needs a rate of {needed}, and its ceiling allows {allowed}"
    text += line_of("{line.fund.name} is {dollars(-line.surplus())} short: {reason}.")
  }

  text
}

fn typical_table(budget: Budget, roll: Roll, plan: Plan, examples: [Size]) -> Text {
  var rows: List<List<Text>> = [["Typical property", "Parcel", "Value", "Taxable", "Bill"]]
  for place in examples {
    parcel = roll.parcels[place]
    rows.push([
      budget.classes[parcel.class].name,
      parcel.id,
      dollars(parcel.value),
      dollars(roll.taxable(place)),
      dollars(plan.bill(place).total),
    ])
  }

  table_of(rows, labels: 2)
}

// Leaves out the funds that the amendment doesn't change.
fn rate_changes(plan: Plan, amended: Plan) -> Text {
  var rows: List<List<Text>> = [["Fund", "Needs", "New rate", "Change", "Raises", "Surplus"]]
  before = figures_of(plan)
  for at, row in figures_of(amended) {
    is_total = at == plan.funds.size
    if row.need == before[at].need and not is_total { continue }
    rise = row.rate - before[at].rate
    rows.push([
      row.name,
      dollar_change(row.need - before[at].need),
      plan.rules.rate_text(row.rate),
      money.signed(rise, plan.rules.rate_text(rise)),
      dollars(row.revenue),
      dollars(row.revenue - row.need),
    ])
  }

  table_of(rows, labels: 1)
}

fn bill_changes(budget: Budget, roll: Roll, plan: Plan, amended: Plan, examples: [Size]) -> Text {
  var rows: List<List<Text>> = [["Typical property", "New bill", "Change"]]
  for place in examples {
    parcel = roll.parcels[place]
    before = plan.bill(place).total
    after = amended.bill(place).total
    rows.push([budget.classes[parcel.class].name, dollars(after), dollar_change(after - before)])
  }

  table_of(rows, labels: 1)
}

fn effects(budget: Budget, roll: Roll, plan: Plan, changes: [Change], examples: [Size]) -> Text {
  // Cuts that are possible one at a time may not be together.
  amended = plan.amended(changes) catch e { return line_of("That isn't possible: {e.message}.") }

  rates = rate_changes(plan, amended) + shortfalls(amended)
  "{rates}\n{bill_changes(budget, roll, plan, amended, examples)}"
}

pub fn hearing_report(budget: Budget, roll: Roll, plan: Plan) -> Text {
  proved require plan.is_for(budget, roll)

  examples = typical.typical_parcels(roll, plan, budget.classes.size)
  var sections: List<Text> = [
    heading(budget, roll),
    rate_table(plan) + shortfalls(plan),
    typical_table(budget, roll, plan, examples),
  ]
  for amendment in budget.amendments {
    sections.push(
      line_of("== Amendment: {amendment.name} ==")
        + effects(budget, roll, plan, amendment.changes, examples)
    )
  }

  // Each rate is rounded up to a printable one, so the separate effects needn't add up to this.
  if budget.amendments.size > 1 {
    changes = budget.proposed_changes()
    sections.push(
      "== All the amendments together ==\n" + effects(budget, roll, plan, changes, examples)
    )
  }

  sections.join("\n")
}
