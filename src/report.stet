// The report for the hearing.
import printf
import unicode { Align }
import ./budget { Budget }
import ./money { dollars }
import ./plan { FundLevy, Plan }
import ./roll { Parcel, Roll }
import ./typical

// The first `labels` columns are aligned left, and the figures after them right.
fn table_of(rows: [List<Text>], labels: Int) -> Text {
  columns = rows[0].size
  unicode.format_table(rows, List.filled_by(columns, at => if at < labels {
    Align.left
  } else {
    Align.right
  }))
}

// A name from a file may have characters that a terminal would act on.
fn line_of(text: Str) -> Text { "{printf.replace_control_chars(text)}\n" }

fn heading(budget: Budget, roll: Roll) -> Text {
  value = dollars(roll.sum(parcel => i128(parcel.value)))
  taxable = dollars(roll.sum(parcel => i128(parcel.taxable)))
  rules = budget.rules
  line_of(budget.town)
    + "{roll.size.with_noun("parcel", "parcels")} worth {value}, of which {taxable} is taxable.\n"
    + "Rates are per ${rules.per.with_commas()} of taxable value, and charges are rounded to the {rules.rounding.name}.\n"
}

fn rate_table(plan: Plan) -> Text {
  var rows: List<List<Text>> = [["Fund", "Rate", "Needs", "Raises", "Surplus"]]
  for line in plan.funds {
    rows.push([
      line.fund.name,
      plan.rules.rate_text(line.levy.rate),
      dollars(line.fund.need),
      dollars(line.levy.revenue),
      dollars(line.surplus()),
    ])
  }

  rows.push([
    "Total",
    plan.rules.rate_text(plan.rate()),
    dollars(plan.need()),
    dollars(plan.revenue()),
    dollars(plan.revenue() - plan.need()),
  ])
  table_of(rows, labels: 1)
}

// A sentence for each fund that its ceiling holds back.
pub fn shortfalls(plan: Plan) -> Text {
  var text = ""
  for line in plan.funds {
    if not line.is_short() { continue }
    needed = plan.rules.rate_text(line.levy.rate_needed)
    allowed = plan.rules.rate_text(line.levy.rate)
    text += line_of(
      "{line.fund.name} is {dollars(-line.surplus())} short: it needs a rate of {needed}, and its ceiling allows {allowed}."
    )
  }

  text
}

fn typical_table(budget: Budget, plan: Plan, examples: [Parcel]) -> Text {
  var rows: List<List<Text>> = [["Typical property", "Parcel", "Value", "Taxable", "Bill"]]
  for parcel in examples {
    rows.push([
      budget.classes[parcel.class].name,
      parcel.id,
      dollars(parcel.value),
      dollars(parcel.taxable),
      dollars(plan.bill(parcel.taxable).total),
    ])
  }

  table_of(rows, labels: 2)
}

pub fn hearing_report(budget: Budget, roll: Roll, plan: Plan) -> Text {
  examples = typical.typical_parcels(roll, budget.classes.size)
  sections: List<Text> = [
    heading(budget, roll),
    rate_table(plan) + shortfalls(plan),
    typical_table(budget, plan, examples),
  ]
  sections.join("\n")
}
