// The layout for a budget with no districts and no limited exemptions. The town has one rate, and
// each parcel has one taxable value.
import ./bills_csv { Column, installment_columns }
import ./budget { Budget }
import ./money { dollar_change, dollars }
import ./plain_text { left, right, table_of }
import ./plan { Plan }
import ./report { FundRows, Hearing, effects_of, figures_of, shortfalls }

// Every fund taxes the same values here, as `a_uniform_budget_has_one_base` proves.
const any_fund = 0

pub fn report_sections(hearing: Hearing) -> List<Text> {
  taxable = dollars(hearing.roll.taxable_total(any_fund))
  sections: List<Text> = [
    hearing.heading(after_worth: ", of which {taxable} is taxable"),
    rate_table(hearing.plan) + shortfalls(hearing.plan),
    typical_table(hearing),
  ]

  sections + hearing.amendment_sections(amended => [
    rate_changes(hearing.plan, amended) + shortfalls(amended),
    bill_changes(hearing, amended),
  ])
}

fn rate_table(plan: Plan) -> Text {
  FundRows { funds, total } = figures_of(plan)
  rows = funds + [total]
  table_of([
    left("Fund", rows, row => row.name),
    right("Rate", rows, row => plan.rules.rate_text(row.rate)),
    right("Needs", rows, row => dollars(row.need)),
    right("Raises", rows, row => dollars(row.revenue)),
    right("Surplus", rows, row => dollars(row.surplus())),
  ])
}

fn typical_table(hearing: Hearing) -> Text {
  rows = hearing.examples
  table_of([
    left("Typical property", rows, row => row.class),
    left("Parcel", rows, row => row.parcel.id),
    right("Value", rows, row => dollars(row.parcel.value)),
    right("Taxable", rows, row => dollars(hearing.roll.taxable(row.place, any_fund))),
    right("Bill", rows, row => dollars(row.bill)),
  ])
}

fn rate_changes(plan: Plan, amended: Plan) -> Text {
  FundRows { funds, total } = effects_of(plan, amended)
  rows = funds + [total]
  table_of([
    left("Fund", rows, row => row.after.name),
    right("Needs", rows, row => dollar_change(row.need_change)),
    right("New rate", rows, row => plan.rules.rate_text(row.after.rate)),
    right("Change", rows, row => plan.rules.rate_change_text(row.rate_change)),
    right("Raises", rows, row => dollars(row.after.revenue)),
    right("Surplus", rows, row => dollars(row.after.surplus())),
  ])
}

fn bill_changes(hearing: Hearing, amended: Plan) -> Text {
  bills = hearing.bill_shifts(amended)
  table_of([
    left("Typical property", hearing.examples, row => row.class),
    right("New bill", bills, bill => dollars(bill.after)),
    right("Change", bills, bill => dollar_change(bill.change)),
  ])
}

pub fn bill_columns(budget: Budget) -> List<Column> {
  var columns: List<Column> = [
    Column { heading: "Parcel", cell: :parcel },
    Column { heading: "Class", cell: :class },
    Column { heading: "Value", cell: :value },
    Column { heading: "Taxable", cell: :taxable(any_fund) },
  ]

  for at, fund in budget.funds {
    columns.push(Column { heading: "{fund.name} tax", cell: :charge(at) })
  }

  columns.push(Column { heading: "Bill", cell: :total })
  columns + installment_columns(budget)
}
