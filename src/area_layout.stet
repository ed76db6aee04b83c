// The layout for a budget with districts or limited exemptions. Each area has its own rate, and
// each parcel has a taxable value for each fund.
import ./areas { area_name }
import ./bills_csv { Column, installment_columns }
import ./budget { Budget, Fund }
import ./money { dollar_change, dollars }
import ./plain_text { left, right, table_of }
import ./plan { Plan }
import ./report { FundRows, Hearing, Shift, effects_of, figures_of, shortfalls }

pub fn report_sections(hearing: Hearing) -> List<Text> {
  sections: List<Text> = [
    hearing.heading(),
    rate_table(hearing) + shortfalls(hearing.plan),
    area_table(hearing),
    typical_table(hearing),
  ]

  sections + hearing.amendment_sections(amended => [
    rate_changes(hearing.plan, amended) + shortfalls(amended),
    area_changes(hearing, amended),
    bill_changes(hearing, amended),
  ])
}

fn payer_of(fund: Fund, budget: Budget) -> Text {
  if fund.district is some(district) { budget.districts[district] } else { "Town" }
}

// The Total row has no rate, since perhaps nobody pays the sum of them all.
fn rate_table(hearing: Hearing) -> Text {
  budget = hearing.budget
  FundRows { funds, total } = figures_of(hearing.plan)
  rows = funds + [total]
  taxables = List.filled_by(funds.size, fund => hearing.roll.taxable_total(fund))
  table_of([
    left("Fund", rows, row => row.name),
    left("Paid by", budget.funds, fund => payer_of(fund, budget)),
    right("Taxable", taxables, taxable => dollars(taxable)),
    right("Rate", funds, row => budget.rules.rate_text(row.rate)),
    right("Needs", rows, row => dollars(row.need)),
    right("Raises", rows, row => dollars(row.revenue)),
    right("Surplus", rows, row => dollars(row.surplus())),
  ])
}

fn area_table(hearing: Hearing) -> Text {
  plan = hearing.plan
  table_of([
    left("Area", hearing.areas, area => area_name(area.districts, hearing.budget)),
    right("Parcels", hearing.areas, area => area.places.size.with_commas()),
    right("Rate", hearing.areas, area => plan.rules.rate_text(plan.rate_in(area.districts))),
  ])
}

fn typical_table(hearing: Hearing) -> Text {
  rows = hearing.examples
  table_of([
    left("Typical property", rows, row => row.class),
    left("Area", rows, row => area_name(row.parcel.districts, hearing.budget)),
    left("Parcel", rows, row => row.parcel.id),
    right("Value", rows, row => dollars(row.parcel.value)),
    right("Bill", rows, row => dollars(row.bill)),
  ])
}

// This Total row has no rate either.
fn rate_changes(plan: Plan, amended: Plan) -> Text {
  FundRows { funds, total } = effects_of(plan, amended)
  rows = funds + [total]
  table_of([
    left("Fund", rows, row => row.after.name),
    right("Needs", rows, row => dollar_change(row.need_change)),
    right("New rate", funds, row => plan.rules.rate_text(row.after.rate)),
    right("Change", funds, row => plan.rules.rate_change_text(row.rate_change)),
    right("Raises", rows, row => dollars(row.after.revenue)),
    right("Surplus", rows, row => dollars(row.after.surplus())),
  ])
}

fn area_changes(hearing: Hearing, amended: Plan) -> Text {
  plan = hearing.plan
  rates = hearing.areas.map(area => {
    Shift.between(plan.rate_in(area.districts), amended.rate_in(area.districts))
  })

  table_of([
    left("Area", hearing.areas, area => area_name(area.districts, hearing.budget)),
    right("New rate", rates, rate => plan.rules.rate_text(rate.after)),
    right("Change", rates, rate => plan.rules.rate_change_text(rate.change)),
  ])
}

fn bill_changes(hearing: Hearing, amended: Plan) -> Text {
  bills = hearing.bill_shifts(amended)
  table_of([
    left("Typical property", hearing.examples, row => row.class),
    left("Area", hearing.examples, row => area_name(row.parcel.districts, hearing.budget)),
    right("New bill", bills, bill => dollars(bill.after)),
    right("Change", bills, bill => dollar_change(bill.change)),
  ])
}

pub fn bill_columns(budget: Budget) -> List<Column> {
  var columns: List<Column> = [
    Column { heading: "Parcel", cell: :parcel },
    Column { heading: "Class", cell: :class },
    Column { heading: "Area", cell: :area },
    Column { heading: "Value", cell: :value },
  ]

  for at, fund in budget.funds {
    columns.push(Column { heading: "{fund.name} taxable", cell: :taxable(at) })
    columns.push(Column { heading: "{fund.name} tax", cell: :charge(at) })
  }

  columns.push(Column { heading: "Bill", cell: :total })
  columns + installment_columns(budget)
}
