// The layout for a budget with no districts and no limited exemptions. The town has one rate, and
// each parcel has one taxable value.
import ./bills_csv { Column, installment_columns }
import ./budget { Budget }

// Every fund taxes the same values here, as `a_uniform_budget_has_one_base` proves.
const any_fund = 0

pub fn bill_columns(budget: Budget) -> List<Column> {
  var columns: List<Column> = [
    Column { heading: "Parcel", cell: :parcel },
    Column { heading: "Class", cell: :class },
    Column { heading: "Value", cell: :value },
    Column { heading: "Taxable", cell: :taxable(any_fund) },
  ]

  for at, fund in budget.funds {
    columns.push(Column { heading: "{fund.name} tax", cell: :charge(at) })
  }

  columns.push(Column { heading: "Bill", cell: :total })
  columns + installment_columns(budget)
}
