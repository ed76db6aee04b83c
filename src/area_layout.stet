// The layout for a budget with districts or limited exemptions. Each area has its own rate, and
// each parcel has a taxable value for each fund.
import ./bills_csv { Column, installment_columns }
import ./budget { Budget }

pub fn bill_columns(budget: Budget) -> List<Column> {
  var columns: List<Column> = [
    Column { heading: "Parcel", cell: :parcel },
    Column { heading: "Class", cell: :class },
    Column { heading: "Area", cell: :area },
    Column { heading: "Value", cell: :value },
  ]

  for at, fund in budget.funds {
    columns.push(Column { heading: "{fund.name} taxable", cell: :taxable(at) })
    columns.push(Column { heading: "{fund.name} tax", cell: :charge(at) })
  }

  columns.push(Column { heading: "Bill", cell: :total })
  columns + installment_columns(budget)
}
