// What's printed has two layouts, and this is the only place that chooses between them.
import ./area_layout
import ./bills_csv { Column }
import ./budget { Budget }
import ./uniform_layout

pub fn bill_columns(budget: Budget) -> List<Column> {
  if budget.is_uniform() {
    uniform_layout.bill_columns(budget)
  } else {
    area_layout.bill_columns(budget)
  }
}
