// What's printed has two layouts, and this is the only place that chooses between them.
import ./area_layout
import ./bills_csv { Column }
import ./budget { Budget }
import ./plan { Plan }
import ./report { Hearing }
import ./roll { Roll }
import ./uniform_layout

pub fn hearing_report(budget: Budget, roll: Roll, plan: Plan) -> Text {
  proved require plan.is_for(budget, roll)

  hearing = Hearing.new(budget, roll, plan)
  sections = if budget.is_uniform() {
    uniform_layout.report_sections(hearing)
  } else {
    area_layout.report_sections(hearing)
  }

  sections.join("\n")
}

pub fn bill_columns(budget: Budget) -> List<Column> {
  if budget.is_uniform() {
    uniform_layout.bill_columns(budget)
  } else {
    area_layout.bill_columns(budget)
  }
}
