// What the hearing's report says in either layout. Each layout makes its own tables from this.
import ./areas { Area, areas_of }
import ./budget { Budget, Change }
import ./levy { exact_revenue }
import ./money { Cents, dollars }
import ./plain_text { line_of }
import ./plan { Plan }
import ./roll { Parcel, Roll }
import ./typical

// A typical parcel, with the name of its class and its bill at the run's rates.
pub data Example { place: Size, parcel: read Parcel, class: Str, bill: Cents }

// What the report is about. `examples` go by area and then by class. They're chosen at `plan`'s
// rates, and every amendment shows the same ones.
pub type Hearing {
  pub readonly budget: read Budget,
  pub readonly roll: read Roll,
  pub readonly plan: read Plan,
  pub readonly areas: List<Area>,
  pub readonly examples: List<Example>,
}

pub fn Hearing.new(budget: Budget, roll: Roll, plan: Plan) -> Hearing {
  areas = areas_of(roll.parcels)
  places =
    areas.flat_map(area => typical.typical_parcels(area.places, roll, plan, budget.classes.size))
  var examples = List<Example>()
  for place in places {
    parcel = roll.parcels[place]
    class = budget.classes[parcel.class].name
    examples.push(Example { place, parcel, class, bill: plan.bill_total(place) })
  }

  Hearing { budget, roll, plan, areas, examples }
}

// `after_worth` goes at the end of the sentence that says what the parcels are worth.
pub fn Hearing.heading(self, after_worth: Str = "") -> Text {
  parcels = @roll.parcels.size.with_noun("parcel", "parcels")
  value = dollars(@roll.parcels.sum(parcel => i128(parcel.value)))
  rules = @budget.rules
  per = "${rules.per.with_commas()} of taxable value"
  var text = line_of(@budget.town)
  text += "{parcels} worth {value}{after_worth}.\n"
  text += "Rates are per {per}, and charges are rounded to the {rules.rounding.name}.\n"
  for name in @budget.adopted { text += line_of("Adopted: {name}") }
  text
}

// The rows of a table that has some for funds, and then one for the whole town.
pub data FundRows<T> { funds: List<T>, total: T }

// One row of a table of rates.
pub data Figures { name: Str, rate: i128, need: Cents, revenue: Cents }

pub fn Figures.surplus(self) -> Cents { @revenue - @need }

pub fn figures_of(plan: Plan) -> FundRows<Figures> {
  claim result.funds.size == plan.funds.size
  claim every at, line in plan.funds {
    result.funds[at].name == line.fund.name
      and result.funds[at].need == line.fund.need
      and result.funds[at].rate == line.levy.rate
      and result.funds[at].revenue == exact_revenue(plan.rules, line.base, line.levy.rate)
  }

  // The total is the sum of the other rows, and its revenue is what the bills add up to.
  claim result.total.rate == result.funds.sum(row => row.rate)
    and result.total.need == result.funds.sum(row => row.need)
  claim result.total.revenue == result.funds.sum(row => row.revenue)
  claim result.total.revenue == plan.billed()

  var funds = List<Figures>()
  for line in plan.funds {
    funds.push(Figures {
      name: line.fund.name,
      rate: line.levy.rate,
      need: line.fund.need,
      revenue: line.levy.revenue,
    })
  }

  total = Figures { name: "Total", rate: plan.rate(), need: plan.need(), revenue: plan.revenue() }
  FundRows { funds, total }
}

// The figures that an amendment would bring, and how far they'd move.
pub data Effect { after: Figures, need_change: Cents, rate_change: i128 }

fn Effect.between(before: Figures, after: Figures) -> Effect {
  Effect { after, need_change: after.need - before.need, rate_change: after.rate - before.rate }
}

// Leaves out the funds that the amendment doesn't change.
pub fn effects_of(plan: Plan, amended: Plan) -> FundRows<Effect> {
  before = figures_of(plan)
  after = figures_of(amended)
  var funds = List<Effect>()
  for at, row in after.funds {
    if row.need != before.funds[at].need { funds.push(Effect.between(before.funds[at], row)) }
  }

  FundRows { funds, total: Effect.between(before.total, after.total) }
}

// A rate or a bill under an amendment, and how far it would move.
pub data Shift { after: i128, change: i128 }

pub fn Shift.between(before: i128, after: i128) -> Shift { Shift { after, change: after - before } }

// One for each of the examples.
pub fn Hearing.bill_shifts(self, amended: Plan) -> List<Shift> {
  @examples.map(example => Shift.between(example.bill, amended.bill_total(example.place)))
}

// A sentence for each fund that its ceiling holds back.
pub fn shortfalls(plan: Plan) -> Text {
  var text = ""
  for line in plan.funds {
    if not line.is_short() { continue }
    needed = plan.rules.rate_text(line.levy.rate_needed)
    allowed = plan.rules.rate_text(line.levy.rate)
    reason = "it needs a rate of {needed}, and its ceiling allows {allowed}"
    text += line_of("{line.fund.name} is {dollars(-line.surplus())} short: {reason}.")
  }

  text
}

fn Hearing.outcome_of(self, changes: [Change], tables_for: fn(Plan) -> List<Text>) -> Text {
  // Cuts that are possible one at a time may not be together.
  amended = @plan.amended(changes) catch e { return line_of("That isn't possible: {e.message}.") }
  tables_for(amended).join("\n")
}

// A section for each amendment, which has the tables that `tables_for` makes from its plan.
pub fn Hearing.amendment_sections(self, tables_for: fn(Plan) -> List<Text>) -> List<Text> {
  var sections = List<Text>()
  for amendment in @budget.amendments {
    title = line_of("== Amendment: {amendment.name} ==")
    sections.push(title + @outcome_of(amendment.changes, tables_for))
  }

  // Each rate is rounded up to a printable one, so the separate effects needn't add up to this.
  if @budget.amendments.size > 1 {
    title = "== All the amendments together ==\n"
    sections.push(title + @outcome_of(@budget.proposed_changes(), tables_for))
  }

  sections
}
