// What the town has to raise, and the rules that it bills by.
import ./assessment { Percent, Relief }
import ./billing { Rate, Rules }
import ./installments
import ./mistake { Mistake }
import ./money { Amount, Cents }
import ./names { Names }

pub data Class { name: Text, assessed_at: Percent }
pub data Exemption { name: Text, relief: Relief }
pub data Fund { name: Text, need: Amount, ceiling: Rate? }

// Adds `cents` to what a fund needs, or cuts it if that's negative. `fund` is a position in the
// budget's funds.
pub data Change { fund: Size, cents: Cents }

pub data Amendment { name: Text, changes: List<Change> }

pub data Budget {
  town: Text,
  rules: Rules,
  installments: installments.Count,
  classes: List<Class>,
  exemptions: List<Exemption>,
  funds: List<Fund>,
  amendments: List<Amendment> = [],  // These are only proposed, so `funds` leaves them out.
  adopted: List<Text> = [],          // The names of the amendments that `funds` includes.
}

// Each of these fails if a name is blank or repeated.
pub fn Budget.class_names(self) -> Names { Names.of("class", @classes.map(class => class.name)) }

pub fn Budget.exemption_names(self) -> Names {
  Names.of("exemption", @exemptions.map(exemption => exemption.name))
}

pub fn Budget.fund_names(self) -> Names { Names.of("fund", @funds.map(fund => fund.name)) }

pub fn Budget.amendment_names(self) -> Names {
  Names.of("amendment", @amendments.map(amendment => amendment.name))
}

pub fn net_change(changes: [Change], fund: Size) -> Cents {
  changes.sum(change => if change.fund == fund { change.cents } else { 0 })
}

// Only a fund's net change has to be possible, so the order of the changes doesn't matter.
pub fn amend(funds: [Fund], changes: [Change]) -> List<Fund> {
  claim succeeds
    == every at, fund in funds { 0 <= fund.need + net_change(changes, at) <= money.max_amount }
  claim if succeeds {
    result.size == funds.size and every at, fund in funds {
      result[at].need == fund.need + net_change(changes, at)
        and result[at].name == fund.name
        and result[at].ceiling == fund.ceiling
    }
  }

  var amended = List<Fund>()
  for at, fund in funds {
    need = fund.need + net_change(changes, at)
    if not (0 <= need <= money.max_amount) {
      fail Mistake {
        message: "{fund.name} would need {money.dollars(need)}, which isn't from 0 to a trillion",
      }
    }

    amended.push(Fund { ..fund, need: Int(need) })
  }

  amended
}

// The budget with the named amendments in its funds' needs. Naming one twice adopts it once.
pub fn Budget.adopting(self, passed: [Text]) -> Budget {
  known = @amendment_names()
  positions = passed.map(name => known.position(name))
  var changes = List<Change>(), adopted = @adopted, still_proposed = List<Amendment>()
  for at, amendment in @amendments {
    if positions.has(at) {
      changes.extend(amendment.changes)
      adopted.push(amendment.name)
    } else {
      still_proposed.push(amendment)
    }
  }

  Budget { ..self, funds: amend(@funds, changes), amendments: still_proposed, adopted }
}
