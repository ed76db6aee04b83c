// What the town has to raise, and the rules that it bills by.
import ./assessment { Percent, Relief }
import ./billing { Rate, Rules }
import ./installments
import ./mistake { Mistake }
import ./money { Amount, Cents }
import ./names { Names, key_of }

pub data Class { name: Text, assessed_at: Percent }

// `funds` are the positions of those that it counts for. Without that list, it counts for all.
pub data Exemption { name: Text, relief: Relief, funds: List<Size>? = none }

pub fn Exemption.counts_for(self, fund: Size) -> Bool {
  claim result == (@funds is none or (@funds is some(listed) and listed.has(fund)))

  if @funds is some(listed) { listed.has(fund) } else { true }
}

// `district` is a position in the budget's districts. Without one, the whole town pays the fund.
pub data Fund { name: Text, need: Amount, ceiling: Rate?, district: Size? = none }

// Says whether a parcel pays this fund if it's in just these districts.
pub fn Fund.is_paid_in(self, districts: [Size]) -> Bool {
  claim result == (@district is none or any each in districts { @district == each })

  if @district is some(district) { districts.has(district) } else { true }
}

// Adds `cents` to what a fund needs, or cuts it if that's negative. `fund` is a position in the
// budget's funds.
pub data Change { fund: Size, cents: Cents }

// Says that it's this amount, for the fund with this name.
pub spec fn Change.adds(self, cents: Int, name: Str, funds: [Fund]) -> Bool {
  @cents == cents and @fund < funds.size and key_of(funds[@fund].name) == key_of(name)
}

pub data Amendment { name: Text, changes: List<Change> }

pub data Budget {
  town: Text,
  rules: Rules,
  installments: installments.Count,
  // Says that the first installment was sent before the rates were set.
  has_estimates: Bool = false,
  classes: List<Class>,
  districts: List<Text> = [],
  exemptions: List<Exemption>,
  funds: List<Fund>,
  amendments: List<Amendment> = [],  // These are only proposed, so `funds` leaves them out.
  adopted: List<Text> = [],          // The names of the amendments that `funds` includes.
}

// Says that it lists no district and limits no exemption, so a parcel has just one taxable value.
pub fn Budget.is_uniform(self) -> Bool {
  @districts.is_empty() and @exemptions.all(exemption => exemption.funds is none)
}

// Each of these fails if a name is blank or repeated.
pub fn names_of_classes(classes: [Class]) -> Names {
  Names.of("class", classes.map(class => class.name))
}

pub fn names_of_districts(districts: [Text]) -> Names { Names.of("district", districts) }

pub fn names_of_exemptions(exemptions: [Exemption]) -> Names {
  Names.of("exemption", exemptions.map(exemption => exemption.name))
}

pub fn names_of_funds(funds: [Fund]) -> Names {
  claim if succeeds { result.keys == funds.map(fund => key_of(fund.name)) }

  Names.of("fund", funds.map(fund => fund.name))
}

pub fn names_of_amendments(amendments: [Amendment]) -> Names {
  claim if succeeds {
    result.keys == amendments.map(amendment => key_of(amendment.name))
  }

  Names.of("amendment", amendments.map(amendment => amendment.name))
}

pub spec fn exact_change(changes: [Change], fund: Int) -> Int {
  changes.sum(change => if change.fund == fund { change.cents } else { 0 })
}

fn net_change(changes: [Change], fund: Size) -> Cents {
  claim result == exact_change(changes, fund)

  changes.sum(change => if change.fund == fund { change.cents } else { 0 })
}

pub spec fn is_possible(funds: [Fund], changes: [Change]) -> Bool {
  every at, fund in funds {
    0 <= fund.need + exact_change(changes, at) <= money.max_amount
  }
}

// Says that it can be adopted by itself, and that no change is lost on a fund that isn't there.
pub spec fn Amendment.fits(self, funds: [Fund]) -> Bool {
  is_possible(funds, @changes) and every change in @changes { change.fund < funds.size }
}

// Says that `amended` is `funds` with these changes to their needs, and no other difference.
pub spec fn is_amended(amended: [Fund], funds: [Fund], changes: [Change]) -> Bool {
  amended.size == funds.size and every at, fund in funds {
    amended[at].need == fund.need + exact_change(changes, at)
      and amended[at].name == fund.name
      and amended[at].ceiling == fund.ceiling
      and amended[at].district == fund.district
  }
}

// Only a fund's net change has to be possible, so the order of the changes doesn't matter.
pub fn amend(funds: [Fund], changes: [Change]) -> List<Fund> {
  claim succeeds == is_possible(funds, changes)
  claim if succeeds { is_amended(result, funds, changes) }

  var amended = List<Fund>()
  for at, fund in funds {
    need = fund.need + net_change(changes, at)
    if not (0 <= need <= money.max_amount) {
      fail Mistake {
        message: "{fund.name} would need {money.dollars(need)}, which isn't from 0 to a trillion",
      }
    }

    amended.push(Fund { ..fund, need: Int(need) })
  }

  amended
}

// Fails if these changes, by themselves, would take a fund's need below zero or above a trillion.
pub fn refuse_if_impossible(funds: [Fund], changes: [Change]) {
  claim succeeds == is_possible(funds, changes)

  _ = amend(funds, changes)
}

pub spec fn changes_in(amendments: [Amendment]) -> [Change] {
  amendments.flat_map(amendment => amendment.changes)
}

pub fn Budget.proposed_changes(self) -> List<Change> {
  claim result == changes_in(@amendments)

  @amendments.flat_map(amendment => amendment.changes)
}

// `keys` are names as `key_of` gives them.
pub spec fn Amendment.is_among(self, keys: [Text]) -> Bool { keys.has(key_of(@name)) }

pub spec fn have_distinct_names(amendments: [Amendment]) -> Bool {
  every j in 0..amendments.size {
    every i in 0..j { key_of(amendments[i].name) != key_of(amendments[j].name) }
  }
}

// The budget with the named amendments in its funds' needs. Naming one twice adopts it once.
pub fn Budget.adopting(self, passed: [Text]) -> Budget {
  spec keys = passed.map(name => key_of(name))
  spec carried = @amendments.filter(amendment => amendment.is_among(keys))

  // Each amendment that passed is counted once and announced, and each other one is still proposed.
  claim if succeeds {
    is_amended(result.funds, @funds, changes_in(carried))
      and result.adopted == @adopted + carried.map(amendment => amendment.name)
      and result.amendments == @amendments.filter(amendment => not amendment.is_among(keys))
  }

  claim if succeeds { have_distinct_names(result.amendments) }

  // Nothing else changes.
  claim if succeeds {
    self == Budget { ..result, funds: @funds, amendments: @amendments, adopted: @adopted }
  }

  // It's refused just for a name that's unknown, or for needs that are impossible.
  claim if names_of_amendments(@amendments) returns names {
    succeeds == (keys.all(key => names.keys.has(key)) and is_possible(@funds, changes_in(carried)))
  }

  known = names_of_amendments(@amendments)
  positions = passed.map(name => known.position(name))
  prove every at, amendment in @amendments { positions.has(at) == amendment.is_among(keys) }
  var changes = List<Change>(), adopted = @adopted, still_proposed = List<Amendment>()
  for at, amendment in @amendments {
    spec done = @amendments[..at].filter(each => each.is_among(keys))

    invariant changes == changes_in(done)
    invariant still_proposed == @amendments[..at].filter(each => not each.is_among(keys))

    if positions.has(at) {
      changes.extend(amendment.changes)
      adopted.push(amendment.name)
    } else {
      still_proposed.push(amendment)
    }
  }

  Budget { ..self, funds: amend(@funds, changes), amendments: still_proposed, adopted }
}
