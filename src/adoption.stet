// Proofs that what the hearing is told about amendments is what happens if they're adopted. Each
// compares the budget `now`, which has adopted `passed`, with `later`, which has adopted more.
import ./budget { Amendment, Budget, Change, changes_in, exact_change, is_amended, is_possible }
import ./names { key_of }
import ./plan { Plan, same_funds_give_same_levies }
import ./roll { Roll }

// An amendment that can be adopted is shown as possible, and with the plan that its adoption gives.
pub proof fn an_amendment_is_as_shown(
  budget: Budget,
  roll: Roll,
  passed: [Text],
  passed_later: [Text],
  now: Budget,
  later: Budget,
  at: Int,
) {
  require roll.bases.size == budget.funds.size
  require budget.adopting(passed) returns adopted and adopted == now
  require 0 <= at < now.amendments.size

  spec amendment = now.amendments[at]

  require passed_later == passed + [amendment.name]
  require budget.adopting(passed_later) returns adopted and adopted == later

  claim is_possible(now.funds, amendment.changes)
  claim if Plan.new(now, roll).amended(amendment.changes) returns shown {
    shown == Plan.new(later, roll)
  }

  spec keys = passed_later.map(name => key_of(name))
  prove keys == passed.map(name => key_of(name)) + [key_of(amendment.name)]
  prove every i, each in now.amendments { each.is_among(keys) == (i == at) }
  only_one_is_among(now.amendments, keys, at)
  adopting_more(budget, passed, passed_later, now, later)
  amended_plan_is_the_later_one(now, later, roll, amendment.changes)
}

// The same goes for all the amendments together.
pub proof fn all_together_are_as_shown(
  budget: Budget,
  roll: Roll,
  passed: [Text],
  passed_later: [Text],
  now: Budget,
  later: Budget,
  changes: [Change],
) {
  require roll.bases.size == budget.funds.size
  require budget.adopting(passed) returns adopted and adopted == now
  require passed_later == passed + now.amendments.map(amendment => amendment.name)
  require budget.adopting(passed_later) returns adopted and adopted == later
  require changes == changes_in(now.amendments)
  claim is_possible(now.funds, changes)
  claim if Plan.new(now, roll).amended(changes) returns shown { shown == Plan.new(later, roll) }

  spec keys = passed_later.map(name => key_of(name))
  prove now.amendments.filter(each => each.is_among(keys)) == now.amendments
  adopting_more(budget, passed, passed_later, now, later)
  amended_plan_is_the_later_one(now, later, roll, changes)
}

// Those proofs may use one roll for both budgets, since adopting changes no taxable value.
pub proof fn adopting_keeps_the_assessment(
  budget: Budget,
  passed: [Text],
  now: Budget,
  roll: Roll,
) {
  require budget.adopting(passed) returns adopted and adopted == now
  claim roll.is_assessed_by(now) == roll.is_assessed_by(budget)
}

proof fn changes_add_up(amendments: [Amendment], first: [Text], later: [Text], fund: Int) {
  require every key in first { later.has(key) }

  spec left = amendments.filter(each => not each.is_among(first))
  claim exact_change(changes_in(amendments.filter(each => each.is_among(later))), fund)
    == exact_change(changes_in(amendments.filter(each => each.is_among(first))), fund)
      + exact_change(changes_in(left.filter(each => each.is_among(later))), fund)

  if amendments.size > 0 {
    changes_add_up(amendments[..amendments.size - 1], first, later, fund)
  }
}

// Says that `later` is the same town as `now`, with these changes to its funds.
spec fn differs_by(later: Budget, now: Budget, changes: [Change]) -> Bool {
  is_amended(later.funds, now.funds, changes)
    and later.rules == now.rules
    and later.installments == now.installments
}

proof fn adopting_more(
  budget: Budget,
  passed: [Text],
  passed_later: [Text],
  now: Budget,
  later: Budget,
) {
  spec first = passed.map(name => key_of(name))
  spec keys = passed_later.map(name => key_of(name))
  spec changes = changes_in(now.amendments.filter(each => each.is_among(keys)))

  require every key in first { keys.has(key) }
  require budget.adopting(passed) returns adopted and adopted == now
  require budget.adopting(passed_later) returns adopted and adopted == later

  claim differs_by(later, now, changes)

  prove every fund in 0..budget.funds.size {
    later.funds[fund].need == now.funds[fund].need + exact_change(changes, fund)
  } by {
    changes_add_up(budget.amendments, first, keys, fund)
  }
}

proof fn amended_plan_is_the_later_one(now: Budget, later: Budget, roll: Roll, changes: [Change]) {
  require differs_by(later, now, changes), roll.bases.size == now.funds.size
  claim is_possible(now.funds, changes)
  claim if Plan.new(now, roll).amended(changes) returns shown { shown == Plan.new(later, roll) }
}

proof fn only_one_is_among(amendments: [Amendment], keys: [Text], at: Int) {
  require 0 <= at, every i, each in amendments { each.is_among(keys) == (i == at) }
  claim amendments.filter(each => each.is_among(keys))
    == if at < amendments.size { [amendments[at]] } else { [] }

  if amendments.size > 0 {
    only_one_is_among(amendments[..amendments.size - 1], keys, at)
  }
}
