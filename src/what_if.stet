// An amendment from the floor of the hearing, which is typed on the command line.
import ./budget { Amendment, Budget, Change, amend }
import ./mistake { Mistake }
import ./money { Cents }

fn parse_change(text: Str) -> Cents? {
  if text.strip_prefix("-") is some(cut) { return -i128(try money.parse_amount(cut)) }
  i128(try money.parse_amount(text.trim_prefix("+")))
}

// Makes one amendment from words such as Highway=85000 and Library=-500, and names it after them.
pub fn amendment_from(words: [Text], budget: Budget) -> Amendment {
  claim if succeeds {
    result.fits(budget.funds) and result.changes.size == words.size
  }

  fund_names = budget.fund_names()
  var changes = List<Change>()
  for word in words {
    (name, amount) = word.cut_last('=')
    cents = parse_change((amount else "").trim())
      else fail Mistake { message: "\"{word}\" isn't a fund and dollars, as in Highway=85000" }
    changes.push(Change { fund: fund_names.position(name), cents })
  }

  _ = amend(budget.funds, changes)
  parts =
    changes.map(change => "{budget.funds[change.fund].name} {money.dollar_change(change.cents)}")
  Amendment { name: parts.join(", "), changes }
}
