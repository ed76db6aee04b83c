// An amendment from the floor of the hearing, which is typed on the command line.
import ./budget { Amendment, Budget, Change, names_of_funds, refuse_if_impossible }
import ./mistake { Mistake }
import ./money { Cents }

fn parse_change(text: Str) -> Cents? {
  if text.strip_prefix("-") is some(cut) { return -i128(try money.parse_amount(cut)) }
  i128(try money.parse_amount(text.trim_prefix("+")))
}

// The fund's name and the cents, from a word such as Highway=85000.
fn parse_word(word: Str) -> (Str, Cents)? {
  (name, amount) = word.cut_last('=')
  (name, try parse_change((try amount).trim()))
}

// Makes one amendment from words such as Highway=85000 and Library=-500, and names it after them.
pub fn amendment_from(words: [Text], budget: Budget) -> Amendment {
  claim if succeeds {
    result.fits(budget.funds) and result.changes.size == words.size
  }

  // Each amount goes in full to the fund that it's typed beside.
  claim if succeeds {
    every at, word in words {
      parse_word(word) is some((name, cents)) and result.changes[at].adds(cents, name, budget.funds)
    }
  }

  fund_names = names_of_funds(budget.funds)
  var changes = List<Change>()
  for word in words {
    (name, cents) = parse_word(word)
      else fail Mistake { message: "\"{word}\" isn't a fund and dollars, as in Highway=85000" }
    changes.push(Change { fund: fund_names.position(name), cents })
  }

  refuse_if_impossible(budget.funds, changes)
  parts =
    changes.map(change => "{budget.funds[change.fund].name} {money.dollar_change(change.cents)}")
  Amendment { name: parts.join(", "), changes }
}
