test "names match whatever their case and outer spaces" {
  names = Names.of("fund", ["Roads", "École"])
  expect names.position(" ÉCOLE ") == 1
  expect names.position("Road") fails Mistake { message: `the budget has no fund named "Road"` }
}

// Spaces, and the marks that come unseen with text that's pasted from a page, an e-mail or a file.
const unseen = [
  " ",
  "\t",
  "\n",
  "\u{a0}",
  "\u{3000}",
  "\u{200b}",
  "\u{200c}",
  "\u{200d}",
  "\u{2060}",
  "\u{feff}",
  "\u{200e}",
  "\u{202a}",
  "\u{202c}",
  "\u{ad}",
]

fn padding(picks: [u8]) -> Text { picks.map(pick => unseen[Int(pick) % unseen.size]).join("") }

test "what can't be seen around a name never makes it a new one" (
  middle: Text,
  before: List<u8>,
  after: List<u8>,
) {
  name = "a{middle}z"
  padded = "{padding(before)}{name}{padding(after)}"
  expect Names.of("fund", ["Roads", name]).position(padded) == 1
  expect Names.of("fund", ["Roads", padded]).position(name) == 1
  expect Names.of("fund", [name, padded]) fails Mistake { .. }
  expect Names.of("fund", [padding(before)]) fails Mistake { message: "every fund needs a name" }
}

const spaces = [" ", "\t", "\n", "\r", "\u{85}", "\u{a0}", "\u{2003}", "\u{202f}", "\u{3000}"]
const marks = ["\u{200b}", "\u{200d}", "\u{2060}", "\u{feff}", "\u{200e}", "\u{202a}", "\u{ad}"]

// What a reader sees of a name is its letters, and where the gaps are.
type Sign = a | e_acute | one | dash | gap

// How one sign was typed. `picks` choose the spaces and the marks.
data Typing { is_upper: Bool, picks: List<u8> }

fn pick_from(choices: [Str], picks: [u8]) -> Text {
  picks.map(pick => choices[Int(pick) % choices.size]).join("")
}

fn Sign.typed(self, typing: Typing) -> Text {
  hidden = pick_from(marks, typing.picks)
  match self {
    :a => if typing.is_upper { "A{hidden}" } else { "{hidden}a" }
    :e_acute => if typing.is_upper { "É{hidden}" } else { "e{hidden}\u{301}" }
    :one => "1{hidden}"
    :dash => "{hidden}-"
    :gap => pick_from(spaces[..] + marks, typing.picks) + spaces[typing.picks.size % spaces.size]
  }
}

fn as_seen(signs: [Sign]) -> List<Sign> {
  var seen = List<Sign>()
  for sign in signs {
    if sign != :gap or seen.last() != :gap { seen.push(sign) }
  }

  seen
}

test "names are the same just if they differ only in case, marks, or the kind or length of a gap" (
  shared: List<(Sign, Typing, Typing)>,
  extra: (Sign, Typing)?,
  position: u8,
) {
  first = shared.map(((sign, typing, _)) => (sign, typing))
  var second = shared.map(((sign, _, typing)) => (sign, typing))
  if extra is some(typed) { second.insert(Int(position) % (second.size + 1), typed) }
  both = [first, second]
  spellings = both.map(name => "({name.map(((sign, typing)) => sign.typed(typing)).join("")})")
  seen = both.map(name => as_seen(name.map(typed => typed.0)))
  if seen[0] == seen[1] {
    expect Names.of("parcel", spellings) fails Mistake { .. }
    expect Names.of("class", spellings[..1]).position(spellings[1]) == 0
  } else {
    expect Names.of("parcel", spellings).position(spellings[1]) == 1
  }
}
