import server/scenarios { CommandResult }
import ./alder { alder }
import ./harness { header, refused, run_on }
import ./unseen { Mark, SpaceOrLineBreak, Unseen, text_of }

test "names match whatever their case and outer spaces" {
  names = Names.of("fund", ["Roads", "École"])
  expect names.position(" ÉCOLE ") == 1
  expect names.position("Road") fails Mistake { message: `the budget has no fund named "Road"` }
}

test "what can't be seen around a name never makes it a new one" (
  middle: Text,
  before: List<Unseen>,
  after: List<Unseen>,
) {
  name = "a{middle}z"
  padded = "{text_of(before)}{name}{text_of(after)}"
  expect Names.of("fund", ["Roads", name]).position(padded) == 1
  expect Names.of("fund", ["Roads", padded]).position(name) == 1
  expect Names.of("fund", [name, padded]) fails Mistake { .. }
  expect Names.of("fund", [text_of(before)]) fails Mistake { message: "every fund needs a name" }
}

// What a reader sees of a name is its letters, and where the gaps are.
type Sign = a | e_acute | one | dash | gap

// How one sign was typed. A gap is `space` with `padding` before it, and any other sign has `marks`
// beside it or inside it.
data Typing { is_upper: Bool, marks: List<Mark>, padding: List<Unseen>, space: SpaceOrLineBreak }

fn Sign.typed(self, typing: Typing) -> Text {
  hidden = text_of(typing.marks)
  match self {
    :a => if typing.is_upper { "A{hidden}" } else { "{hidden}a" }
    :e_acute => if typing.is_upper { "É{hidden}" } else { "e{hidden}\u{301}" }
    :one => "1{hidden}"
    :dash => "{hidden}-"
    :gap => text_of(typing.padding) + typing.space.text
  }
}

fn as_seen(signs: [Sign]) -> List<Sign> {
  var seen = List<Sign>()
  for sign in signs {
    if sign != :gap or seen.last() != :gap { seen.push(sign) }
  }

  seen
}

test "names are the same just if they differ only in case, marks, or the kind or length of a gap" (
  shared: List<(Sign, Typing, Typing)>,
  extra: (Sign, Typing)?,
  position: u8,
) {
  first = shared.map(((sign, typing, _)) => (sign, typing))
  var second = shared.map(((sign, _, typing)) => (sign, typing))
  if extra is some(typed) { second.insert(Int(position) % (second.size + 1), typed) }
  both = [first, second]
  spellings = both.map(name => "({name.map(((sign, typing)) => sign.typed(typing)).join("")})")
  seen = both.map(name => as_seen(name.map(typed => typed.0)))
  if seen[0] == seen[1] {
    expect Names.of("parcel", spellings) fails Mistake { .. }
    expect Names.of("class", spellings[..1]).position(spellings[1]) == 0
  } else {
    expect Names.of("parcel", spellings).position(spellings[1]) == 1
  }
}

test "a parcel isn't billed again for another gap or an invisible mark in its name" with scenarios {
  again = each("1  Main St", "1\u{a0}Main St", "1 Ma\u{200b}in St", "1 \u{a0}Ma\u{200b}in St")
  expect run_on("bills", alder, "{header}1 Main St,Home,100000,\n{again},Home,100000,\n")
    == refused("parcels: line 3: parcel \"{again}\" is listed twice")
}

test "a class isn't listed again in another case" with scenarios {
  budget = alder.replace(`{"name": "Home"}`, `{"name": "Home"}, {"name": "home"}`)
  expect run_on(
    "bills",
    budget,
    "{header}1 Oak,Home,50000,\n2 Oak,Home,100000,\n3 Oak,Home,50000,\n",
  ) == refused(`budget: class "home" is listed twice`)
}

test "a name with a gap still differs from one without" with scenarios {
  run = run_on("bills", alder, "{header}1 Main St,Home,100000,\n1Main St,Home,100000,\n")
  expect run.exit_code == 0 and run.stdout.lines().size == 3
}

test "what was pasted around a parcel's name is dropped, and a class matches as a parcel does"
    with scenarios {
  parcels = """
    parcel,class,value,exemptions
    \u{200e}12 Main,Mobile  home,100000,
    13 Main\u{a0},Mobile\u{a0}home,50000,
    \u{feff}14 Main,Mobile home,30000,
    14Main,Mo\u{200b}bile home,20000,
    """
  stdout = """
    Parcel,Class,Value,Taxable,General tax,Bill,Installment 1
    12 Main,Mobile home,100000.00,100000.00,500.00,500.00,500.00
    13 Main,Mobile home,50000.00,50000.00,250.00,250.00,250.00
    14 Main,Mobile home,30000.00,30000.00,150.00,150.00,150.00
    14Main,Mobile home,20000.00,20000.00,100.00,100.00,100.00

    """
  expect run_on("bills", alder.replace("Home", "Mobile home"), parcels) == CommandResult { stdout }
}
