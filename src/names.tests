test "names match whatever their case and outer spaces" {
  names = Names.of("fund", ["Roads", "École"])
  expect names.position(" ÉCOLE ") == 1
  expect names.position("Road") fails Mistake { message: `the budget has no fund named "Road"` }
}

// Spaces, and the marks that come unseen with text that's pasted from a page, an e-mail or a file.
const unseen = [
  " ",
  "\t",
  "\n",
  "\u{a0}",
  "\u{3000}",
  "\u{200b}",
  "\u{200c}",
  "\u{200d}",
  "\u{2060}",
  "\u{feff}",
  "\u{200e}",
  "\u{202a}",
  "\u{202c}",
  "\u{ad}",
]

fn padding(picks: [u8]) -> Text { picks.map(pick => unseen[Int(pick) % unseen.size]).join("") }

test "what can't be seen around a name never makes it a new one" (
  middle: Text,
  before: List<u8>,
  after: List<u8>,
) {
  name = "a{middle}z"
  padded = "{padding(before)}{name}{padding(after)}"
  expect Names.of("fund", ["Roads", name]).position(padded) == 1
  expect Names.of("fund", ["Roads", padded]).position(name) == 1
  expect Names.of("fund", [name, padded]) fails Mistake { .. }
  expect Names.of("fund", [padding(before)]) fails Mistake { message: "every fund needs a name" }
}
