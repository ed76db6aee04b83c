// Finds things by the names that people type, whatever their case or the spaces around them.
import unicode
import ./mistake { Mistake }

// The position of each name in a list. `kind` says what they name, for messages.
pub type Names { kind: Text, positions: Map<Text, Size> = Map() }

pub fn Names.of(kind: Str, list: [Text]) -> Names {
  var names = Names { kind }
  for name in list { names.add(name) }
  names
}

pub fn Names.add(edit self, name: Str) {
  key = unicode.name_key(name)
  if key.is_empty() { fail Mistake { message: "every {@kind} needs a name" } }
  if @positions.has(key) {
    fail Mistake { message: "{@kind} \"{name}\" is listed twice" }
  }

  @positions[key] = @positions.size
}

pub fn Names.position(self, name: Str) -> Size {
  @positions.get(unicode.name_key(name))
    else fail Mistake { message: "the budget has no {@kind} named \"{name}\"" }
}

test "names match whatever their case and outer spaces" {
  names = Names.of("fund", ["Roads", "École"])
  expect names.position(" ÉCOLE ") == 1
  expect names.position("Road") fails Mistake { message: `the budget has no fund named "Road"` }
}
