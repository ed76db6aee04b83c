// Finds things by the names that people type, whatever their case or the spaces around them.
import unicode { name_key }
import ./mistake { Mistake }

// The position of each name in a list. `kind` says what they name, for messages.
pub type Names {
  kind: Text,
  positions: Map<Text, Size> = Map(),
  pub readonly keys: ProofOnly<List<Text>> = proof_only([]),  // In the list's order.
}
  claim @positions.size == @keys.size
  claim every key, at in @positions { at < @keys.size and @keys[at] == key }
  claim every at, key in @keys { @positions.get(key) == at }

pub fn Names.of(kind: Str, list: [Text]) -> Names {
  claim if succeeds { result.keys == list.map(name => name_key(name)) }

  var names = Names { kind }
  for name in list { names.add(name) }
  names
}

pub fn Names.add(edit self, name: Str) {
  claim succeeds == (name_key(name) != "" and not (old @keys).has(name_key(name)))
  claim if succeeds { @keys == old @keys + [name_key(name)] }

  key = name_key(name)
  if key.is_empty() { fail Mistake { message: "every {@kind} needs a name" } }
  if @positions.has(key) {
    fail Mistake { message: "{@kind} \"{name}\" is listed twice" }
  }

  @positions[key] = @positions.size
  @keys = proof_only(@keys + [key])
}

pub fn Names.position(self, name: Str) -> Size {
  claim succeeds == @keys.has(name_key(name))
  claim if succeeds { result < @keys.size and @keys[result] == name_key(name) }

  @positions.get(name_key(name))
    else fail Mistake { message: "the budget has no {@kind} named \"{name}\"" }
}
