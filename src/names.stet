// Finds things by the names that people type, whatever their case, spacing or invisible marks.
import unicode
import ./mistake { Mistake }

pub fn is_unseen(char: Char) -> Bool { char.is_space() or unicode.is_default_ignorable(char) }

// Drops the outer spaces, and the invisible marks that come with pasted text.
pub fn trim_unseen(name: Str) -> Str { unicode.trim_where(name, is_unseen) }

// This covers more than `is_blank` does, such as direction marks and soft hyphens. It's for
// deciding that a cell isn't worth a warning. Skipping a row or taking an estimate for zero changes
// the bills, so those go by `is_blank`, and a cell that only looks empty is refused there.
pub fn looks_empty(text: Str) -> Bool { trim_unseen(text).is_empty() }

// Two names are the same if their keys are.
pub fn key_of(name: Str) -> Text {
  // The marks have to go first, since one may stand inside a gap, or between a letter and its
  // accent.
  var visible = ""
  for char in name.chars {
    if unicode.is_default_ignorable(char) { continue }
    if not char.is_space() {
      visible.push_char(char)
    } else if not visible.ends_with(" ") {
      visible.push(' ')
    }
  }

  unicode.name_key(visible)
}

// The position of each name in a list. `kind` says what they name, for messages.
pub type Names {
  kind: Text,
  positions: Map<Text, Size> = Map(),
  pub readonly keys: ProofOnly<List<Text>> = proof_only([]),  // In the list's order.
}
  claim @positions.size == @keys.size
  claim every key, at in @positions { at < @keys.size and @keys[at] == key }
  claim every at, key in @keys { @positions.get(key) == at }

pub fn Names.of(kind: Str, list: [Text]) -> Names {
  claim if succeeds { result.keys == list.map(name => key_of(name)) }

  var names = Names { kind }
  for name in list { names.add(name) }
  names
}

pub fn Names.add(edit self, name: Str) {
  claim succeeds == (key_of(name) != "" and not (old @keys).has(key_of(name)))
  claim if succeeds { @keys == old @keys + [key_of(name)] }

  key = key_of(name)
  if key.is_empty() { fail Mistake { message: "every {@kind} needs a name" } }
  if @positions.has(key) {
    fail Mistake { message: "{@kind} \"{name}\" is listed twice" }
  }

  @positions[key] = @positions.size
  @keys = proof_only(@keys + [key])
}

pub fn Names.position(self, name: Str) -> Size {
  claim succeeds == @keys.has(key_of(name))
  claim if succeeds { result < @keys.size and @keys[result] == key_of(name) }

  @positions.get(key_of(name))
    else fail Mistake { message: "the budget has no {@kind} named \"{name}\"" }
}

// Fails if a name is unknown, or is there twice.
pub fn Names.positions_of(self, names: [Str]) -> List<Size> {
  claim if succeeds {
    result.size == names.size and every at, position in result {
      position < @keys.size
        and @keys[position] == key_of(names[at])
        and result.count_of(position) == 1
    }
  }

  var positions = List<Size>()
  for name in names {
    position = @position(name)
    if positions.has(position) {
      fail Mistake { message: "{@kind} \"{name}\" is listed twice" }
    }

    positions.push(position)
  }

  positions
}
