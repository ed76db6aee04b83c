// The spaces, and the marks that come unseen with text that's pasted from a page, an e-mail or a
// file. The tests draw from this list, which shares nothing with the program's own test for them.
pub type Kind = space | line_break | mark

pub table Unseen   | kind: Kind  | text: Str {
  space            | :space      | " "
  tab              | :space      | "\t"
  next_line        | :space      | "\u{85}"
  hard_space       | :space      | "\u{a0}"
  em_space         | :space      | "\u{2003}"
  narrow_space     | :space      | "\u{202f}"
  wide_space       | :space      | "\u{3000}"
  line_feed        | :line_break | "\n"
  carriage_return  | :line_break | "\r"
  zero_width       | :mark       | "\u{200b}"
  non_joiner       | :mark       | "\u{200c}"
  joiner           | :mark       | "\u{200d}"
  word_joiner      | :mark       | "\u{2060}"
  byte_order       | :mark       | "\u{feff}"
  direction        | :mark       | "\u{200e}"
  embedding        | :mark       | "\u{202a}"
  end_of_embedding | :mark       | "\u{202c}"
  soft_hyphen      | :mark       | "\u{ad}"
}

pub type Space = Unseen where it.kind == :space
pub type Mark = Unseen where it.kind == :mark
pub type SpaceOrMark = Unseen where it.kind != :line_break
pub type SpaceOrLineBreak = Unseen where it.kind != :mark

pub fn text_of(unseen: [Unseen]) -> Text { unseen.map(each => each.text).join("") }
