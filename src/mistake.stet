// Something in the input that the clerk has to correct.
pub data Mistake { message: Text }

// Says where the mistake is, such as a file or a line.
pub fn Mistake.at(self, place: Str) -> Mistake { Mistake { message: "{place}: {@message}" } }
