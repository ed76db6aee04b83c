// Text for a person to read in a terminal.
import printf

// A name from a file may have characters that a terminal would act on.
pub fn line_of(text: Str) -> Text { "{printf.replace_control_chars(text)}\n" }
