// Small jobs on lines of wording. Space here is any of Unicode's, unlike in `Str.trim`.
import unicode

// In columns. How wide a tab really is depends on what shows it.
const widest_tab = 8

// Returns the space at the start of the text, which may include line breaks, and then the rest.
pub inline fn split_leading_space(text: Str) -> (Str, Str) {
  unicode.split_prefix_where(text, char => char.is_space())
}

pub fn leading_space(text: Str) -> Str { split_leading_space(text).0 }

pub fn without_leading_space(text: Str) -> Str { split_leading_space(text).1 }

// Returns the text up to its first space, and then the rest.
pub fn split_first_word(text: Str) -> (Str, Str) {
  unicode.split_prefix_where(text, char => not char.is_space())
}

// The column where the line's words start.
pub fn indentation(line: Str) -> Int {
  unicode.display_width(leading_space(line).replace("\t", " ".repeat(widest_tab)))
}

pub fn last_line(text: Str) -> Str { text.cut_last('\n').1 else text }

pub fn after_first_line(text: Str) -> Str { text.cut('\n').1 else "" }

pub fn on_one_line(text: Str) -> Text {
  text.split('\n').map(line => unicode.trim(line)).filter(line => not line.is_empty()).join(" ")
}

pub fn is_pause(char: Char) -> Bool { char.is_space() or char is ',' | ';' }

// Whether a sentence can end with this. splitting.stet decides whether one does.
pub fn is_end_mark(char: Char) -> Bool { char is '.' | '?' | '!' }
