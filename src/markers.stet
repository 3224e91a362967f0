// The bullets and labels with which the user starts the items of their own lists.
import unicode
import ./lines { split_first_word, without_leading_space }

pub fn is_bullet(word: Str) -> Bool { word is "-" | "*" | "•" | "–" }

// A label with a full stop, such as "b.".
pub fn is_label(word: Str) -> Bool { word.strip_suffix(".") is some(name) and is_label_name(name) }

// A bullet, a label or a label in parentheses, such as "(b)".
pub fn is_marker(word: Str) -> Bool {
  is_bullet(word)
    or is_label(word)
    or (word.strip_prefix("(")?.strip_suffix(")") is some(name) and is_label_name(name))
}

// Whether the line's first word is a marker, even if that's all that the line has.
pub fn starts_with_marker(line: Str) -> Bool {
  is_marker(split_first_word(without_leading_space(line)).0)
}

// Whether the line starts with a marker and a space, after any indentation.
pub fn starts_item(line: Str) -> Bool {
  (word, rest) = split_first_word(without_leading_space(line))
  is_marker(word) and not rest.is_empty()
}

// A number such as 2 or 4.1, one letter or a Roman numeral.
fn is_label_name(name: Str) -> Bool {
  if name.is_empty() { return false }

  name.split('.').all(part => not part.is_empty() and part.chars.all(unicode.is_digit))
    or (name.char_count() == 1 and name.chars.all(unicode.is_letter))
    or name.chars.all(char => char.lower_ascii() is 'i' | 'v' | 'x')
}
