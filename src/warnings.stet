// Finds warning words: those outside a clause's conditions that could change what it covers, and
// that its readings take no account of. sentence.stet has the words that go between conditions.
import unicode
import ./lines { is_end_mark }

// These warn before or after the conditions, and so do the forms in `warns_on_either_side`.
const either_side_words: List<Text> = [
  "and", "or", "unless", "but", "except", "not", "no", "nor", "neither", "never", "none", "nothing",
  "cannot", "without", "void", "ineligible", "exception", "exceptions", "excepted", "excepting",
  "other than", "apart from",
]

// These introduce a condition. Before the conditions that's harmless, so they warn only after them,
// where they add one that's unchecked. They also mark an opening phrase, by `has_introducing_word`.
const introducing_words: List<Text> = [
  "if", "provided", "providing", "when", "where", "while", "subject to", "long as",
]

// The warning words in the text on each side of a clause's conditions, each given once.
pub fn words_around(before: Str, after: Str) -> List<Text> {
  found = words_before(before) + phrases_in(after)
    .filter(phrase => warns_on_either_side(phrase) or introducing_words.has(phrase))
  Set.of(found).keys()
}

// The words that would warn if this text stood before a clause's conditions. Those in any
// conditions of its own don't count.
pub fn words_before(text: Str) -> List<Text> {
  (opening, bracketed) = text.cut('[')
  gaps = (bracketed else "").split('[').map(piece => piece.cut(']').1 else piece)
  ([opening] + gaps)
    .flat_map(outside => phrases_in(outside))
    .filter(phrase => warns_on_either_side(phrase))
}

pub fn has_introducing_word(text: Str) -> Bool {
  phrases_in(text).any(phrase => introducing_words.has(phrase))
}

fn warns_on_either_side(phrase: Str) -> Bool {
  either_side_words.has(phrase)
    or (not phrase.has(' ') and (phrase.ends_with("n't") or phrase.starts_with("exclu")))
}

// Each word in lower case, and each pair of words with no punctuation to part them.
fn phrases_in(text: Str) -> List<Text> {
  lowered = unicode.lower(text).replace("’", "'")
  var phrases = List<Text>()
  for part in unicode.split_where(lowered, char => char is ',' | ';' | ':' or is_end_mark(char)) {
    words = unicode
      .split_where(part, char => not unicode.is_letter(char) and char != '\'')
      .map(quoted => quoted.trim_chars("'"))
      .filter(word => not word.is_empty())
    for at, word in words {
      if at > 0 { phrases.push("{words[at - 1]} {word}") }
      phrases.push(word)
    }
  }

  phrases
}
