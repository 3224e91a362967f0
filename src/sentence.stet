// Reads a sentence such as "We cover [flood] or [storm] unless [the home is empty]."
import unicode
import ./grouping { Connective }

// `opening` and `ending` are the text before the first condition and after the last, as written.
pub data Sentence {
  opening: Text,
  conditions: List<Text>,
  connectives: List<Connective>,
  ending: Text,
} where conditions.size == connectives.size + 1

pub type Mistake = unclosed_bracket | unopened_bracket | empty_condition | not_joined(after: Text)

pub fn Mistake.advice(self) -> Text {
  match self {
    :unclosed_bracket => "A [ has no ] to close it."
    :unopened_bracket => "A ] has no [ to open it."
    :empty_condition => "A pair of brackets is empty."
    :not_joined(after) => "Join [{after}] to the next condition with one connecting word, such as "
      + "“and”, “or”, “unless”, “provided that” or “except”. "
      + "Any other words belong inside the brackets.\n"
      + "A full stop or a blank line separates two clauses."
  }
}

// Between two conditions, these mean "and".
const provisos: List<Text> = [
  "if", "only if", "but only if", "when", "where", "while", "provided", "provided that",
  "as long as", "so long as",
]

// These mean "unless".
const exceptions: List<Text> = [
  "but not", "but not if", "except", "except if", "except when", "except where", "excluding",
  "other than",
]

// Returns none for text that has no brackets.
pub fn parse(text: Str) -> Sentence? {
  // No condition is skipped.
  claim if succeeds {
    match result {
      some(written) => written.conditions.size == text.bytes.count_of('[')
      none => not text.has('[') and not text.has(']')
    }
  }

  (opening, bracketed) = text.cut('[')
  if opening.has(']') { fail Mistake.unopened_bracket }

  var conditions = List<Text>(), connectives = List<Connective>(), following: Str = ""
  pieces = try bracketed
  prove pieces.bytes.parts('[').size == text.bytes.count_of('[') by {
    prove text.bytes == opening.bytes + ['['] + pieces.bytes
    one_more_part_than_separators(pieces.bytes, '[')
  }

  for piece in pieces.split('[') {
    (wording, some(after)) = piece.cut(']') else fail Mistake.unclosed_bracket
    if after.has(']') { fail Mistake.unopened_bracket }
    if unicode.trim(wording).is_empty() { fail Mistake.empty_condition }

    if conditions.last() is some(previous) {
      connectives.push(parse_connective(following) else fail Mistake.not_joined(previous))
    }

    conditions.push(on_one_line(wording))
    following = after
  }

  Sentence { opening, conditions, connectives, ending: following }
}

// No other word is skipped, since it could change the meaning, as "not" would.
fn parse_connective(between: Str) -> Connective? {
  words = unicode.words(unicode.trim_where(between, is_pause)).join(" ").lower_ascii()
  if provisos.has(words) { return :both }
  if exceptions.has(words) { return :unless }
  Connective.all.first_where(connective => words == connective.word)
}

pub fn is_pause(char: Char) -> Bool { char.is_space() or char is ',' | ';' }

pub fn on_one_line(text: Str) -> Text {
  text.split('\n').map(line => unicode.trim(line)).filter(line => not line.is_empty()).join(" ")
}

proof fn one_more_part_than_separators(text: [u8], separator: u8) {
  decreases text.size
  claim text.parts(separator).size == text.count_of(separator) + 1

  if text.find(separator) is some(at) { one_more_part_than_separators(text[at + 1..], separator) }
}
