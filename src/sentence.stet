// Reads a sentence such as "We cover [flood] or [storm] unless [the home is empty]."
import unicode
import ./grouping { Connective, Joiner, Joint }
import ./lines { is_pause, on_one_line, without_leading_space }

// `opening` and `ending` are the text before the first condition and after the last, as written,
// but without the parentheses of any group or the space just inside them.
pub data Sentence { opening: Text, conditions: List<Text>, joints: List<Joint>, ending: Text }
  where conditions.size == joints.size + 1

pub type Mistake =
  | unclosed_bracket
  | unopened_bracket
  | empty_condition
  | not_joined(after: Text)
  | stray_parenthesis

pub fn Mistake.advice(self) -> Text {
  match self {
    :unclosed_bracket => "A [ has no ] to close it."
    :unopened_bracket => "A ] has no [ to open it."
    :empty_condition => "A pair of brackets is empty."
    :not_joined(after) => "Join [{after}] to the next condition with one connecting word, such as "
      + "“and”, “or”, “unless”, “provided that” or “except”, or with a comma in a series. "
      + "Any other words belong inside the brackets.\n"
      + "A full stop or a blank line separates two clauses."
    :stray_parenthesis => "A parenthesis between the conditions makes no group. "
      + "A group has a ( just before a condition, and its matching ) just after one."
  }
}

// Between two conditions, these mean "and".
const provisos: List<Text> = [
  "if", "only if", "but only if", "when", "where", "while", "provided", "provided that",
  "as long as", "so long as",
]

// These mean "unless".
const exceptions: List<Text> = [
  "but not", "but not if", "except", "except if", "except when", "except where", "excluding",
  "other than",
]

// After a full stop, these often open a new sentence.
const openers: List<Text> = ["if", "when", "where", "while"]

const continuations: List<Text> = Connective.all.map(connective => copy connective.word)
  + provisos.filter(phrase => not openers.has(phrase))
  + exceptions

// Whether the text starts with a connecting word that ties it to the sentence before.
pub fn continues_sentence(text: Str) -> Bool {
  continuations.any(phrase => starts_with_words(text, phrase))
}

// They have to be whole words, but may be in any capitals and have any space between them.
fn starts_with_words(text: Str, phrase: Str) -> Bool {
  var rest = text
  for expected in phrase.words() {
    (word, after) = unicode.split_prefix_where(rest, unicode.is_letter)
    if not word.equals_no_case_ascii(expected) { return false }
    rest = without_leading_space(after)
  }

  true
}

// Returns none for text that has no brackets.
pub fn parse(text: Str) -> Sentence? {
  // No condition is skipped.
  claim if succeeds {
    match result {
      some(written) => written.conditions.size == text.bytes.count_of('[')
      none => not text.has('[') and not text.has(']')
    }
  }

  (opening, bracketed) = text.cut('[')
  if opening.has(']') { fail Mistake.unopened_bracket }

  var conditions = List<Text>(), gaps = List<Gap>(), following: Str = ""
  pieces = try bracketed
  prove pieces.bytes.parts('[').size == text.bytes.count_of('[') by {
    one_more_part_than_separators(pieces.bytes, '[')
  }

  for piece in pieces.split('[') {
    (wording, some(after)) = piece.cut(']') else fail Mistake.unclosed_bracket
    if after.has(']') { fail Mistake.unopened_bracket }
    if unicode.trim(wording).is_empty() { fail Mistake.empty_condition }

    if conditions.last() is some(previous) {
      gaps.push(parse_gap(following) else fail Mistake.not_joined(previous))
    }

    conditions.push(on_one_line(wording))
    following = after
  }

  groups = match_parentheses(opening, gaps, following)
  Sentence { opening: groups.opening, conditions, joints: groups.joints, ending: groups.ending }
}

// The text between two conditions: any `)`s, then a connecting word or a comma, then any `(`s.
data Gap { closed: Size, joiner: Joiner, opened: Size }

fn parse_gap(text: Str) -> Gap? {
  (closing, rest) = split_closing(text)
  (between, opening) = split_opening(rest)
  Gap { closed: closing.count(")"), joiner: try parse_joiner(between), opened: opening.count("(") }
}

// Splits off the `)`s that are just after a condition, with the space around them.
fn split_closing(text: Str) -> (Str, Str) {
  unicode.split_prefix_where(text, char => char == ')' or char.is_space())
}

// The same for the `(`s that are just before one.
fn split_opening(text: Str) -> (Str, Str) {
  unicode.split_suffix_where(text, char => char == '(' or char.is_space())
}

data Groups { opening: Str, joints: List<Joint>, ending: Str }

// Each parenthesis in a gap has to be a group's. Those in the opening and the ending are only if
// they have a match, and are otherwise left as words.
fn match_parentheses(opening: Str, gaps: [Gap], ending: Str) -> Groups {
  claim if succeeds { result.joints.size == gaps.size }

  // `spare` is how many of the opening's `(`s haven't been closed.
  leading = split_opening(opening).1.count("(")
  var depth = leading, spare = leading, joints = List<Joint>()
  for gap in gaps {
    if gap.closed > depth { fail Mistake.stray_parenthesis }

    depth -= gap.closed
    spare = min(spare, depth)
    joints.push(Joint { joiner: gap.joiner, depth })
    depth += gap.opened
  }

  unclosed = depth - min(depth, split_closing(ending).0.count(")"))
  if unclosed > spare { fail Mistake.stray_parenthesis }

  var before = opening, after = ending
  for _ in unclosed..leading { before = before.cut_last('(').0 }
  for _ in unclosed..depth { after = after.cut(')').1 else panic("it was counted") }
  for edit joint in joints { joint.depth -= unclosed }
  Groups { opening: before, joints, ending: after }
}

// No other word is skipped, since it could change the meaning, as "not" would.
fn parse_joiner(between: Str) -> Joiner? {
  if between is "," | ";" { return :comma }

  words = unicode.words(unicode.trim_where(between, is_pause)).join(" ").lower_ascii()
  if provisos.has(words) { return :proviso }
  if exceptions.has(words) { return :word(:unless) }
  :word(try Connective.all.first_where(connective => words == connective.word))
}

proof fn one_more_part_than_separators(text: [u8], separator: u8) {
  decreases text.size
  claim text.parts(separator).size == text.count_of(separator) + 1

  if text.find(separator) is some(at) { one_more_part_than_separators(text[at + 1..], separator) }
}
