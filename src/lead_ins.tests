// Which clauses a lead-in warns on: first in examples, and then in drawn files, which are compared
// with a slow model of the rule.
import unicode
import ./clause { Clause }
import ./document { Document }
import ./editor { Editor, after, saved_after, screen_after, verdicts }
import ./keyboard { backspace, erase_to_line_start, up }
import ./pages { Pick, endings, margins }
import ./splitting { clause_spans }

const exclusions = """
  We do not cover:
  1. [flood] or [storm].
  2. [wear] or [rot] and [damp].
  3. [war].

  We cover [theft].
  """

test "a lead-in warns on each of its items, and those count as partly checked" {
  expect verdicts(exclusions) == ["1 reading?", "2 readings?", "1 reading?", "1 reading"]
  (app, screen) = after(exclusions, ["nn"])
  expect screen.contains("1 ambiguous, 0 unchecked, 3 partly checked")
  expect app.selected == 2 and screen.contains("unchecked: “not”.")
}

test "a lead-in still warns once its first item is a list" {
  saved = saved_after(exclusions, ["\r", "\r"])
  list = "1.\n    - at least one of these:\n        - [flood]\n        - [storm]\n"
  expect saved == exclusions.replace("1. [flood] or [storm].", list)
  expect verdicts(saved) == ["list?", "2 readings?", "1 reading?", "1 reading"]
}

test "a lead-in reaches across blank lines, and its warnings follow an edit and an undo" {
  text = "We do not cover:\n\n- [flood] or [storm].\n\n- [wear] or [rot]."
  expect verdicts(text) == ["no brackets", "1 reading?", "1 reading?"]

  reword = "{up}e{erase_to_line_start}We cover:\r"
  expect screen_after(text, [reword])
    .contains("1 reading - [flood] or [storm].\n1 reading - [wear]")
  expect screen_after(text, [reword, "u"])
    .contains("1 reading? - [flood] or [storm].\n1 reading? - [wear]")
}

test "a lead-in reaches the items inside its own, but none that's further left" {
  expect verdicts("1. We do not\ncover:\n   (a) [flood].\n   (b) [storm].\n2. We cover [theft].")
    == ["1 reading?", "1 reading?", "1 reading"]
  expect verdicts("We do not cover:\n1. Damage by:\n   (a) [wear].\n   (b) [rot].\n2. [war].")
    == ["1 reading?", "1 reading?", "1 reading?"]
}

test "a lead-in needs a colon at its line's end, and a bullet or a label below it" {
  text = each(
    "We do not cover:\n1) [wear].\n2) [rot].",
    "Exclusions\n1. [wear].\n2. [rot].",
    "We do not cover: 1. [wear].\n2. [rot].",
  )
  expect verdicts(text) == ["1 reading?", "1 reading"]
}

test "a rewrite that leaves a sentence starting a paragraph ends a lead-in's reach, until u" {
  text = "We do not cover:\n1. [wear] or [rot]. See note 4.\n2. [war]."
  expect verdicts(text) == ["1 reading?", "1 reading?"]
  expect screen_after(text, ["\r", "\r"]).contains("list? We do not cover:")
  expect screen_after(text, ["\r", "\r"]).contains("1 reading See note 4. 2. [war].")
  expect verdicts(saved_after(text, ["\r", "\r"])) == ["list?", "1 reading"]
  expect screen_after(text, ["\r", "\r", "u"]).contains("1 reading? See note 4. 2. [war].")
}

test "a draft has the warning that it will have below its lead-in" {
  text = "We do not cover:\n1. [flood].\n2. [wear]."
  screen = screen_after(text, [each("ne", "a3. [war].")])
  expect screen.contains("╭ 1 reading? ") and screen.contains("unchecked: “not”.")
  expect screen_after(text, ["aWe cover [theft]."]).contains("╭ 1 reading ")
}

const bullets_and_labels = ["-", "•", "2.", "(a)", "iv."]

// These look like a bullet or a label, or stand where one would.
const other_starts = ["", "", "1) ", "-"]

// "nor" is only ever in a condition, and "if" doesn't warn before one.
const wordings = [
  "We pay [a].",
  "[a] or [b].",
  "We never pay [a]. We pay [b].",
  "Never",
  "We do NOT pay:",
  "We pay [a]. Not if:",
  "We pay:",
  "[nor] or [b]:",
  "Not: this",
  "[a] [b].",
  "\n- none of these:\n    - [a]\n    - [b]",
  "",
]

const warning_words = ["not", "never", "or", "none"]

data Line { margin: Pick, start: u8, wording: u8, ending: Pick, blank_below: Pick? }
type Lines = List<Line> where it.size <= 10

fn Line.written(self) -> Text {
  starts = bullets_and_labels.map(marker => "{marker} ") + other_starts.map(start => copy start)
  words = starts[@start % starts.size] + wordings[@wording % wordings.size]
  blank_line = @blank_below.map(pick => margins[pick] + "\n") else ""
  margins[@margin] + words.trim_end() + endings[@ending] + blank_line
}

fn written(lines: [Line]) -> Text { lines.map(line => line.written()).join("") }

// The column of the line's bullet or label, if it starts with one.
fn marker_column(line: Str) -> Int? {
  first = try unicode.words(line).first()
  if not bullets_and_labels.has(first) { return none }
  line.cut_text(first).0.replace("\t", " ".repeat(8)).char_count()
}

fn is_empty_line(line: Str) -> Bool { unicode.words(line).is_empty() }

const list_headings = [
  "- all of these:",
  "- not all of these:",
  "- at least one of these:",
  "- none of these:",
]

// Whether the first of these lines ends a lead-in that reaches the last.
fn reaches(lines: [Str]) -> Bool {
  last_word = unicode.words(lines[0]).last() else return false
  if not last_word.ends_with(":") or list_headings.has(lines[0].trim()) { return false }

  next = lines[1..].first_where(line => not is_empty_line(line)) else return false
  first_column = marker_column(next) else return false
  for at in 1..lines.size {
    match marker_column(lines[at]) {
      some(column) => if column < first_column { return false }
      none => if is_empty_line(lines[at - 1]) and not is_empty_line(lines[at]) { return false }
    }
  }

  true
}

// The warning words of each lead-in that reaches the clause.
fn words_reaching(text: Str, index: Size) -> Set<Text> {
  spans = clause_spans(text)
  lines = text.split_inclusive('\n').list()
  own_line = text[..spans[index].start].count("\n")
  var found = Set<Text>()
  for at in 0..own_line {
    if not reaches(lines[at..own_line + 1]) { continue }

    end = lines[..at + 1].sum(line => line.size)
    start = spans.last_where(span => span.start < end)?.start else panic("it's in no clause")
    lead_in = unicode.lower(text[start..end])
    words = unicode.split_where(lead_in, char => not unicode.is_letter(char))
    for word in warning_words {
      if words.has(word) { found.add(word) }
    }
  }

  found
}

fn check_warnings(checked: Document) {
  for index, listed in checked.clauses {
    alone = Clause(listed.text)
    var expected = Set.of(alone.warning_words)
    if alone.finding is :checked(_) | :list {
      expected.add_all(words_reaching(checked.text, index))
    }

    expect listed.warning_words.sorted() == expected.keys().sorted()
    expect listed.reading_count() == alone.reading_count()
  }
}

test "a clause has its own warnings, and those of just the lead-ins that reach it" (lines: Lines) {
  check_warnings(Document(each("", "\u{feff}") + written(lines)))
}

test "the warnings follow each deletion and rewrite, and a new lead-in" (lines: Lines) {
  original = Document(written(lines))
  for index, listed in original.clauses {
    check_warnings(original.removing(index))
    check_warnings(original.replacing_with_file_endings(index, "We do not pay:\n- " + listed.text))

    var user = Editor(original.text)
    user.app.selected = index
    user.app.start_choosing()
    user.app.rewrite()
    check_warnings(user.app.document)
  }
}

fn draft_warnings(user: Editor) -> List<Text>? {
  :writing(draft) = user.app.mode else return none
  draft.clause_to_show()?.warning_words
}

test "a draft has the warnings that it has once it's finished" (lines: Lines, last: Line) {
  var user = Editor(written(lines))
  for index in 0..user.app.document.clauses.size {
    user.app.selected = index
    _ = user.press("e")
    expect draft_warnings(user) == user.app.selected_clause()?.warning_words
    _ = user.press(" ")
    expect draft_warnings(user) == user.app.selected_clause()?.warning_words
    _ = user.press("{backspace}\r")
  }

  _ = user.press("a" + Line { ..last, wording: 0, ending: 0 }.written().replace("\t", " "))
  drafted = draft_warnings(user)
  _ = user.press("\r")
  expect drafted == user.app.selected_clause()?.warning_words
}

test "a line that only ends like a list's heading may be a lead-in" {
  check_warnings(Document("- - none of these:\n\n    - [a]."))
}

test "the heading that a rewrite writes isn't a lead-in" {
  saved = saved_after("- Never\n- [a] or [b].\n\t- We pay [a].\n", ["\r", "\r"])
  expect verdicts(saved) == ["list?", "1 reading"]
  check_warnings(Document(saved))
}
