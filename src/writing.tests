// What `a` and `e` leave in the file, for drawn files and drawn keys.
import ./document { Document }
import ./editor { Editor }
import ./pages { Page, Pick, margins }

fn line_break_of(text: Str) -> Str {
  if text.contains("\r\n") { "\r\n" } else { "\n" }
}

fn wordings_in(text: Str) -> List<Text> { Document(text).clauses.map(listed => listed.text) }

const new_wordings = [
  "We cover [p] or [q] and [r].",
  "  or [p]",
  "We pay [p]. We pay\n  [q].\n\nÉ",
  "- all of these:\n  - [p]\n  - [q]",
]

// How a file's last line ends.
type Tail = whole | cut_off | spaces(Pick)

test "a keeps every byte of the file, and adds just what was typed, as its own paragraph" (
  page: Page,
  tail: Tail,
  choice: Pick,
) {
  text: Text = match tail {
    :whole => page.written()
    :cut_off => page.written().trim_suffix("\n").trim_suffix("\r")
    :spaces(pick) => page.written() + margins[pick]
  }

  wording = new_wordings[choice]
  var user = Editor(text)
  _ = user.press("a{wording}\r")

  // It starts a line, and has a blank line above it if there's any other wording.
  var expected = copy text
  line_break = line_break_of(text)
  if not (text is "" | "\u{feff}" or text.ends_with("\n")) { expected.add(line_break) }
  if expected.lines().last() is some(line) and not line.chars.all(char => char.is_space()) {
    expected.add(line_break)
  }

  saved = user.app.document.text
  expect saved == expected + "{wording}\n".replace("\n", line_break)
  expect wordings_in(saved) == wordings_in(text) + wordings_in(wording)
  expect user.app.selected_clause()?.text == wordings_in(wording)[0]

  _ = user.press("u")
  expect user.app.document.text == text
}

test "a list that's added below a last line of spaces isn't indented by them" {
  var user = Editor("[a]\n\n    ")
  _ = user.press("a{new_wordings[3]}\r")
  expect user.app.document.text == "[a]\n\n    \n{new_wordings[3]}\n"
  expect user.app.selected_clause()?.finding is :list
}
