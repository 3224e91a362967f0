// What `d` shows, and when it deletes. document.tests has which bytes a deletion takes.
import ./editor { Editor, after, app_after, saved_after, screen_after }
import ./keyboard { down, escape }
import ./samples { wrapped }

test "d and Enter delete a clause" {
  expect saved_after("[a]\n\n[b]\n", [down, "d\r"]) == "[a]\n"
  expect screen_after("[a]\n\n[b]\n", [down, "d\rd\rd\r"]).contains("Press a to add a clause")
}

const section = """
  Section 4: Water damage to the buildings of your home
  1. You must tell us of any claim within 30 days.
  2. The excess is £250.
  3. We cover [flood] or [storm].
  """
const policy = section + "\n4. We cover [burst pipes].\n"

test "d shows all that will go, and a second d doesn't delete it" {
  (app, screen) = after(policy, [each("d", "dd")])
  expect app.document.text == policy
  expect screen.contains(section) and not screen.contains("burst pipes")
  expect screen.contains("4 lines") and screen.contains("enter delete escape back")
}

test "Enter deletes the clause that's shown, as one step for u" {
  expect saved_after(policy, ["d", "\r"]) == "4. We cover [burst pipes].\n"

  app = app_after(policy, ["d", "\r", "u"])
  expect app.document.text == policy and not app.can_undo()
}

test "Esc goes back to the clause that would have been deleted" {
  app = app_after(policy, [down, "d", escape])
  expect app.document.text == policy and not app.can_undo()
  expect app.mode is :browsing and app.selected == 1
}

test "a clause that's about to be deleted is shown with its indentation" {
  var user = Editor("3. We pay [a].\n{wrapped}")
  screen = user.press("{down}d").text()
  expect wrapped.lines().all(line => screen.contains("│ {line} "))
}

test "each line of a long clause can be read before it's deleted" {
  lines = List.filled_by(60, index => "Term {index + 1} applies.") + ["We cover [fire]."]
  for index, line in lines {
    screen = screen_after(lines.join("\n"), ["d", down.repeat(index)])
    expect screen.contains("61 lines") and screen.contains(line)
  }
}

test "the end of a long line can be read before it's deleted" {
  text = "We cover [fire] in " + "very ".repeat(595) + "truth."
  expect text.size == 3000 and screen_after(text, ["d"]).contains("1 line ")
  expect screen_after(text, ["d", down.repeat(30)]).contains("truth.")
}

test "d does nothing in an empty file" {
  (app, screen) = after("", ["d"])
  expect screen == screen_after("") and app.mode is :browsing and not app.can_undo()
}

type Width = Int where 0 <= it <= 100
data WordedLine { indentation: Width, has_tab: Bool, form: u8, word_size: Width }
type WordedLines = List<WordedLine> where 1 <= it.size <= 6

// These make every kind of clause. Each * stands for a word.
const line_forms = [
  "* applies.",
  "We pay * for [*] or [*] up to *.",
  "[*] and not [*",
  "- * *",
  "*\n- all of these:\n    - [*]\n",
  "*\n",
]

// Each word ends in a wide character of its own, by which it's known however it's wrapped.
fn marked_wording(lines: [WordedLine]) -> Text {
  var text = ""
  for line in lines {
    text.add(" ".repeat(line.indentation) + if line.has_tab { "\t" } else { "" })
    for index, piece in line_forms[line.form % line_forms.size].split('*').list() {
      mark = Char.of(u32(0x4e00 + text.size)) else panic("the marks have run out")
      text.add(if index == 0 { copy piece } else { "{"x".repeat(line.word_size)}{mark}{piece}" })
    }

    text.add("\n")
  }

  text
}

fn marks_in(text: Str) -> Set<Char> {
  Set.of(text.char_list().filter(char => char is '\u{4e00}'..='\u{9fff}'))
}

test "on any size of screen, only Enter deletes, and only what the arrows have shown" (
  lines: WordedLines,
  selected: u8,
  columns: Width,
  rows: Width,
  presses: [u8; 4],
) {
  original = marked_wording(lines)
  var user = Editor(original, (columns, rows))
  user.app.selected = selected % user.app.document.clauses.size
  _ = user.draw()

  var seen = marks_in(user.press("d").text())
  for _ in 1..original.size { seen.add_all(marks_in(user.press(down).text())) }

  others = user.events_that_stay()
  for number in presses {
    user.session.send_event(:key(:char(Char(number)), :plain))
    if not others.is_empty() { user.session.send_event(others[number % others.size]) }
    _ = user.draw()
  }

  expect user.app.document.text == original and not user.app.can_undo()

  _ = user.press("\r")
  lost = marks_in(original).difference(marks_in(user.app.document.text))
  if columns >= 10 and rows >= 10 { expect not lost.is_empty() }
  expect lost == seen or user.app.document.text == original
}
