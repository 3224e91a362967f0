// What a draft shows, and how it's finished or discarded. writing.tests has which bytes it changes.
import ./editor { Editor, Steps, after, app_after, saved_after, screen_after }
import ./keyboard { backspace, erase_to_line_start, escape }
import ./samples { flood }

test "readings appear while a clause is typed, and Enter adds it" {
  (typing, screen) = after("Title\n", ["a{flood}"])
  expect screen.contains("2 readings") and screen.contains("True: [flood]")
  expect typing.document.text == "Title\n"

  app = app_after("Title\n", ["a{flood}\r"])
  expect app.document.text == "Title\n\n{flood}\n" and app.selected == 1
}

test "e edits a clause, and Esc discards the edit" {
  expect saved_after("[a] or [b]\n", ["e and [c]\r"]) == "[a] or [b] and [c]\n"
  expect saved_after("[a] or [b]\n", ["e and [c]", escape]) == "[a] or [b]\n"
}

test "Enter finishes a new clause from any panel, and the help line says so" {
  clause = "We cover [flood] or [storm] and [occupied]."
  tabs = "\t".repeat(each(0..=2))
  expect saved_after("", ["a{clause}", tabs, "\r"]) == "{clause}\n"
  expect screen_after("", ["a{clause}", tabs]).contains("enter finish escape discard")
}

test "Enter finishes an edit after Tab" {
  expect saved_after("We cover [flood].", ["e{backspace} or [storm].", "\t", "\r"])
    == "We cover [flood] or [storm]."
}

test "a list can be edited, and keeps its lines" {
  list = "- all of these:\n    - [a]"
  (app, screen) = after(list, ["e\n    - not [b]\r"])
  expect app.document.text == "{list}\n    - not [b]" and screen.contains("0 unchecked")
}

test "a blank or unchanged draft changes nothing" {
  app = app_after(flood, [each("a  \r", "e\r", "e{erase_to_line_start}\r")])
  expect app.mode is :browsing and not app.can_undo()
}

test "spaces at a draft's end are no change, so u takes back the one before" {
  expect saved_after(flood, ["ex\r", "e \r", "u"]) == flood
}

test "whenever the screen says that Enter finishes a draft, it does" (steps: Steps) {
  var user = Editor(flood)
  _ = user.press(each("a{flood}", "e"))
  for step in steps {
    match step {
      :press(number) if number % 2 == 0 => _ = user.press("\t")
      :press(number) => user.take_step(:press(number / 2), user.events_that_stay())
      else => user.take_step(step, [])
    }
  }

  screen = user.draw().text()
  var finished = copy user.app
  finished.finish_writing()

  _ = user.press("\r")
  if screen.contains("Enter to finish") or screen.contains("enter finish") {
    expect user.app.mode is :browsing and user.app.document.text == finished.document.text
  }
}

test "a draft doesn't look clear while any of its sentences has a problem" {
  (problem, title) =
    each(("We pay [a] or [b] and [c].", "╭ 2 readings "), ("[a] [b].", "╭ unchecked "))
  clear = "We pay [x] or [y]."
  var user = Editor("")
  expect user.press("a" + each("{problem} {clear}", "{clear} {problem}")).text().contains(title)
}
