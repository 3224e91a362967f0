import ./editor { Editor, Steps, after, app_after, preview_of, saved_after, screen_after, verdicts }
import ./keyboard { backspace, down, end, erase_to_line_start, escape, left, right, up }
import ./samples { flood, wrapped }
import ./screen { readings_panel, unwrapped }

test "the first ambiguous clause is shown with its readings, and a case that separates them" {
  screen = screen_after("Home policy\n\n{flood}")
  expect screen.contains("1 ambiguous, 0 unchecked") and screen.contains("2 readings {flood}")
  expect screen.contains("""
    1. [flood] or ([storm] and [the home is occupied])
    2. ([flood] or [storm]) and [the home is occupied]
    """)
  expect screen.contains("""
    True: [flood]
    False: [storm], [the home is occupied]
    Covered by 1. [flood] or ([storm] and [the home is occupied])
    Excluded by 2. ([flood] or [storm]) and [the home is occupied]
    """)
}

test "the next clause's case is shown, even if the last one's was scrolled" {
  long = "the policyholder knew of the defect before the policy began, ".repeat(3)
  text = "[a {long}] or [b {long}] and [c]\n\n[d {long}] or [e {long}] and [f]"
  expect not screen_after(text, ["\t\t{end}"]).contains("True:")
  expect screen_after(text, ["\t\t{end}", "n"]).contains("True: [d ")
}

expect screen_after("{flood}\n\n[a] or [b] and [c] or [d]\n\n[a] or [b]").contains(" 2 ambiguous,")

test "a repeated condition appears once in a case" {
  expect screen_after("[a] or [b] unless [A]").contains("True: [a]\nFalse: [b]\n")
}

test "groupings that agree have no case" {
  screen = screen_after("[a] and [b] unless [c]")
  expect screen.contains("Every grouping covers the same cases.") and not screen.contains("A case")
}

test "a clause with too many conditions is marked as unchecked" {
  screen = screen_after("[a]" + " or [b]".repeat(8))
  expect screen.contains("unchecked [a] or") and screen.contains("It has 9 conditions")
  expect not screen.contains("reading")
}

test "the advice offers more than three connecting words" {
  screen = unwrapped(screen_after("[a] and not [b]."))
  expect screen.contains("such as “and”, “or”, “unless”, “provided that” or “except”")
}

test "a word that could reverse the cover is pointed out" {
  screen = screen_after("We pay unless [fraud] or [war].")
  expect screen.contains("1 reading? We pay") and screen.contains("unchecked: “unless”")
}

test "an exclusion or a proviso is partly checked, before and after it's rewritten" {
  text = each(
    "We cover anything other than [war] or [riot].",
    "We cover [flood] or [storm] provided that the home is occupied.",
    "Exceptions: [war] or [riot].",
    "We cover anything Other\n  than [war] or [riot].",
    "We cover [flood] or [storm] only IF the home is occupied.",
  )
  expect verdicts(text) == ["1 reading?"] and screen_after(text).contains("1 partly checked")
  expect verdicts(saved_after(text, ["\r", "\r"])) == ["list?"]
  expect app_after("[a] or [b] and [c]\n\n[d]\n\n{text}", ["n"]).selected == 2
}

test "words that only look like an exclusion or a proviso get no warning" {
  text = each(
    "Cover is provided if [flood] or [storm].",
    "We cover [loss other than theft] or [fire].",
    "We cover exceptional [rain] or [snow] in any other home.",
  )
  expect verdicts(text) == ["1 reading"]
  expect verdicts(saved_after(text, ["\r", "\r"])) == ["list"]
}

const exclusions = """
  We do not cover:
  1. [flood] or [storm].
  2. [wear] or [rot] and [damp].
  3. [war].

  We cover [theft].
  """

test "a lead-in warns on each of its items, and those count as partly checked" {
  expect verdicts(exclusions) == ["1 reading?", "2 readings?", "1 reading?", "1 reading"]
  (app, screen) = after(exclusions, ["nn"])
  expect screen.contains("1 ambiguous, 0 unchecked, 3 partly checked")
  expect app.selected == 2 and screen.contains("unchecked: “not”.")
}

test "a lead-in still warns once its first item is a list" {
  saved = saved_after(exclusions, ["\r", "\r"])
  list = "1.\n    - at least one of these:\n        - [flood]\n        - [storm]\n"
  expect saved == exclusions.replace("1. [flood] or [storm].", list)
  expect verdicts(saved) == ["list?", "2 readings?", "1 reading?", "1 reading"]
}

test "a lead-in reaches across blank lines, and its warnings follow an edit and an undo" {
  text = "We do not cover:\n\n- [flood] or [storm].\n\n- [wear] or [rot]."
  expect verdicts(text) == ["no brackets", "1 reading?", "1 reading?"]

  reword = "{up}e{erase_to_line_start}We cover:\r"
  expect screen_after(text, [reword])
    .contains("1 reading - [flood] or [storm].\n1 reading - [wear]")
  expect screen_after(text, [reword, "u"])
    .contains("1 reading? - [flood] or [storm].\n1 reading? - [wear]")
}

test "a lead-in reaches the items inside its own, but none that's further left" {
  expect verdicts("1. We do not\ncover:\n   (a) [flood].\n   (b) [storm].\n2. We cover [theft].")
    == ["1 reading?", "1 reading?", "1 reading"]
  expect verdicts("We do not cover:\n1. Damage by:\n   (a) [wear].\n   (b) [rot].\n2. [war].")
    == ["1 reading?", "1 reading?", "1 reading?"]
}

test "a draft has the warning that it will have below its lead-in" {
  text = "We do not cover:\n1. [flood].\n2. [wear]."
  screen = screen_after(text, [each("ne", "a3. [war].")])
  expect screen.contains("╭ 1 reading? ") and screen.contains("unchecked: “not”.")
  expect screen_after(text, ["aWe cover [theft]."]).contains("╭ 1 reading ")
}

test "the arrows move through the clauses, and n goes round those that need attention" {
  text = "[a]\n\n{flood}\n\n[b]\n\n[c"
  expect app_after(text, [down]).selected == 2
  expect app_after(text, ["n"]).selected == 3
  expect app_after(text, ["nn"]).selected == 1
}

test "choosing a reading rewrites the clause, and u brings it back" {
  (app, screen) = after(flood, ["\r", down, "\r"])
  expect app.document.text == """
    We cover:
    - all of these:
        - at least one of these:
            - [flood]
            - [storm]
        - [the home is occupied]
    """
  expect screen.contains("0 ambiguous") and screen.contains("list We cover:")
  expect saved_after(flood, ["\r", down, "\r", "u"]) == flood
}

test "the preview shows a heading that's indented by a tab, or far to the right" {
  expect preview_of("\tHome policy\n{flood}").starts_with("        Home policy\nWe cover:\n")
  expect preview_of(" ".repeat(60) + "Home policy\n{flood}").contains("Home policy\nWe cover:\n")
}

test "a far-indented list is previewed further left, and saved where it was" {
  text = "\t\t\t(i) We cover [fire] or [smoke] and [occupied] or [let] and [alarmed] or [guarded]."
  expect preview_of(text) == """
    (i) We cover:
        - at least one of these:
            - [fire]
            - all of these:
                - [smoke]
                - at least one of these:
                    - [occupied]
                    - all of these:
                        - [let]
                        - at least one of
                          these:
                            - [alarmed]
                            - [guarded]
    """
  expect saved_after(text, ["\r", "\r"])
    .starts_with("\t\t\t(i) We cover:\n{" ".repeat(28)}- at least one of these:\n")
}

test "no word of a far-indented preview is split" {
  expect preview_of(" ".repeat(40) + flood) == preview_of(flood)
}

test "a far-indented list is legible once it's saved too" {
  screen = screen_after(" ".repeat(70) + flood, ["\r", "\r"])
  expect screen.contains("- all of these:\n- [storm]\n- [the home is occupied]\n")
}

test "the deepest list has room for its words" {
  text = "[a] or [b] and [c] or [d] and [e] or [f] and [subsidence] or [h]"
  expect screen_after(text, ["\r", "\t", down.repeat(9)]).contains("- [subsidence]")
}

const frozen_pipes = "We pay if [the home has been empty for more than 60 days] "
  + "or [the heating was turned off in winter] and [the pipes were not drained] "
  + "unless [a neighbour checked the home each week] or [the water was turned off at the mains] "
  + "and [we agreed in writing] or [you were in hospital] unless [the home is let]."

// The words in "Which do you mean?", once Enter and then these keys are pressed.
fn readings_panel_after(text: Str, keys: Str) -> Text {
  var user = Editor(text)
  readings_panel(user.press("\r{keys}"))
}

test "a long reading is marked as cut, and Space shows the rest while it stays selected" {
  expect readings_panel_after(frozen_pipes, "").ends_with("… cut, part 1 of 2")
  expect screen_after(frozen_pipes, ["\r"]).contains("space more")

  expect readings_panel_after(frozen_pipes, " ").contains("[the home is let]))))))")
  expect screen_after(frozen_pipes, ["\r", " "]).contains("Reading 1 of 169")
  expect saved_after(frozen_pipes, ["\r", " ", "\r"]) == saved_after(frozen_pipes, ["\r", "\r"])
}

test "Down shows the next long reading from its start" {
  expect readings_panel_after(frozen_pipes, each("", " ") + down).starts_with("2. [the home has")
}

test "Esc leaves the clause as it was" {
  app = app_after(flood, ["\r", down, escape])
  expect app.document.text == flood and app.mode is :browsing
}

test "an unchecked clause or a lone condition can't be rewritten" {
  text = each("[a]" + " or [b]".repeat(8), "[a] and not [b]", "We cover [a].")
  expect saved_after(text, ["\r", "\r"]) == text
}

test "Left and Right go round the other readings" {
  (keys, rival) = each(("", 2), (right, 3), (left, 4), (right.repeat(3), 2))
  screen = screen_after("[a] or [b] and [c] or [d]", ["\r", keys])
  expect screen.contains("by 1. ") and screen.contains("by {rival}. ")
}

test "readings appear while a clause is typed, and Enter adds it" {
  (typing, screen) = after("Title\n", ["a{flood}"])
  expect screen.contains("2 readings") and screen.contains("True: [flood]")
  expect typing.document.text == "Title\n"

  app = app_after("Title\n", ["a{flood}\r"])
  expect app.document.text == "Title\n\n{flood}\n" and app.selected == 1
}

test "e edits a clause, and Esc discards the edit" {
  expect saved_after("[a] or [b]\n", ["e and [c]\r"]) == "[a] or [b] and [c]\n"
  expect saved_after("[a] or [b]\n", ["e and [c]", escape]) == "[a] or [b]\n"
}

test "Enter finishes a new clause from any panel, and the help line says so" {
  clause = "We cover [flood] or [storm] and [occupied]."
  tabs = "\t".repeat(each(0..=2))
  expect saved_after("", ["a{clause}", tabs, "\r"]) == "{clause}\n"
  expect screen_after("", ["a{clause}", tabs]).contains("enter finish escape discard")
}

test "Enter finishes an edit after Tab" {
  expect saved_after("We cover [flood].", ["e{backspace} or [storm].", "\t", "\r"])
    == "We cover [flood] or [storm]."
}

test "a list can be edited, and keeps its lines" {
  list = "- all of these:\n    - [a]"
  (app, screen) = after(list, ["e\n    - not [b]\r"])
  expect app.document.text == "{list}\n    - not [b]" and screen.contains("0 unchecked")
}

test "a blank or unchanged draft changes nothing" {
  app = app_after(flood, [each("a  \r", "e\r", "e{erase_to_line_start}\r")])
  expect app.mode is :browsing and not app.can_undo()
}

test "spaces at a draft's end are no change, so u takes back the one before" {
  expect saved_after(flood, ["ex\r", "e \r", "u"]) == flood
}

test "d and Enter delete a clause" {
  expect saved_after("[a]\n\n[b]\n", [down, "d\r"]) == "[a]\n"
  expect screen_after("[a]\n\n[b]\n", [down, "d\rd\rd\r"]).contains("Press a to add a clause")
}

const section = """
  Section 4: Water damage to the buildings of your home
  1. You must tell us of any claim within 30 days.
  2. The excess is £250.
  3. We cover [flood] or [storm].
  """
const policy = section + "\n4. We cover [burst pipes].\n"

test "d shows all that will go, and a second d doesn't delete it" {
  (app, screen) = after(policy, [each("d", "dd")])
  expect app.document.text == policy
  expect screen.contains(section) and not screen.contains("burst pipes")
  expect screen.contains("4 lines") and screen.contains("enter delete escape back")
}

test "Enter deletes the clause that's shown, as one step for u" {
  expect saved_after(policy, ["d", "\r"]) == "4. We cover [burst pipes].\n"

  app = app_after(policy, ["d", "\r", "u"])
  expect app.document.text == policy and not app.can_undo()
}

test "Esc goes back to the clause that would have been deleted" {
  app = app_after(policy, [down, "d", escape])
  expect app.document.text == policy and not app.can_undo()
  expect app.mode is :browsing and app.selected == 1
}

test "a clause that's about to be deleted is shown with its indentation" {
  var user = Editor("3. We pay [a].\n{wrapped}")
  screen = user.press("{down}d").text()
  expect wrapped.lines().all(line => screen.contains("│ {line} "))
}

test "each line of a long clause can be read before it's deleted" {
  lines = List.filled_by(60, index => "Term {index + 1} applies.") + ["We cover [fire]."]
  for index, line in lines {
    screen = screen_after(lines.join("\n"), ["d", down.repeat(index)])
    expect screen.contains("61 lines") and screen.contains(line)
  }
}

test "the end of a long line can be read before it's deleted" {
  text = "We cover [fire] in " + "very ".repeat(595) + "truth."
  expect text.size == 3000 and screen_after(text, ["d"]).contains("1 line ")
  expect screen_after(text, ["d", down.repeat(30)]).contains("truth.")
}

test "d does nothing in an empty file" {
  (app, screen) = after("", ["d"])
  expect screen == screen_after("") and app.mode is :browsing and not app.can_undo()
}

type Width = Int where 0 <= it <= 100
data WordedLine { indentation: Width, has_tab: Bool, form: u8, word_size: Width }
type WordedLines = List<WordedLine> where 1 <= it.size <= 6

// These make every kind of clause. Each * stands for a word.
const line_forms = [
  "* applies.",
  "We pay * for [*] or [*] up to *.",
  "[*] and not [*",
  "- * *",
  "*\n- all of these:\n    - [*]\n",
  "*\n",
]

// Each word ends in a wide character of its own, by which it's known however it's wrapped.
fn marked_wording(lines: [WordedLine]) -> Text {
  var text = ""
  for line in lines {
    text.add(" ".repeat(line.indentation) + if line.has_tab { "\t" } else { "" })
    for index, piece in line_forms[line.form % line_forms.size].split('*').list() {
      mark = Char.of(u32(0x4e00 + text.size)) else panic("the marks have run out")
      text.add(if index == 0 { copy piece } else { "{"x".repeat(line.word_size)}{mark}{piece}" })
    }

    text.add("\n")
  }

  text
}

fn marks_in(text: Str) -> Set<Char> {
  Set.of(text.char_list().filter(char => char is '\u{4e00}'..='\u{9fff}'))
}

test "on any size of screen, only Enter deletes, and only what the arrows have shown" (
  lines: WordedLines,
  selected: u8,
  columns: Width,
  rows: Width,
  presses: [u8; 4],
) {
  original = marked_wording(lines)
  var user = Editor(original, (columns, rows))
  user.app.selected = selected % user.app.document.clauses.size
  _ = user.draw()

  var seen = marks_in(user.press("d").text())
  for _ in 1..original.size { seen.add_all(marks_in(user.press(down).text())) }

  others = user.events_that_stay()
  for number in presses {
    user.session.send_event(:key(:char(Char(number)), :plain))
    if not others.is_empty() { user.session.send_event(others[number % others.size]) }
    _ = user.draw()
  }

  expect user.app.document.text == original and not user.app.can_undo()

  _ = user.press("\r")
  lost = marks_in(original).difference(marks_in(user.app.document.text))
  if columns >= 10 and rows >= 10 { expect not lost.is_empty() }
  expect lost == seen or user.app.document.text == original
}

test "whatever is done, on any size of screen, undo restores the text" (steps: Steps) {
  original = "Title\r\n\r\n{flood} Or [a] unless [b] or [c] and [a].\r\n\r\n[oops"
  var user = Editor(original)
  _ = user.draw()
  for step in steps { user.take_step(step, user.session.active_events()) }

  while user.app.can_undo() { user.app.undo() }
  expect user.app.document.text == original
}

test "whenever the screen says that Enter finishes a draft, it does" (steps: Steps) {
  var user = Editor(flood)
  _ = user.press(each("a{flood}", "e"))
  for step in steps {
    match step {
      :press(number) if number % 2 == 0 => _ = user.press("\t")
      :press(number) => user.take_step(:press(number / 2), user.events_that_stay())
      else => user.take_step(step, [])
    }
  }

  screen = user.draw().text()
  var finished = copy user.app
  finished.finish_writing()

  _ = user.press("\r")
  if screen.contains("Enter to finish") or screen.contains("enter finish") {
    expect user.app.mode is :browsing and user.app.document.text == finished.document.text
  }
}
