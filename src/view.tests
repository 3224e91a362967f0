import ./editor { Editor, Steps, after, app_after, preview_of, saved_after, screen_after, verdicts }
import ./keyboard { down, end, erase_to_line_start, escape, left, right, up }
import ./samples { flood }
import ./screen { readings_panel, unwrapped }

test "the first ambiguous clause is shown with its readings, and a case that separates them" {
  screen = screen_after("Home policy\n\n{flood}")
  expect screen.contains("1 ambiguous, 0 unchecked") and screen.contains("2 readings {flood}")
  expect screen.contains("""
    1. [flood] or ([storm] and [the home is occupied])
    2. ([flood] or [storm]) and [the home is occupied]
    """)
  expect screen.contains("""
    True: [flood]
    False: [storm], [the home is occupied]
    Covered by 1. [flood] or ([storm] and [the home is occupied])
    Excluded by 2. ([flood] or [storm]) and [the home is occupied]
    """)
}

test "the next clause's case is shown, even if the last one's was scrolled" {
  long = "the policyholder knew of the defect before the policy began, ".repeat(3)
  text = "[a {long}] or [b {long}] and [c]\n\n[d {long}] or [e {long}] and [f]"
  expect not screen_after(text, ["\t\t{end}"]).contains("True:")
  expect screen_after(text, ["\t\t{end}", "n"]).contains("True: [d ")
}

expect screen_after("{flood}\n\n[a] or [b] and [c] or [d]\n\n[a] or [b]").contains(" 2 ambiguous,")

test "a repeated condition appears once in a case" {
  expect screen_after("[a] or [b] unless [A]").contains("True: [a]\nFalse: [b]\n")
}

test "groupings that agree have no case" {
  screen = screen_after("[a] and [b] unless [c]")
  expect screen.contains("Every grouping covers the same cases.") and not screen.contains("A case")
}

test "a clause with too many conditions is marked as unchecked" {
  screen = screen_after("[a]" + " or [b]".repeat(8))
  expect screen.contains("unchecked [a] or") and screen.contains("It has 9 conditions")
  expect not screen.contains("reading")
}

test "the advice offers more than three connecting words" {
  screen = unwrapped(screen_after("[a] and not [b]."))
  expect screen.contains("such as “and”, “or”, “unless”, “provided that” or “except”")
}

test "a word that could reverse the cover is pointed out" {
  screen = screen_after("We pay unless [fraud] or [war].")
  expect screen.contains("1 reading? We pay") and screen.contains("unchecked: “unless”")
}

test "an exclusion or a proviso is partly checked, before and after it's rewritten" {
  text = each(
    "We cover anything other than [war] or [riot].",
    "We cover [flood] or [storm] provided that the home is occupied.",
    "Exceptions: [war] or [riot].",
    "We cover anything Other\n  than [war] or [riot].",
    "We cover [flood] or [storm] only IF the home is occupied.",
  )
  expect verdicts(text) == ["1 reading?"] and screen_after(text).contains("1 partly checked")
  expect verdicts(saved_after(text, ["\r", "\r"])) == ["list?"]
  expect app_after("[a] or [b] and [c]\n\n[d]\n\n{text}", ["n"]).selected == 2
}

test "words that only look like an exclusion or a proviso get no warning" {
  text = each(
    "Cover is provided if [flood] or [storm].",
    "We cover [loss other than theft] or [fire].",
    "We cover exceptional [rain] or [snow] in any other home.",
  )
  expect verdicts(text) == ["1 reading"]
  expect verdicts(saved_after(text, ["\r", "\r"])) == ["list"]
}

const exclusions = """
  We do not cover:
  1. [flood] or [storm].
  2. [wear] or [rot] and [damp].
  3. [war].

  We cover [theft].
  """

test "a lead-in warns on each of its items, and those count as partly checked" {
  expect verdicts(exclusions) == ["1 reading?", "2 readings?", "1 reading?", "1 reading"]
  (app, screen) = after(exclusions, ["nn"])
  expect screen.contains("1 ambiguous, 0 unchecked, 3 partly checked")
  expect app.selected == 2 and screen.contains("unchecked: “not”.")
}

test "a lead-in still warns once its first item is a list" {
  saved = saved_after(exclusions, ["\r", "\r"])
  list = "1.\n    - at least one of these:\n        - [flood]\n        - [storm]\n"
  expect saved == exclusions.replace("1. [flood] or [storm].", list)
  expect verdicts(saved) == ["list?", "2 readings?", "1 reading?", "1 reading"]
}

test "a lead-in reaches across blank lines, and its warnings follow an edit and an undo" {
  text = "We do not cover:\n\n- [flood] or [storm].\n\n- [wear] or [rot]."
  expect verdicts(text) == ["no brackets", "1 reading?", "1 reading?"]

  reword = "{up}e{erase_to_line_start}We cover:\r"
  expect screen_after(text, [reword])
    .contains("1 reading - [flood] or [storm].\n1 reading - [wear]")
  expect screen_after(text, [reword, "u"])
    .contains("1 reading? - [flood] or [storm].\n1 reading? - [wear]")
}

test "a lead-in reaches the items inside its own, but none that's further left" {
  expect verdicts("1. We do not\ncover:\n   (a) [flood].\n   (b) [storm].\n2. We cover [theft].")
    == ["1 reading?", "1 reading?", "1 reading"]
  expect verdicts("We do not cover:\n1. Damage by:\n   (a) [wear].\n   (b) [rot].\n2. [war].")
    == ["1 reading?", "1 reading?", "1 reading?"]
}

test "a draft has the warning that it will have below its lead-in" {
  text = "We do not cover:\n1. [flood].\n2. [wear]."
  screen = screen_after(text, [each("ne", "a3. [war].")])
  expect screen.contains("╭ 1 reading? ") and screen.contains("unchecked: “not”.")
  expect screen_after(text, ["aWe cover [theft]."]).contains("╭ 1 reading ")
}

test "the arrows move through the clauses, and n goes round those that need attention" {
  text = "[a]\n\n{flood}\n\n[b]\n\n[c"
  expect app_after(text, [down]).selected == 2
  expect app_after(text, ["n"]).selected == 3
  expect app_after(text, ["nn"]).selected == 1
}

test "choosing a reading rewrites the clause, and u brings it back" {
  (app, screen) = after(flood, ["\r", down, "\r"])
  expect app.document.text == """
    We cover:
    - all of these:
        - at least one of these:
            - [flood]
            - [storm]
        - [the home is occupied]
    """
  expect screen.contains("0 ambiguous") and screen.contains("list We cover:")
  expect saved_after(flood, ["\r", down, "\r", "u"]) == flood
}

test "the preview shows a heading that's indented by a tab, or far to the right" {
  expect preview_of("\tHome policy\n{flood}").starts_with("        Home policy\nWe cover:\n")
  expect preview_of(" ".repeat(60) + "Home policy\n{flood}").contains("Home policy\nWe cover:\n")
}

test "a far-indented list is previewed further left, and saved where it was" {
  text = "\t\t\t(i) We cover [fire] or [smoke] and [occupied] or [let] and [alarmed] or [guarded]."
  expect preview_of(text) == """
    (i) We cover:
        - at least one of these:
            - [fire]
            - all of these:
                - [smoke]
                - at least one of these:
                    - [occupied]
                    - all of these:
                        - [let]
                        - at least one of
                          these:
                            - [alarmed]
                            - [guarded]
    """
  expect saved_after(text, ["\r", "\r"])
    .starts_with("\t\t\t(i) We cover:\n{" ".repeat(28)}- at least one of these:\n")
}

test "no word of a far-indented preview is split" {
  expect preview_of(" ".repeat(40) + flood) == preview_of(flood)
}

test "a far-indented list is legible once it's saved too" {
  screen = screen_after(" ".repeat(70) + flood, ["\r", "\r"])
  expect screen.contains("- all of these:\n- [storm]\n- [the home is occupied]\n")
}

test "the deepest list has room for its words" {
  text = "[a] or [b] and [c] or [d] and [e] or [f] and [subsidence] or [h]"
  expect screen_after(text, ["\r", "\t", down.repeat(9)]).contains("- [subsidence]")
}

const frozen_pipes = "We pay if [the home has been empty for more than 60 days] "
  + "or [the heating was turned off in winter] and [the pipes were not drained] "
  + "unless [a neighbour checked the home each week] or [the water was turned off at the mains] "
  + "and [we agreed in writing] or [you were in hospital] unless [the home is let]."

// The words in "Which do you mean?", once Enter and then these keys are pressed.
fn readings_panel_after(text: Str, keys: Str) -> Text {
  var user = Editor(text)
  readings_panel(user.press("\r{keys}"))
}

test "a long reading is marked as cut, and Space shows the rest while it stays selected" {
  expect readings_panel_after(frozen_pipes, "").ends_with("… cut, part 1 of 2")
  expect screen_after(frozen_pipes, ["\r"]).contains("space more")

  expect readings_panel_after(frozen_pipes, " ").contains("[the home is let]))))))")
  expect screen_after(frozen_pipes, ["\r", " "]).contains("Reading 1 of 169")
  expect saved_after(frozen_pipes, ["\r", " ", "\r"]) == saved_after(frozen_pipes, ["\r", "\r"])
}

test "Down shows the next long reading from its start" {
  expect readings_panel_after(frozen_pipes, each("", " ") + down).starts_with("2. [the home has")
}

test "Esc leaves the clause as it was" {
  app = app_after(flood, ["\r", down, escape])
  expect app.document.text == flood and app.mode is :browsing
}

test "an unchecked clause or a lone condition can't be rewritten" {
  text = each("[a]" + " or [b]".repeat(8), "[a] and not [b]", "We cover [a].")
  expect saved_after(text, ["\r", "\r"]) == text
}

test "Left and Right go round the other readings" {
  (keys, rival) = each(("", 2), (right, 3), (left, 4), (right.repeat(3), 2))
  screen = screen_after("[a] or [b] and [c] or [d]", ["\r", keys])
  expect screen.contains("by 1. ") and screen.contains("by {rival}. ")
}

test "whatever is done, on any size of screen, undo restores the text" (steps: Steps) {
  original = "Title\r\n\r\n{flood} Or [a] unless [b] or [c] and [a].\r\n\r\n[oops"
  var user = Editor(original)
  _ = user.draw()
  for step in steps { user.take_step(step, user.session.active_events()) }

  while user.app.can_undo() { user.app.undo() }
  expect user.app.document.text == original
}
